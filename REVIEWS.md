# Reviews

## 2027-01-09, at 7f0802b

**No bug found.**

### What was tried

The built page was played in Chromium, and compared with a separate model of the 26 changes.

- **Rivers.** The seven, wild rivers 0 to 99,999, every day's river to the end of 2031, and the highest numbers, with the rules built as a command. Each was made, and each message comes from its word and doesn't get through as it is.
- **Labeling.** Thirty rivers were won by hints, after random whispers, crosses and wrong labels. All 586 hints about labels, 61 rejections and the counts of both agreed with the model.
- **A message of your own.** Of 550 on 70 rivers, 409 were accepted and delivered, by the hint's word or another, and the rest rightly refused as getting through. The stars, the card and the banner never changed. In 30,000 searches on random water, no known word was missed, and the slowest took 4 ms in the command.
- **Twice, and at once.** Double clicks, Enter twice, and a hint, a refusal or a reload while a word is afloat. Replacing a message, and starting over, from a second tab.
- **Saved games.** One from before the box, one of 1,500 moves (45 ms for a whisper), moves that can't be read or make no sense, and full storage, which warns and catches up later. A logbook that's cut short is treated as empty, as the owner settled, and its text is kept.
- **Addresses and screens.** Odd and out-of-range addresses. On 72 rivers at five sizes from 320 px, no sign or label covers the middle of another.

Not tried: other browsers, a screen reader, the voice, or killing the browser.

### For the owner to decide

1. **Some names can't be asked for anywhere on a river.** On The Prattle, "john" and "sarah" are refused at all three villages, since every h is dropped. That follows SPEC.md, but the ticket doesn't list this refusal, and the line ("No word of up to 10 letters reaches the sea from Earshot as “john”") doesn't say that another river is needed.
2. **On a phone, the request and its delivery can be off the screen.** At 390 × 664, win The Prattle, ask for "kate" at Earshot, scroll up to Earshot's sign, and whisper "kateo". The mouth says "kate", but the request and "It arrived intact." are about 100 px below the screen, under the card that ends the river. Is that "in view" enough?
3. **A right word that was whispered before the river was labeled has to be whispered again.** On The Prattle, whisper "moreo" at Earshot, and then label the river. The notebook shows "moreo → more", and "more" is still wanted. It's deliberate, but the second whisper counts toward the limit for a star.
4. **Only plain spaces are forgiven.** "kate" with a no-break or ideographic space beside it, as pasting can give, is refused as not being one word in the letters a to z, though it looks like one.
5. **At 320 px, a long word at the mouth covers the start of the ship's banner,** as with "alexandra" at Tale End on The Scandal, once it's won.
