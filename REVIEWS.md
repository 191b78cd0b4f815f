# Reviews

## 2027-01-09, at 7f0802b

**No bug found.**

### What was tried

The built page was played in Chromium, and compared with a separate model of the 26 changes.

- **Rivers.** The seven, wild rivers 0 to 99,999, every day's river to the end of 2031, and the highest numbers, with the rules built as a command. Each was made, and each message comes from its word and doesn't get through as it is.
- **Labeling.** Thirty rivers were won by hints, after random whispers, crosses and wrong labels. All 586 hints about labels, 61 rejections and the counts of both agreed with the model.
- **A message of your own.** Of 550 on 70 rivers, 409 were accepted and delivered, by the hint's word or another, and the rest rightly refused as getting through. The stars, the card and the banner never changed. In 30,000 searches on random water, no known word was missed, and the slowest took 4 ms in the command.
- **Twice, and at once.** Double clicks, Enter twice, and a hint, a refusal or a reload while a word is afloat. Replacing a message, and starting over, from a second tab.
- **Saved games.** One from before the box, one of 1,500 moves (45 ms for a whisper), moves that can't be read or make no sense, and full storage, which warns and catches up later. A logbook that's cut short is treated as empty, as the owner settled, and its text is kept.
- **Addresses and screens.** Odd and out-of-range addresses. On 72 rivers at five sizes from 320 px, no sign or label covers the middle of another.

Not tried: other browsers, a screen reader, the voice, or killing the browser.

### For the owner to decide

1. **Some names can't be asked for anywhere on a river.** On The Prattle, "john" and "sarah" are refused at all three villages, since every h is dropped. That follows SPEC.md, but the ticket doesn't list this refusal, and the line ("No word of up to 10 letters reaches the sea from Earshot as “john”") doesn't say that another river is needed.
2. **On a phone, the request and its delivery can be off the screen.** At 390 × 664, win The Prattle, ask for "kate" at Earshot, scroll up to Earshot's sign, and whisper "kateo". The mouth says "kate", but the request and "It arrived intact." are about 100 px below the screen, under the card that ends the river. Is that "in view" enough?
3. **A right word that was whispered before the river was labeled has to be whispered again.** On The Prattle, whisper "moreo" at Earshot, and then label the river. The notebook shows "moreo → more", and "more" is still wanted. It's deliberate, but the second whisper counts toward the limit for a star.
4. **Only plain spaces are forgiven.** "kate" with a no-break or ideographic space beside it, as pasting can give, is refused as not being one word in the letters a to z, though it looks like one.
5. **At 320 px, a long word at the mouth covers the start of the ship's banner,** as with "alexandra" at Tale End on The Scandal, once it's won.

## 2027-01-09, at 9da91de

**One bug found.** It's rare, since it needs the browser's storage to be full.

### The bug: after one failed save, a save from another tab stops the first tab from ever saving

**Input.**

1. Make some moves on The Tattle (60 whispers were used), and then fill the site's storage, as this does in the console: `for (let n = 1 << 22, i = 0; n; ) try { localStorage["f" + i++] = "x".repeat(n) } catch { n >>= 1 }`
2. Open The Prattle, and whisper "hat" at Chinwag. The page says "Your changes couldn't be saved on this device." Dismiss that.
3. To make room, open The Tattle in a second tab, start it over, and close that tab.
4. In the first tab, win The Prattle, and reload.

**The right answer.** The Prattle is still won, with three stars, since there was room for every move of step 4. That's what happens if step 3 is done in the first tab. Failing that, the page warns again. README.md says that games are saved and survive a second tab, and this isn't one of the three losses that the owner accepted.

**What it did.** It showed the win, with no new warning. After the reload The Prattle was a new game, and the logbook was `{"moves":{},"best_stars":{}}`. The same happens if room is made some other way and the second tab whispers once on another river, and waiting 35 seconds doesn't help. If the warning isn't dismissed, it stays up, and the moves still aren't saved. The other tab's moves are kept.

A logbook of 2,000 rivers with 60 moves each still fits, so this is likeliest where the game shares its site with something else that stores data.

### What was tried

The released page was played in Chromium, where the review above hadn't looked.

- **Stale screens.** About 12,000 random steps on 112 rivers, with words afloat, dialogs, Back and starting over. At 248 stops, the map and the panel matched a freshly opened tab.
- **Leaving and coming back.** A page restored by Back and a frozen tab, each after another tab had moved. Storage that's blocked, or cleared from another tab. A killed browser lost only recent moves, as the owner settled, and a closed one lost none. With 2,000 saved rivers, a whisper takes about 0.3 s.
- **The rules as JavaScript.** Their 141 tests pass by `stet test --js`, with the pinned rivers. Of 1,000 random wild rivers, the slowest opened in 0.6 s.
- **Other ways to play.** Labeling by keyboard alone, Enter held on Hint, and a double click or tap on each choice in three rivers' phrasebooks. Forced colors, the words that the browser's voice is given, and today's river in three time zones and five locales.
- **Screens.** 58 rivers were won by hints, and measured on upright and sideways phones and a tablet.

Not tried: other browsers, a real phone or screen reader, or listening to the voice.

### For the owner to decide

1. **On a phone that's held sideways, labels cover signs.** At 844 × 340, win river 20270215. A label hides the end of Keyhole's sign, and the mouth covers the start of the banner. At that size a quarter or more of a sign was covered on 5 of the 58 rivers. Every village can still be chosen from the list.
2. **A hint's word follows the player to another village.** On The Prattle, whisper "pata" at Chinwag, press Hint twice, and press Earshot's sign. "sol" is still in the box, though the hint that explains it is out of view. Whispering it there would count for the stars, and do nothing for Chinwag's hints.
3. **A message's last hint drops the keyboard's focus.** Label The Prattle, and press Enter twice on Earshot's Hint. The button is disabled, and the next Tab goes to "Rivers", at the top of the page.
