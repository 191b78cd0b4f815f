# The Gossiping River

A puzzle about how words change. Each stretch of a river mispronounces things in its own way, and you hear only what reaches the mouth.

1. **Whisper** a made-up word, of up to ten letters, at any village.
2. **Label** each stretch with the change that you think it makes, and check your labels from the sea upward. You can cross labels off, and ask for hints.
3. **Deliver** the messages that the ship then asks for, by finding words that the river will turn into them. After that you can ask for a message of your own.

There are seven rivers made by hand, a new one each day, and any number of wild ones, each with an address that can be shared. The 26 sound changes are simplified from ones that real languages went through. Games are saved in the browser.

It's written in Stet, whose pages are experimental. It has been tried only in Chromium.

    stet run --watch    # serves it at http://127.0.0.1:8080
    stet prove          # proves the claims
    stet test           # runs the tests, of which the page's need Chromium
    stet release        # writes the site to site/dist

## Settled by the owner

- **An address keeps its river for good, without a version.** So no edit to the vocabulary, the changes, the test words or the search may move a river.
- **"Rivers" stays as it is for now.** A wild river that was begun is saved, and so is yesterday's, but only its address leads back to it.
- **Plain storage is enough.** A browser that's killed can lose the last minute, two tabs that save within milliseconds can lose a move, and a logbook that can't be read at all is treated as empty.
- **Starting over may earn three stars,** though the river stays the same.

## Help with labeling

**Crossing off.** On any unconfirmed stretch, a label can be crossed off and restored. Each stretch has its own crosses. They're free, and aren't judged until a hint is asked for. Crossing off the penciled label rubs it out, and choosing a crossed-off label restores it.

**What fits.** A labeling is a label on offer, or at a waterfall an ordered pair, which may be one label twice. It fits if, with the confirmed water below, it gives what was heard for every word in that village's notebook, including those that came with rejections. A label is ruled out for a stretch if no labeling that fits has it there.

**Hints.** An unconfirmed village has a Hint button once the water below it is confirmed. A press does the first of these that applies, at that village alone:

1. It restores every crossed-off label that isn't ruled out.
2. It crosses off every label that is, and says how many labelings fit. Except at a waterfall, it shows for each the earliest word that rules it out, and what the mouth would have said.
3. If several labelings fit, it puts a word in the box on which at least two of them disagree. On the seven rivers, five such words at most settle a village.
4. It pencils in the one labeling that fits, and leaves the checking to the player.

A press counts as a hint for the stars, unless it only repeats the word or labeling that the village was last given. A village's latest hint stays in view until its notebook grows or it's confirmed. These hints are separate from a message's. Crosses and hints survive a reload, and starting over clears them.

These must always hold:

- A hint never crosses off a true label or pencils a false one. From any state of the game, following the hints gets the river labeled, with no further rejection.
- A hint uses only what the player could know: the labels on offer, the confirmed water, the village's notebook and its marks.
- Crossing off never changes what's heard, what a check says of a labeling, or the stars.

**A message's hints.** After the last one, Hint keeps the keyboard's focus. It's dimmed, and tells a screen reader that it's unavailable. Further presses do nothing.

## A message of your own

A won river has a box, "Your own message". The word is read as a whisper is, and becomes a requested message from the village where the player is standing, which may be any village. The request names its word and its village, and stays in view all over that river. Until it's delivered, that village has a Hint button for it, which works as it does for the river's messages, and starts with no hint shown.

There's one at a time. Setting another, or the same again, replaces it and its hints. The message, its hints and its delivery survive a reload, and starting over clears them. It's on neither the card that ends the river nor the ship's banner.

Once it's delivered, the request says "It arrived intact." So does the bubble at the mouth, whenever it's repeating a word that arrived as the message, from its village, since it was set.

A word is refused if it can't be whispered, or if it gets through from that village just as it is. It's also refused if no word that can be typed arrives as it from there, such as "hannah" above a stretch that drops every h, since SPEC.md says that every requested message is produced from such a word. A line by the box says why, and the earlier message stands.

These must always hold:

- A message of your own, with its whispers and hints, never changes the stars, the counts beside them, or whether the river is won.
- It counts as delivered just when a word whispered at its village, since it was set, has arrived as it.

## The map on small screens

On the seven rivers and on 20270215, with their true labels, no sign, label, bubble or banner covers another's letters or runs off the side of the screen, whatever is whispered. That goes for 320 × 640, 390 × 664, 844 × 340, 844 × 390 and 1200 × 800. Signs and labels aren't shrunk for it. A window that's under about 450 px high scrolls instead, and the mouth sets a word in smaller letters if it's too long for the map.

Other wild rivers get the same treatment, with no promise, and so do other labels, sizes and fonts. A word that's afloat stays on the screen, but passes over the signs and labels on its way.

## Saving

If a move can't be saved, the page warns, and the game goes on in that tab. Once there's room, the tab's next move is saved, along with the moves and stars that it couldn't save before. Whatever other tabs saved or started over in the meantime stands. There are three limits:

- If another tab changes a river, this tab's unsaved moves on that river are dropped, though not its stars. Both tabs then show the other's game, and go on saving it.
- What's unsaved is lost if its tab is closed or reloaded before a later move is saved.
- A tab that's frozen can't tell that a river was changed and then put back just as it was, as by beginning it and starting over. It keeps its unsaved moves there.

These must always hold:

- While there's room, every new move is saved, whatever failed earlier and whatever other tabs have done, short of the losses that the owner settled.
- Every saved game opens as it was, with the same stars.

## The rules that it keeps

### Proved

These hold for every river and every list of moves. They share two gaps:

- They're about the rules, in site/src/rules. It's only tested that a press reaches the right rule, and that the page shows its answer.
- They say nothing of a step that crashes or never ends. Replaying a game and working out its hints are proved not to crash, short of running out of stack or overflowing the count that ranks a hint's words. Making a river, and searching for a word behind a message of your own, are not.

**The river**

- **Changes apply once each, in downstream order, to the letters that arrive.** A change judges each letter by the neighbors that it arrived with, and hands the next stretch exactly what it made. Every line in the notebook is what the river really does to that word.
- A change alters a letter just when it's one of the change's sounds, in the place that its label names. What the letter turns into is only tested.

**Labels**

- **A rejected label comes with a word that exposes the difference.** The word can be typed, and at the mouth it comes out differently from what the rejected labels predict. The same wrong guess is never counted twice.
- **Checking accepts the true labels and no others.**
- Labels are checked from the sea upward. A village's labels can be checked as soon as the water below it is confirmed, and never before.
- No move undoes a confirmed label, or takes away a note, a rejection or a hint. The exceptions are starting over, which clears them all, and replacing a message of your own, which clears its hints.
- "Your map" predicts a word by applying your labels in order, once every stretch on the way down has one. If they're all true, it predicts what the mouth says.

**Crossing off, and hints about labels**

- **Crossing off and restoring change only that village's marks.** So they change nothing that's heard, no check's verdict on a labeling, and no star. A cross keeps to its own stretch, and a label is never both penciled and crossed off there.
- **A hint never crosses off a true label or pencils a false one,** even if it's read from a logbook that was tampered with.
- **A hint uses only what the player could know.** Two games with the same labels on offer, confirmed water, notebook and marks at a village get the same hint there, whatever else their rivers do.
- A village has a hint to give just when it's unconfirmed and the water below it is confirmed. If any crossed-off labels aren't ruled out, it restores just those. Otherwise, if any ruled-out labels aren't crossed off, it crosses off just those. That it's given the village's whole notebook and its crosses to work from is only tested.
- Whispering the word that a hint offers rules out a labeling that fitted until then. Checking the labels that a hint pencils in confirms them. That these steps add up to a labeled river is only tested.
- A hint about labels touches no other village, and no note, rejection or message's hint.

**Messages and their hints**

- **Every requested message is produced from a word that can really be typed.** Once the river is labeled, whispering that word delivers it, and so does any other that arrives the same from that village.
- A game is won just when each message has arrived, from a word whispered at its village after every label was confirmed. An earlier whisper doesn't count.
- Each message has its own hints, and a press is counted only if it shows a new one.
- Those hints work upstream in pairs: a change on the way, and then a spelling that would get the message through from that stretch. The last spelling can be typed, and delivers the message.

**A message of your own**

- **No move after the win changes the stars, the counts beside them, or that the river is won.** Before the win, you can't set a message of your own.
- **Your message is delivered just when a word whispered at its village, since it was set, arrives as it.** It stands until another is set, which starts undelivered and with no hint shown.
- The mouth's remark is due just when the latest whisper is such a word, and setting a message takes it away.
- **It can always be delivered, and never by whispering it as it is,** even if it's read from a logbook that was tampered with.
- **A word of one to ten letters is refused just when it gets through as it is, or when no such word arrives as it.** The refusal gives the right one of those two reasons.
- Its hints work like those for the river's messages. Each press shows one more, until they've spelled a word that delivers it.

**Stars and saved games**

- A won game earns a star for each of these: no wrong labels, no counted hints, and at most two whispers for each stretch and each message. An unfinished game earns none. Which hints about labels are counted, and which are free repeats, is only tested.
- The word that comes with a rejection isn't counted as a whisper, and nor is any whisper after the win.
- Making a move or starting over touches no other river, and never lowers a river's best stars. Reading the saved games back from the browser is only tested.
- When a tab with unsaved moves catches up with the saved games, it takes each game that was changed there, and keeps its own for every other river. Each river gets the better of the two scores. That it catches up at the right times, and then saves, is only tested.

### Checked as a river is built

A river is refused unless its true labels are on offer, and every wrong labeling of each village's water can be exposed by one of a fixed list of test words. A puzzle is refused unless it has at least one message and at most one for each village, none of them silent or the same as the word that it's made from.

It's proved that these checks refuse just those, and that nothing can be built without passing them. That the rivers on offer do pass is only tested. One that didn't would panic when it was opened.

### Only tested

- That each of the 26 changes does what its label says. A test reads the label's text, and tries every word of up to three letters, which covers each letter with every pair of neighbors.
- That the seven rivers pass the checks above, and that the search for a wild river comes to an end, with English messages that can't just be whispered as they are.
- That an address keeps its river. Tests pin the villages, stretches, labels on offer and messages of the seven rivers and 134 wild ones, and open a game that the first version saved.
- That following the hints from any state labels the river with no further rejection. Tests do it after random play, and compare each hint with a slow model, down to how many labelings fit and which word rules each label out.
- That five offered words at most settle any village of the seven rivers, and how long a hint stays in view.
- That capitals are forgiven in both boxes, and so is all that Unicode counts as white space, before and after a word. White space alone counts as nothing typed, and anything else but one to ten letters is refused with the right reason.
- That labels, crosses, checks, hints and own messages are each acted on, in order, both in play and after a reload. For whispers, that's proved.
- That the search for a word behind a message of your own ends, and doesn't panic.
- That a move, a game or a score that can't be read costs the player nothing else in the logbook. The next save leaves that part out, and the browser keeps the text that had it under `logbook.replaced`, or `logbook.unread` if none of it could be read.
- That every move is saved while there's room. Two tabs play at random while storage fills and empties, and are compared with a model.
- That the map's words keep clear of each other. Tests measure the eight rivers on the five screens, with the last message at the mouth, then a whisper of ten wide letters, and then a wide message of your own.
- Everything on the page: that it passes the rules the right village and river, shows what they worked out, keeps a word hidden on unconfirmed water, survives reloads and a second tab, leaves the keyboard's focus on a button that has no more to do, and fits a phone. The tests play every one of the seven rivers to its end. They check which word the voice is given, but nobody has listened to it.

A press of Hint was timed by hand, in Chromium, at The Hearsay's upper waterfall, which has 196 pairs. It took about 35 ms, and about 0.5 s with a thousand words in the notebook that told nothing. A press of "Ask for it" added about 5 ms, for the longest search that six awkward words gave on the first 1,500 wild rivers.

### Decided where the brief is silent

- The vowels are a, e, i, o and u, and changes go by letters. A word can wear away to silence.
- A label can be penciled anywhere, but is checked only once the water below it is confirmed. Otherwise the word that comes with a rejection would depend on changes that the player doesn't know.
- Nobody lives at a waterfall, so the stretches above and below one are checked together. A rejection doesn't say which of the two is wrong.
- Any word that arrives as the message will do, if it's whispered at the village that was asked.
- A hint's word is one of the test words, which also come with rejections. It's the one that leaves the fewest pairs of labelings sounding alike. Starting over takes it out of the box, and after a reload a free press puts it back.
- A repeated word or labeling is free even if other hints came between. Restoring and crossing off always count.
- A confirmed stretch doesn't show its crosses.
- Like any other move, a cross or a hint makes a word that's afloat arrive at once.
- A message of your own is saved as a word that arrives as it, which its hints spell out. Where several would do, they spell a short one.
- Opening a won river puts the player at the village of their own message, if it's still wanted, so that its hints show. Elsewhere the request has a button that leads there.
- A word that's afloat when a message is set was whispered before it, and doesn't deliver it.
- The bubble at the mouth repeats the latest whisper from any village, and names that village.
- A river has three stars: for no wrong labels, for no hints, and for using at most two whispers for each stretch and each message.

## The code

| In site/src | What it has |
|-|-|
| rules/ | The game, with no vars or views. Read change, course, river, puzzle, game, deduction, label_hint, own_message and goal, in that order |
| play.stet | The page's state, and saving it. Only the moves are saved, and the game is replayed from them. A hint about labels is saved with what it said |
| map/ | The river's layout, and the picture of it |
| panel/ | The form, the labels, their hints, the notebook, the messages and the box for one of your own |

A wild river is made from its number, so editing the changes, the test words or the vocabulary changes those rivers, under any games that were saved on them. rules/pinned.tests fails if one of its rivers changes.

The page uses Stet's look, dialogs, tooltips and icons. It leaves out extra/data_table, since the notebook is a short list with nothing to sort; extra/zoomable, since the whole map fits a phone; extra/diff_view, which compares lines and words where this page compares letters; and widgets/menus, since a plain select does for the villages.
