# The Gossiping River

This is a puzzle about how words change. Each stretch of a river mispronounces things in its own way, and you hear only what reaches the mouth. You whisper words at the villages, and label each stretch with the change that you think it makes. Then a ship asks for messages, and you find the words that the river will turn into them.

There are seven rivers made by hand, a new one each day, and any number of wild ones. Each has an address that can be shared. The 26 sound changes are simplified from ones that real languages went through.

## Starting it

The game is a web page with no server. It's written in Stet, whose pages are experimental, and it has been tried only in Chromium.

    stet run --watch    # serves it at http://127.0.0.1:8080
    stet prove          # proves the claims
    stet test           # runs the tests, of which the page's need Chromium
    stet release        # writes the site to site/dist

## A first game

The first river is The Prattle. Earshot and Natterby both flow down to Chinwag, and Chinwag flows to the sea.

1. You start at Chinwag. Whisper "hotel", and the mouth says "otel". Press "Choose a label", pick "drop h everywhere", and press "Check this label". It's confirmed.
2. Press "On to Earshot", and whisper "peta". The mouth says "pet", so choose and check "drop vowel at the end".
3. Press "On to Natterby", and whisper "peta" again. This time the mouth says "peda". Try a wrong label, "p t k → b d g at the start". It's rejected with the word "ata", which your map says would stay "ata", while the mouth says "ada". Press the label, change it to "p t k → b d g between vowels", and check that.
4. The ship now asks for "more" from Earshot and "water" from Natterby, and you're taken to Earshot. There "more" arrives as "mor", so give the river a vowel to drop. Whisper "morea", and the first message is delivered.
5. Press "On to Natterby". There "water" arrives as "wader". Whisper "wather" instead. The h keeps the t from being between vowels, and is dropped further down, so "water" arrives.

You've won with two stars of three, since the wrong label cost one. A test plays this game just as it's written here.

## What is proved, and what is only tested

Each of the game's rules is given once below. A proved rule holds for every river and every list of moves, with two gaps.

- The proofs are about the code in site/src/rules. It's only tested that the page hands a press to the right rule, for the right village and river, and shows the answer. The tests play all seven rivers to their ends.
- They say nothing of a step that crashes or never ends. Replaying a game and working out its hints are proved not to crash, short of running out of stack or overflowing the count that ranks a hint's words. Making a river, and searching for a word behind a message of your own, are only tested to end without a panic.

### Rivers and whispers

A word has one to ten of the letters a to z. Changes go by letters, the vowels are a, e, i, o and u, and a word can wear away to silence.

These rules are proved:

- **Changes apply once each, in downstream order, to the letters that arrive.** A change judges each letter by the neighbors that it arrived with. It alters a letter just when that's one of its sounds, in the place that its label names.
- Every line in the notebook is what the river really does to that word.
- No river can be built unless its true labels are on offer, and one of a fixed list of test words exposes each wrong labeling of a village's water. The ship must want at least one message and at most one from each village, none of them silent or the same as the word that it's made from. These things are checked as a river is built, and the checks refuse nothing else.

These are only tested:

- Each change turns a letter into what its label says. A test tries every word of up to three letters, which covers each letter with every pair of neighbors.
- The rivers on offer pass those checks. One that didn't would panic when it was opened. A wild river's messages are English words that can't just be whispered as they are.
- **An address keeps its river for good, without a version.** So no edit to the vocabulary, the changes, the test words or the search may move a river. rules/pinned.tests pins the villages, stretches, labels on offer and messages of the seven rivers and 134 wild ones.
- Both word boxes forgive capitals, and all that Unicode counts as white space before and after a word. White space alone counts as nothing typed, and anything else that isn't a word is refused with the right reason.
- A word that's afloat stays hidden on unconfirmed water. It arrives at once if another move is made, even a cross or a hint.
- The bubble at the mouth repeats the latest whisper from any village, and names that village. The tests check which word the voice is given, but nobody has listened to it.

### Labels and crosses

Nobody lives at a waterfall, so the stretches above and below one are checked together, and a rejection doesn't say which is wrong.

These rules are proved:

- **Checking accepts the true labels and no others.**
- **A rejected label comes with a word that exposes the difference.** The word can be typed, and at the mouth it differs from what the rejected labels predict. The same wrong guess is never counted twice.
- A label can be penciled on any unconfirmed stretch, but can be checked only once the water below is confirmed. Otherwise a rejection's word would depend on changes that the player doesn't know.
- "Your map" predicts a word by applying your labels in order, once every stretch on the way down has one. If they're all true, it predicts what the mouth says.
- Any unconfirmed stretch can have labels crossed off and restored, and has its own crosses. Crossing off the penciled label rubs it out, and choosing a crossed-off label restores it.
- Crossing off and restoring change only that village's marks. So they change nothing that's heard, no check's verdict on a labeling, and no star.
- No move undoes a confirmed label, or takes away a note, a rejection or a hint. The exceptions are starting over, which clears them all, and replacing a message of your own, which clears its hints.

It's only tested that crosses aren't judged until a hint is asked for, and that a confirmed stretch doesn't show them.

### Hints about labels

A labeling is a label on offer, or at a waterfall an ordered pair, which may be one label twice. It fits if, with the confirmed water below, it gives what was heard for every word in that village's notebook, including those that came with rejections. A label is ruled out for a stretch if no labeling that fits has it there.

These rules are proved:

- A village has a hint to give just when it's unconfirmed and the water below it is confirmed. A press does the first of these that applies.
  1. It restores every crossed-off label that isn't ruled out.
  2. It crosses off every label that is.
  3. If several labelings fit, it offers a word on which at least two of them disagree, so whispering it rules one out.
  4. It pencils in the one labeling that fits. The player has to check it, and that confirms it.
- **A hint never crosses off a true label or pencils a false one,** even if it's read from a logbook that was tampered with.
- **A hint uses only what the player could know,** which is the labels on offer, the confirmed water, and the village's notebook and marks.
- It touches no other village, and no note, rejection or message's hint.

These are only tested, mostly against a slow model after random play:

- **From any state, following the hints gets the river labeled, with no further rejection.** On the seven rivers, five offered words at most settle a village.
- A hint is given the village's whole notebook and its crosses to work from.
- A hint that crosses off says how many labelings fit. Except at a waterfall, it shows for each label the earliest word that rules it out, and what the mouth would have said.
- The offered word is one of the test words, which also come with rejections. It's the one that leaves the fewest pairs of labelings sounding alike, and Hint puts it in the box. Starting over takes it out, and after a reload a free press puts it back.
- A village's latest hint stays in view until its notebook grows or it's confirmed.

### Messages and their hints

These rules are proved:

- **Every requested message is produced from a word that can really be typed.** Once the river is labeled, whispering that word at its village delivers it, and so does any other that arrives the same from there.
- A game is won just when each of the ship's messages has arrived, from a word whispered after every label was confirmed. An earlier whisper doesn't count.
- Each message has its own hints, which work upstream in pairs. The first names a change on the way, and the second spells a word that would get the message through from that stretch. They don't run out until they've spelled a word that can be typed and delivers the message, and after that a press does nothing.

It's only tested that Hint then keeps the keyboard's focus, and tells a screen reader that it's unavailable. It's dimmed too. "Start over" does the same on a new game, so it's still a Tab stop.

### A message of your own

A won river has a box, "Your own message". A word that's typed there becomes a requested message from the village where the player is standing, which may be any village.

These rules are proved:

- There's one at a time, and none before the win. Setting another, or the same again, replaces it, and the new one starts undelivered and with no hint shown.
- **It's delivered just when a word whispered at its village, since it was set, arrives as it.** The mouth's remark, "It arrived intact.", is due just when the latest whisper is such a word.
- **It can always be delivered, and never by whispering it as it is,** even if it's read from a logbook that was tampered with.
- A word is refused just when it gets through as it is, or when no word that can be typed arrives as it, such as "hannah" above a stretch that drops every h. The refusal gives the right one of those reasons.

These are only tested:

- After a refusal, a line by the box says why, and the earlier message stands.
- The request names its word and its village, and stays in view all over that river. Once it's delivered, it says "It arrived intact." It's on neither the card that ends the river nor the ship's banner.
- Until then, its village has its Hint button, and opening the river puts the player there. Elsewhere the request has a button that leads there.
- It's saved as a word that arrives as it, which its hints spell out. Where several would do, that's a short one.
- A word that's afloat when it's set was whispered before it, and doesn't deliver it.

### Stars

These rules are proved:

- A won game earns a star for no wrong labels, one for no counted hints, and one for at most two whispers for each stretch and each message. An unfinished game earns none.
- The word that comes with a rejection isn't counted as a whisper, and a message's hint is counted only if it shows something new.
- **No move after the win changes the stars, the counts beside them, or that the river is won.** That includes a message of your own, with its whispers and hints.
- Making a move or starting over touches no other river, and never lowers a river's best stars. Starting over clears all of that river's moves, so the next game on it may earn three stars.

It's only tested which hints about labels are counted. Restoring and crossing off always count. Repeating the word or labeling that a village was last given is free, even if other hints came between.

### Saving

Games are saved in the browser, in a logbook that has each river's moves and best stars. If a move can't be saved, the page warns, and the game goes on in that tab.

These rules are proved:

- Replaying a game acts on each of its whispers, in order.
- When a tab with unsaved moves catches up with the logbook, it takes each game that another tab has changed or started over, and keeps its own for every other river. Each river gets the better of the two scores.

These are only tested:

- Every other move is acted on in order too, and survives a reload and a second tab. Every saved game opens as it was, with the same stars, including one that the first version saved.
- **While there's room, every new move is saved,** along with the moves and stars that its tab couldn't save before, whatever other tabs have done. Two tabs play at random while storage fills and empties, and are compared with a model.
- A move, a game or a score that can't be read costs nothing else in the logbook. The next save leaves that part out, and the browser keeps the text that had it under `logbook.replaced`.

The owner has accepted these limits:

- A browser that's killed can lose the last minute, and two tabs that save within milliseconds can lose a move.
- A logbook that can't be read at all is treated as empty. Its text is kept under `logbook.unread`.
- If another tab changes a river, this tab's unsaved moves there are dropped, though not its stars. Both tabs then show the other's game, and go on saving it.
- What's unsaved is lost if its tab is closed or reloaded before a later move is saved.
- A frozen tab can't tell that a river was changed and then put back just as it was, as by beginning it and starting over. It keeps its unsaved moves there.
- A wild river that was begun is saved, and so is yesterday's, but only its address leads back to it.

### Small screens

All of this is only tested.

- The page fits a phone. A window that's under about 450 px high scrolls, so that signs and labels needn't shrink, and the mouth sets a word in smaller letters if it's too long for the map.
- On the seven rivers and on 20270215, with their true labels, no sign, label, banner or mouth's bubble covers another's letters or runs off the side, whatever is whispered. That goes for 320 × 640, 390 × 664, 844 × 340, 844 × 390 and 1200 × 800. The tests try the last message, a whisper of ten wide letters, and a wide message of your own. Other rivers, labels, sizes and fonts get the same treatment, with no promise.
- A word that's afloat stays on the screen, but may pass over the signs and labels.

## The code

| In site/src | What it has |
|-|-|
| rules/ | This is the game, with no vars or views. Read change, course, river, puzzle, game with its parts in game/, and moves, in that order. Then deduction and label_hint work out the hints about labels, and source and goal search for the word behind a message. |
| play.stet | This has the page's state and the player's moves. Only the moves are saved, and the game is replayed from them. A hint about labels is saved with what it said. |
| saving.stet | This keeps the logbook in the browser, and in step with other tabs. |
| map/ | This lays the river out and draws it. The map's measures are in chart.stet. |
| panel/ | This is the column beside the map, with the word boxes, the labels, the notebook and the messages. |
| player.tests | This has the steps that the page's tests share. |

The spec functions and the tests' slow models often look like the code that they check. Keep them apart, or one slip would change both.

The slowest presses were timed by hand, in Chromium. Hint took about 35 ms at The Hearsay's upper waterfall, which has 196 pairs, and about 0.5 s with a thousand words in the notebook that told nothing. "Ask for it" added about 5 ms, for the longest search that six awkward words gave on the first 1,500 wild rivers.

The page uses Stet's look, dialogs, tooltips and icons. It leaves out extra/data_table, since the notebook is a short list with nothing to sort; extra/zoomable, since the whole map fits a phone; extra/diff_view, which compares lines and words where this page compares letters; and widgets/menus, since a plain select does for the villages.
