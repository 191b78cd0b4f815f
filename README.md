# The Gossiping River

A puzzle about how words change. Each stretch of a river mispronounces things in its own way, and you hear only what reaches the mouth.

1. **Whisper** a made-up word, of up to ten letters, at any village.
2. **Label** each stretch with the change that you think it makes, and check your labels from the sea upward.
3. **Deliver** the messages that the ship then asks for, by finding words that the river will turn into them.

There are seven rivers made by hand, a new one each day, and any number of wild ones, each with an address that can be shared. The 26 sound changes are simplified from ones that real languages went through. Games are saved in the browser.

It's written in Stet, whose pages are experimental. It has been tried only in Chromium.

    stet run --watch    # serves it at http://127.0.0.1:8080
    stet prove          # proves the claims
    stet test           # runs the tests, of which the page's need Chromium
    stet release        # writes the site to site/dist

## The rules that it keeps

### Proved

These hold for every river and every list of moves, in calls that return.

- **Changes apply once each, in downstream order, to the letters that arrive.** A change judges each letter by the neighbors that it arrived with, and hands the next stretch exactly what it made. Every line in the notebook is what the river really does to that word.
- **A rejected label comes with a word that exposes the difference.** The word can be typed, and at the mouth it comes out differently from what the rejected labels predict.
- **Checking accepts the true labels and no others.** No river can be built unless every wrong labeling of each village's water can be exposed in that way.
- **Every requested message is produced from a word that can really be typed.** Once the river is labeled, whispering that word delivers it.
- No message counts until every label is confirmed, and nobody wins without having whispered words that the river turns into the messages.
- Playing a river again never lowers its best stars.

### Only tested

- What each of the 26 changes does to one letter, and that its label says so. The claims and the code share that definition.
- That the seven rivers are fair, and that the search for a wild river comes to an end, with English messages that can't just be whispered as they are.
- The hints, the counting of stars, and the notebook's "fits your map".
- Everything on the page: that it shows what the rules worked out, keeps a word hidden on unconfirmed water, survives reloads and a second tab, and fits a phone. The tests play every one of the seven rivers to its end. They check which word the voice is given, but nobody has listened to it.

### Decided where the brief is silent

- The vowels are a, e, i, o and u, and changes go by letters. A word can wear away to silence.
- A label can be penciled anywhere, but is checked only once the water below it is confirmed. Otherwise the word that comes with a rejection would depend on changes that the player doesn't know.
- Nobody lives at a waterfall, so the stretches above and below one are checked together. A rejection doesn't say which of the two is wrong.
- Any word that arrives as the message will do, if it's whispered at the village that was asked.
- A river has three stars: for no wrong labels, for no hints, and for using at most two whispers for each stretch and each message.

## The code

| In site/src | What it has |
|-|-|
| rules/ | The game, with no vars or views. Read change, course, river, puzzle and game, in that order |
| play.stet | The page's state. Only the moves are saved, and the game is replayed from them |
| map/ | The river's layout, and the picture of it |
| panel/ | The form, the labels, the notebook and the messages |

A wild river is made from its number, so editing the changes, the test words or the vocabulary changes those rivers, under any games that were saved on them.

The page uses Stet's look, dialogs, tooltips and icons. It leaves out extra/data_table, since the notebook is a short list with nothing to sort; extra/zoomable, since the whole map fits a phone; extra/diff_view, which compares lines and words where this page compares letters; and widgets/menus, since a plain select does for the villages.
