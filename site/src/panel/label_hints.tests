import test_tabs { BrowserTab, css, open_tab, wait }
import ../player {
  confirm, crosses, notes, pencil, stars, start_over, start_whisper, tags, toggle_cross, whisper,
}

with test_tabs

// Each line of the hint that's in view.
fn hint(tab: BrowserTab) -> List<Text> { tab.texts(css(".hint p, .hint li")) }

fn press_hint(tab: BrowserTab) -> List<Text> {
  tab.click("Hint")
  hint(tab)
}

fn offer_of(word: Str) -> List<Text> {
  ["Try whispering {word}, which Hint puts in the box. The labels that fit don't all agree on it."]
}

test "a village has a Hint button only between the water below being confirmed and its own" {
  tab = open_tab("/")
  tab.type("Village", "Earshot")
  expect not tab.is_visible("Hint")
  tab.type("Village", "Chinwag")
  expect press_hint(tab) == offer_of("peta")
  confirm(tab, "Chinwag to the sea", "drop h everywhere")
  expect not tab.is_visible("Hint") and hint(tab) == []
  tab.click("On to Earshot")
  expect tab.is_visible("Hint") and hint(tab) == []
}

test "a hint crosses off with reasons, the next offers a word, and repeating that is free" {
  tab = open_tab("/")
  whisper(tab, "Chinwag", "pata")
  expect press_hint(tab) == [
    "Crossed off 3 labels that the notebook rules out. 3 labels fit.",
    "p t k → b d g between vowels: pata would be pada",
    "p t k → b d g at the start: pata would be bata",
    "drop vowel at the end: pata would be pat",
  ]
  expect crosses(tab)
    == ["p t k → b d g between vowels", "p t k → b d g at the start", "drop vowel at the end"]

  // The three that are left would make it sul, so and sol.
  expect press_hint(tab) == offer_of("sol") and tab.value("Word") == "sol"
  tab.type("Word", "two words")
  tab.click("Whisper")
  expect tab.count(css("[aria-invalid=true]")) == 1
  expect press_hint(tab) == offer_of("sol") and tab.value("Word") == "sol"
  expect tab.count(css("[aria-invalid=true]")) == 0 and notes(tab) == ["pata → pata"]
  expect stars(tab) == ["No wrong labels", "1 of 10 whispers", "2 hints"]

  tab.reload()
  expect stars(tab) == ["No wrong labels", "1 of 10 whispers", "2 hints"]
  expect hint(tab) == offer_of("sol") and crosses(tab).size == 3
  tab.click("Hint")
  tab.click("Whisper")
  wait(3s)
  expect stars(tab) == ["No wrong labels", "2 of 10 whispers", "2 hints"] and hint(tab) == []
}

test "a hint first restores every label that isn't ruled out, and not just the true one" {
  tab = open_tab("/")
  whisper(tab, "Chinwag", "pata")
  for label in ["e o → i u everywhere", "drop h everywhere", "drop vowel at the end"] {
    toggle_cross(tab, label)
  }

  expect press_hint(tab) == [
    "Restored 2 labels that the notebook doesn't rule out.",
    "e o → i u everywhere; drop h everywhere.",
  ]
  expect crosses(tab) == ["drop vowel at the end"]
  expect press_hint(tab) == [
    "Crossed off 2 labels that the notebook rules out. 3 labels fit.",
    "p t k → b d g between vowels: pata would be pada",
    "p t k → b d g at the start: pata would be bata",
  ]
}

test "hints allow for the water below, rub out a ruled-out label, and pencil the last one left" {
  tab = open_tab("/?river=tattle")
  confirm(tab, "Much Ado to the sea", "drop vowel at the end")
  whisper(tab, "Inkling", "bada")
  expect press_hint(tab) == [
    "Crossed off 1 label that the notebook rules out. 7 labels fit.",
    "b d g → p t k everywhere: bada would be pat",
  ]

  pencil(tab, "Inkling to Much Ado", "drop h everywhere")
  whisper(tab, "Inkling", "mad")
  expect notes(tab) == ["mad → mat", "bada → bad"] and hint(tab) == []
  expect press_hint(tab) == [
    "Crossed off 6 labels that the notebook rules out. 1 label fits.",
    "e o → i u at the end: mad would be mad",
    "drop vowel at the end: mad would be mad",
    "drop vowel at the start: mad would be mad",
    "drop consonant at the end: mad would be m",
    "drop h everywhere: mad would be mad",
    "consonant + a at the end: mad would be mad",
    "Rubbed out “drop h everywhere”.",
  ]
  expect tags(tab)[1] == "?"

  for _ in 0..2 {
    expect press_hint(tab)
      == ["Penciled in the one label that fits, for you to check: “b d g → p t k at the end”."]
    expect tags(tab)[1] == "b d g → p t k at the end" and tab.is_visible("Check this label")
    expect stars(tab)[2] == "3 hints"
  }
}

fn at_loose_lip() -> BrowserTab {
  tab = open_tab("/?river=chatter")
  confirm(tab, "Gabbleton to the sea", "drop consonant before a consonant")
  tab.click("On to Loose Lip")
  tab
}

test "at a waterfall, a hint counts pairs and crosses off each side's own labels" {
  tab = at_loose_lip()
  whisper(tab, "Loose Lip", "molo")
  expect press_hint(tab) == [
    "Crossed off 3 labels that the notebook rules out. 16 pairs fit.",
    "Above the falls: l → r between vowels; drop l n between vowels.",
    "Below the falls: drop consonant at the end.",
  ]
  expect crosses(tab, part: 0) == ["l → r between vowels", "drop l n between vowels"]
  expect crosses(tab, part: 1) == ["drop consonant at the end"]
}

test "at a waterfall, a hint restores each side's own labels, and offers a word for the pairs" {
  tab = at_loose_lip()
  toggle_cross(tab, "l → r between vowels", part: 0)
  toggle_cross(tab, "drop vowel at the end", part: 1)
  expect press_hint(tab) == [
    "Restored 2 labels that the notebook doesn't rule out.",
    "Above the falls: l → r between vowels.",
    "Below the falls: drop vowel at the end.",
  ]
  expect press_hint(tab) == [
    "Try whispering ilenka, which Hint puts in the box. The pairs that fit don't all agree on it.",
  ]
}

test "the word that came with a rejection is enough to put a waterfall's labels in order" {
  tab = at_loose_lip()
  pencil(tab, "Loose Lip to the falls", "drop vowel at the end")
  pencil(tab, "Loose Lip falls to Gabbleton", "p t k → b d g between vowels")
  tab.click("Check both labels")
  lines = press_hint(tab)
  expect lines[0] == "Crossed off 18 labels that the notebook rules out. 1 pair fits."
  expect lines[3..] == [
    "Rubbed out “drop vowel at the end” above the falls.",
    "Rubbed out “p t k → b d g between vowels” below the falls.",
  ]
  expect crosses(tab, part: 0).size == 9 and crosses(tab, part: 1).size == 9
  expect tags(tab)[1..3] == ["?", "?"]

  expect press_hint(tab) == [
    "Penciled in the one pair that fits, for you to check: “p t k → b d g between vowels”, and then “drop vowel at the end”.",
  ]
  tab.click("Check both labels")
  expect tab.is_visible("Confirmed.")
    and stars(tab) == ["1 wrong label", "0 of 12 whispers", "2 hints"]
}

test "hints about a village's labels neither show nor use up its message's" {
  tab = open_tab("/")
  confirm(tab, "Chinwag to the sea", "drop h everywhere")
  whisper(tab, "Earshot", "pata")
  for _ in 0..2 { tab.click("Hint") }
  tab.click("Check this label")
  expect tab.texts(css(".tag.confirmed")) == ["drop h everywhere", "drop vowel at the end"]
  confirm(tab, "Natterby to Chinwag", "p t k → b d g between vowels")
  expect tab.is_visible("Heard from Earshot") and tab.count(css(".clue")) == 0 and hint(tab) == []
  tab.click("Hint")
  expect tab.texts(css(".clue")) == ["Put “drop vowel at the end” to work for you."]
  expect stars(tab)[2] == "3 hints"
}

test "another village's words don't count, and starting over leaves no cross and no hint" {
  tab = open_tab("/")
  whisper(tab, "Natterby", "hat")
  toggle_cross(tab, "drop h everywhere")
  tab.type("Village", "Chinwag")
  expect tab.texts(css(".mouth")) == ["From Natterby: at"]
  expect press_hint(tab) == offer_of("peta") and crosses(tab) == []

  start_over(tab)
  expect hint(tab) == [] and tab.value("Word") == "" and stars(tab)[2] == "No hints"
  tab.type("Village", "Natterby")
  expect crosses(tab) == []
}

test "a hint's word stays in the box at another village, but the hint shows only at its own" {
  tab = open_tab("/")
  expect press_hint(tab) == offer_of("peta") and tab.value("Word") == "peta"
  tab.type("Village", "Earshot")
  expect hint(tab) == [] and tab.value("Word") == "peta"
  tab.type("Village", "Chinwag")
  expect hint(tab) == offer_of("peta") and stars(tab)[2] == "1 hint"
}

test "starting over leaves a word in the box if the player typed it" {
  tab = open_tab("/")
  tab.click("Hint")
  tab.type("Word", "mine")
  start_over(tab)
  expect tab.value("Word") == "mine"
}

test "a hint doesn't wait for a word that's afloat, and takes it into account" {
  tab = open_tab("/")
  start_whisper(tab, "Chinwag", "ha")
  expect press_hint(tab)[0] == "Crossed off 5 labels that the notebook rules out. 1 label fits."
  expect notes(tab) == ["ha → a"]
}

test "two tabs share their crosses and hints, and a word that both ask for counts once" {
  (one, other) = (open_tab("/"), open_tab("/"))
  toggle_cross(one, "drop h everywhere")
  toggle_cross(other, "drop vowel at the end")
  expect press_hint(one)[1] == "drop vowel at the end; drop h everywhere."
  for tab in [other, one] { expect press_hint(tab) == offer_of("peta") }
  expect crosses(other) == [] and stars(other)[2] == "2 hints"
}
