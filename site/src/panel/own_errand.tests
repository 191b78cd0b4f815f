import random
import test_tabs { BrowserTab, css, open_blank_tab, open_tab, wait }
import ../player {
  ask_for, choose_river, label_the_prattle, stars, start_over, start_whisper, whisper, win,
  win_the_prattle,
}
import ../rules/atlas { Level }

with test_tabs

const intact = "It arrived intact."
const clean_win: List<Text> = ["No wrong labels", "2 of 10 whispers", "No hints"]

fn won_tab() -> BrowserTab {
  tab = open_tab("/")
  win_the_prattle(tab)
  tab
}

fn asked(tab: BrowserTab) -> List<Text> { tab.texts(css(".asked")) }
fn clues(tab: BrowserTab) -> List<Text> { tab.texts(css(".clue")) }
fn heard(tab: BrowserTab) -> List<Text> { tab.texts(css(".mouth .spelling")) }
fn is_delivered(tab: BrowserTab) -> Bool { tab.has_text(css(".own"), intact) }
fn is_remarked_on(tab: BrowserTab) -> Bool { tab.has_text(css(".mouth"), intact) }

test "the box appears when the last of the river's messages arrives" {
  tab = open_tab("/")
  expect not tab.is_visible("Your own message") and not tab.is_visible("Ask for it")
  label_the_prattle(tab)
  whisper(tab, "Earshot", "moreo")
  start_whisper(tab, "Natterby", "wather")
  expect not tab.is_visible("Your own message") and not tab.is_visible("Ask for it")
  wait(3s)
  expect tab.is_visible("Your own message") and tab.is_visible("Ask for it") and asked(tab) == []
}

test "it's delivered from its own village, and leaves the stars, the card and the banner alone" {
  tab = won_tab()
  ask_for(tab, "Earshot", " Kate ")
  expect asked(tab) == ["kate from Earshot"]
  expect tab.value("Your own message") == "" and tab.is_focused("Word")
  whisper(tab, "Earshot", "kate")
  expect heard(tab) == ["kat"] and not is_delivered(tab)
  whisper(tab, "Natterby", "kathe")
  expect heard(tab) == ["kate"] and not is_delivered(tab) and asked(tab) == ["kate from Earshot"]
  start_whisper(tab, "Earshot", "kateo")
  expect not is_delivered(tab)
  wait(3s)
  expect is_delivered(tab) and not tab.is_visible("Hint")
  tab.reload()
  expect is_delivered(tab) and asked(tab) == ["kate from Earshot"]
  expect stars(tab) == clean_win and tab.texts(css(".phrase")) == ["“more water”"]
  expect tab.texts(css(".banner > *")) == ["more", "water"]
}

test "on a phone, the mouth says that it arrived, in view of the box that it was whispered in" {
  set_time_limit(2m)
  tab = open_blank_tab()
  tab.add_touch_screen()
  tab.resize(390, 664)
  tab.visit("/")
  win_the_prattle(tab)
  ask_for(tab, "Earshot", "kate")
  tab.type("Word", "kateo")
  box = tab.bounding_box("Word")
  tab.scroll_by("Word", 0.0, box.y + box.height - 664.0)
  wait(1s)
  at_bottom = tab.bounding_box("Word")
  expect (at_bottom.y + at_bottom.height - 664.0).abs() < 1.0
  tab.press("enter")
  wait(3s)
  expect is_remarked_on(tab) and tab.bounding_box("Word") == at_bottom
  bubble = tab.bounding_box(css(".mouth"))
  expect 0.0 < bubble.y and bubble.y + bubble.height < at_bottom.y
  expect is_delivered(tab) and tab.texts(css(".banner > *")) == ["more", "water"]

  whisper(tab, "Natterby", "kathe")
  expect heard(tab) == ["kate"] and not is_remarked_on(tab) and is_delivered(tab)
  whisper(tab, "Earshot", "kateo")
  expect is_remarked_on(tab)
  ask_for(tab, "Earshot", "kate")
  expect heard(tab) == ["kate"] and not is_remarked_on(tab)
}

// The village, a word that's whispered there, and what arrives.
const echoes: List<(Text, Text, Text)> = [
  ("Earshot", "kateo", "kate"),
  ("Earshot", "annao", "anna"),
  ("Natterby", "kathe", "kate"),
]

test "the mouth remarks on just the words that arrive as it, from its village, since it was set" {
  set_time_limit(3m)
  var rng = random.new(each(0..2)), wanted: (Text, Text)? = none, has_arrived = false
  tab = won_tab()
  for _ in 0..30 {
    (village, said, arriving) = echoes[rng.below(echoes.size)]
    match rng.below(8) {
      0 => tab.reload()
      1 => tab.type("Village", village)
      2 | 3 => {
        ask_for(tab, village, arriving)
        wanted = (village, arriving)
        has_arrived = false
      }
      else => {
        start_whisper(tab, village, said)
        expect not is_remarked_on(tab)
        wait(3s)
        has_arrived = wanted == (village, arriving)
      }
    }

    expect is_remarked_on(tab) == has_arrived
  }
}

test "its hints work back to a word that delivers it, outlast a reload, and cost nothing" {
  tab = won_tab()
  ask_for(tab, "Natterby", "peter")
  tab.click("Hint")
  expect clues(tab) == ["Put “drop h everywhere” to work for you."]
  tab.click("Hint")
  both = clues(tab)
  expect both[1..] == ["Your word could reach that stretch as pehter."] and tab.is_disabled("Hint")
  tab.reload()
  expect clues(tab) == both
  whisper(tab, "Natterby", "pehter")
  expect is_delivered(tab) and stars(tab) == clean_win
}

test "a reload opens at its village, with all of its hints, until it's delivered" {
  set_time_limit(2m)
  tab = open_tab("/?river=rumor")
  win(tab, Level.rumor.plan().puzzle())
  ask_for(tab, "Nosey End", "hans")
  for _ in 0..4 { tab.click("Hint") }
  all_four: List<Text> = [
    "Put “s → h at the start” to work for you.",
    "Your word could reach that stretch as sans.",
    "Put “drop consonant at the end” to work for you.",
    "Your word could reach that stretch as sansh.",
  ]
  expect clues(tab) == all_four and tab.is_disabled("Hint") and stars(tab)[2] == "No hints"
  tab.reload()
  expect tab.is_visible("Heard from Nosey End") and clues(tab) == all_four

  whisper(tab, "Nosey End", "sanst")
  expect is_delivered(tab)
  tab.reload()
  expect tab.is_visible("Heard from Jawbridge")
  expect tab.texts(css(".mouth")) == ["From Nosey End: hans It arrived intact."]
}

test "only its own village has its Hint button, and the request leads back there" {
  tab = won_tab()
  ask_for(tab, "Earshot", "kate")
  tab.click("Hint")
  tab.type("Village", "Natterby")
  expect not tab.is_visible("Hint") and clues(tab) == []
  tab.click("Go to Earshot")
  expect tab.is_visible("Hint") and clues(tab) == ["Put “drop vowel at the end” to work for you."]
}

test "asking for one of the river's messages starts afresh, without its whispers or hints" {
  tab = open_tab("/")
  label_the_prattle(tab)
  tab.click("Hint")
  whisper(tab, "Earshot", "moreo")
  whisper(tab, "Natterby", "wather")
  ask_for(tab, "Earshot", "more")
  expect asked(tab) == ["more from Earshot"] and not is_delivered(tab) and clues(tab) == []
  tab.click("Hint")
  expect clues(tab).size == 1
  whisper(tab, "Earshot", "morea")
  expect is_delivered(tab) and stars(tab) == ["No wrong labels", "2 of 10 whispers", "1 hint"]
  expect tab.attribute(css(".finale .star-row"), "aria-label") == "2 of 3 stars"
}

test "a word that's refused is explained, and the earlier message stands with its hint" {
  tab = won_tab()
  ask_for(tab, "Earshot", "kate")
  tab.click("Hint")
  for (typed, reason) in [
    ("", "Type a word first. Any nonsense will do."),
    ("two words", "The river carries one word at a time, in the letters a to z."),
    ("abcdefghijk", "That's too much of a mouthful. Keep it to 10 letters."),
    ("tom", "“tom” gets through from Earshot just as it is, so it makes no puzzle."),
    ("Hannah", "No word of up to 10 letters reaches the sea from Earshot as “hannah”."),
    ("evangelina", "No word of up to 10 letters reaches the sea from Earshot as “evangelina”."),
  ] {
    ask_for(tab, "Earshot", typed)
    expect tab.texts(css("#own-complaint")) == [reason] and tab.value("Your own message") == typed
    expect asked(tab) == ["kate from Earshot"] and clues(tab).size == 1
  }

  tab.type("Your own message", "eva")
  expect tab.count(css("#own-complaint:empty")) == 1
}

test "a word that's refused at one village can be asked for at another" {
  tab = won_tab()
  ask_for(tab, "Chinwag", "kate")
  expect tab.count(css("#own-complaint:empty")) == 0
  tab.type("Village", "Earshot")
  tab.click("Ask for it")
  expect asked(tab) == ["kate from Earshot"] and tab.count(css("#own-complaint:empty")) == 1
}

test "setting another message, or the same again, replaces it and its hints" {
  tab = won_tab()
  ask_for(tab, "Earshot", "kate")
  tab.click("Hint")
  ask_for(tab, "Earshot", "anna")
  expect asked(tab) == ["anna from Earshot"] and clues(tab) == []
  tab.click("Hint")
  whisper(tab, "Earshot", "kateo")
  expect not is_delivered(tab)
  whisper(tab, "Earshot", "annao")
  expect is_delivered(tab)
  ask_for(tab, "Earshot", "anna")
  expect asked(tab) == ["anna from Earshot"] and not is_delivered(tab) and clues(tab) == []
}

test "a word that was afloat when the message was set doesn't deliver it" {
  tab = won_tab()
  start_whisper(tab, "Earshot", "kateo")
  ask_for(tab, "Earshot", "kate")
  wait(3s)
  expect heard(tab) == ["kate"] and asked(tab) == ["kate from Earshot"] and not is_delivered(tab)
}

test "a message that's set in one tab can be delivered in another" {
  one = won_tab()
  other = open_tab("/?river=prattle")
  ask_for(one, "Earshot", "kate")
  start_whisper(one, "Earshot", "kate")
  whisper(other, "Earshot", "kateo")
  expect is_delivered(one) and is_delivered(other) and asked(other) == ["kate from Earshot"]
}

test "any village can have one, which keeps to its river until that's started over" {
  set_time_limit(2m)
  tab = won_tab()
  tab.visit("/?river=tattle")
  win(tab, Level.tattle.plan().puzzle())
  ask_for(tab, "Much Ado", "kate")
  choose_river(tab, "The Prattle")
  expect tab.is_visible("Ask for it") and asked(tab) == []
  tab.back()
  expect asked(tab) == ["kate from Much Ado"]
  whisper(tab, "Much Ado", "katea")
  expect is_delivered(tab)

  start_over(tab)
  expect not tab.is_visible("Ask for it")
  win(tab, Level.tattle.plan().puzzle())
  expect tab.is_visible("Ask for it") and asked(tab) == [] and not is_delivered(tab)
}
