import test_tabs { BrowserTab, css, open_tab, wait }
import ./player {
  choose_river, confirm, crosses, notes, pencil, stars, start_over, start_whisper, tags, whisper,
  win_the_prattle,
}

with test_tabs

test "notes and labels outlast a reload, even a word that was still afloat" {
  tab = open_tab("/")
  pencil(tab, "Earshot to Chinwag", "drop h everywhere")
  whisper(tab, "Chinwag", "aha")
  start_whisper(tab, "Chinwag", "oho")
  tab.reload()
  expect notes(tab) == ["oho → oo", "aha → aa"] and tags(tab) == ["?", "drop h everywhere", "?"]
}

test "two tabs that play at once share one game, and neither loses a move" {
  (one, other) = (open_tab("/"), open_tab("/"))
  start_whisper(one, "Chinwag", "aha")
  start_whisper(other, "Chinwag", "oho")
  wait(2s)
  expect notes(one) == ["oho → oo", "aha → aa"] and notes(other) == notes(one)

  one.click("Choose a label")
  confirm(other, "Chinwag to the sea", "drop h everywhere")
  one.click("drop vowel at the end")
  expect one.texts(css(".tag.confirmed")) == ["drop h everywhere"]
}

test "starting over asks first, and then wipes the river, with any word that's afloat" {
  tab = open_tab("/")
  expect tab.is_disabled("Start over")
  confirm(tab, "Chinwag to the sea", "drop h everywhere")
  tab.click("Start over")
  tab.press("escape")
  expect tags(tab) == ["drop h everywhere", "?", "?"]

  start_whisper(tab, "Natterby", "hata")
  start_over(tab)
  wait(2s)
  expect tags(tab) == ["?", "?", "?"] and tab.is_visible("Heard from Chinwag")
  expect tab.texts(css(".mouth")) == ["The mouth is listening"]
}

test "starting over keeps the river's stars, and leaves other rivers alone" {
  tab = open_tab("/?river=tattle")
  whisper(tab, "Inkling", "bad")
  tab.visit("/?river=prattle")
  win_the_prattle(tab)
  start_over(tab)
  expect tags(tab) == ["?", "?", "?"]

  tab.click("Rivers")
  expect tab.attribute(css("nav .star-row"), "aria-label") == "3 of 3 stars"
  tab.press("escape")
  choose_river(tab, "The Tattle")
  tab.type("Village", "Inkling")
  expect notes(tab) == ["bad → bat"]
}

test "going back while the question is open drops it, and wipes neither river" {
  tab = open_tab("/")
  whisper(tab, "Chinwag", "aha")
  choose_river(tab, "The Tattle")
  whisper(tab, "Much Ado", "oho")
  tab.click("Start over")
  expect tab.is_visible("Wipe my notes")
  tab.back()
  expect not tab.is_visible("Wipe my notes") and notes(tab) == ["aha → aa"]
  tab.forward()
  expect notes(tab) == ["oho → oh"]
}

test "the river can be played when nothing can be saved" {
  tab = open_tab("/")
  tab.set_storage_full(true)
  whisper(tab, "Chinwag", "aha")
  whisper(tab, "Chinwag", "oho")
  expect notes(tab) == ["oho → oo", "aha → aa"]
}

const warning = "couldn't be saved"

fn notes_at(tab: BrowserTab, village: Str) -> List<Text> {
  tab.type("Village", village)
  notes(tab)
}

// Opens The Prattle, and whispers "hat" while there's no room to save it.
fn tab_with_unsaved_hat() -> BrowserTab {
  tab = open_tab("/?river=prattle")
  tab.set_storage_full(true)
  whisper(tab, "Chinwag", "hat")
  expect tab.has_text(css("body"), warning)
  tab.set_storage_full(false)
  tab
}

test "once there's room, a game is saved whole, though another tab has saved in the meantime" {
  set_time_limit(2m)
  tab = tab_with_unsaved_hat()
  tab.click("Dismiss")
  whisper(open_tab("/?river=tattle"), "Inkling", "bad")
  win_the_prattle(tab)
  tab.reload()
  expect stars(tab) == ["No wrong labels", "3 of 10 whispers", "No hints"]
  expect tab.attribute(css(".finale .star-row"), "aria-label") == "3 of 3 stars"
  expect notes_at(tab, "Chinwag") == ["hat → at"]
  tab.visit("/?river=tattle")
  expect notes_at(tab, "Inkling") == ["bad → bat"]
}

test "a hint about labels is a move like any other, and saves what its tab was holding" {
  tab = open_tab("/?river=prattle")
  tab.set_storage_full(true)
  whisper(tab, "Chinwag", "pata")
  tab.click("Hint")
  ruled_out: List<Text> = [
    "p t k → b d g between vowels",
    "p t k → b d g at the start",
    "drop vowel at the end",
  ]
  expect crosses(tab) == ruled_out

  tab.set_storage_full(false)
  whisper(open_tab("/?river=tattle"), "Inkling", "bad")
  tab.click("Hint")
  tab.reload()
  expect notes(tab) == ["pata → pata"] and crosses(tab) == ruled_out
  expect tab.has_text(css(".hint"), "Try whispering sol,")
  expect stars(tab) == ["No wrong labels", "1 of 10 whispers", "2 hints"]
  tab.visit("/?river=tattle")
  expect notes_at(tab, "Inkling") == ["bad → bat"]
}

test "a late save doesn't bring back a river that another tab has started over" {
  other = open_tab("/?river=tattle")
  whisper(other, "Inkling", "bad")
  tab = tab_with_unsaved_hat()
  start_over(other)
  other.close()
  whisper(tab, "Chinwag", "aha")
  expect not tab.has_text(css("body"), warning)
  tab.reload()
  expect notes(tab) == ["aha → aa", "hat → at"]
  tab.visit("/?river=tattle")
  expect tab.is_disabled("Start over") and notes_at(tab, "Inkling") == []
}

test "unsaved moves give way to another tab's on the same river, and both tabs go on saving" {
  tab = tab_with_unsaved_hat()
  other = open_tab("/?river=prattle")
  whisper(other, "Chinwag", "oho")
  expect notes(tab) == ["oho → oo"]
  whisper(tab, "Chinwag", "aha")
  for either in [tab, other] {
    expect notes(either) == ["aha → aa", "oho → oo"]
    either.reload()
    expect notes(either) == ["aha → aa", "oho → oo"]
  }
}

test "stars that couldn't be saved are kept, even if their game gives way to another tab's" {
  set_time_limit(2m)
  (tab, other) = (open_tab("/?river=prattle"), open_tab("/?river=prattle"))
  tab.set_storage_full(true)
  win_the_prattle(tab)
  tab.set_storage_full(false)
  whisper(other, "Chinwag", "oho")
  whisper(tab, "Chinwag", "aha")
  other.reload()
  other.click("Rivers")
  expect other.attribute(css("nav .star-row"), "aria-label") == "3 of 3 stars"
}

test "a late save keeps what a frozen tab never heard of, and sets aside what it can't read" {
  tab = tab_with_unsaved_hat()
  later = `{"moves":{"tattle":[{"whisper":[1,"bad"]},{"pencil":[0,0,"lisping"]}]},"best_stars":{}}`
  tab.store(:local, "logbook", later, is_heard: false)
  whisper(tab, "Chinwag", "aha")
  tab.reload()
  expect notes(tab) == ["aha → aa", "hat → at"] and tab.stored(:local, "logbook.replaced") == later
  tab.visit("/?river=tattle")
  expect notes_at(tab, "Inkling") == ["bad → bat"]
}

test "a logbook that can't be read at all is treated as empty, and its text is set aside" {
  tab = open_tab("/")
  tab.store(:local, "logbook", "\{\"moves\": 7}")
  tab.reload()
  whisper(tab, "Chinwag", "aha")
  expect notes(tab) == ["aha → aa"] and tab.stored(:local, "logbook.unread") == "\{\"moves\": 7}"
}

test "a label that only a later version knows costs no other river its game or its stars" {
  tab = open_tab("/")
  win_the_prattle(tab)
  saved = tab.stored(:local, "logbook") else panic("nothing was saved")
  later = saved.replace(`"moves":{`, `"moves":{"tattle":[{"pencil":[0,0,"lisping"]}],`)
  expect later != saved
  tab.store(:local, "logbook", later)
  tab.visit("/?river=rumor")
  whisper(tab, "Jawbridge", "sa")
  expect tab.stored(:local, "logbook.replaced") == later

  tab.visit("/?river=prattle")
  expect tab.texts(css(".phrase")) == ["“more water”"]
  tab.click("Rivers")
  expect tab.attribute(css("nav .star-row"), "aria-label") == "3 of 3 stars"
}

test "a reload picks up at the village that's next" {
  tab = open_tab("/")
  confirm(tab, "Chinwag to the sea", "drop h everywhere")
  tab.reload()
  expect tab.is_visible("Heard from Earshot")
}

test "a word that's afloat is dropped when another tab starts the river over" {
  (one, other) = (open_tab("/"), open_tab("/"))
  start_whisper(one, "Natterby", "hata")
  expect one.count(css(".drifter")) == 1
  start_over(other)
  wait(100ms)
  expect one.count(css(".drifter")) == 0 and notes(one).is_empty()
}

// This is written out, so that it stays as it was saved whatever happens to the code.
const first_version_logbook = `{"moves":{"20270109":[{"pencil":[0,0,"hardening"]},{"check":0},{"pencil":[1,0,"rounding"]},{"check":1},{"pencil":[2,0,"hushing"]},{"check":2},{"pencil":[2,0,null]},{"pencil":[2,0,"puffing"]},{"check":2},{"pencil":[3,0,"clipping"]},{"check":3},{"pencil":[4,0,"hissing"]},{"check":4},{"whisper":[3,"helloa"]},{"hint":4}]},"best_stars":{"prattle":2}}`

test "a game that the first version saved on a wild river opens where it was left" {
  tab = open_tab("/?river=20270109")
  tab.store(:local, "logbook", first_version_logbook)
  tab.reload()
  expect tab.count(css(".tag.confirmed")) == 5
  expect tab.texts(css(".request"))
    == ["hello delivered", "water from Chortle", "pilot from Long Story"]
  expect tab.texts(css(".clue")) == ["Put “b d g → p t k everywhere” to work for you."]
  expect tab.texts(css(".stars li")) == ["1 wrong label", "1 of 16 whispers", "1 hint"]
  tab.click("Rivers")
  expect tab.attribute(css("nav .star-row"), "aria-label") == "2 of 3 stars"
}

// This is written out too. It has every kind of move, and every kind of hint about labels.
const logbook_with_every_move = `{"moves":{"prattle":[{"cross_off":[0,0,"hushing"]},{"label_hint":[0,{"restore":[{"part":0,"label":"hushing"}]}]},{"label_hint":[0,{"whisper":"peta"}]},{"whisper":[0,"ha"]},{"label_hint":[0,{"cross_off":[[{"cross":{"part":0,"label":"softening"},"evidence":{"said":"ha","predicted":"ha","heard":"a"},"was_penciled":false},{"cross":{"part":0,"label":"soft_start"},"evidence":{"said":"ha","predicted":"ha","heard":"a"},"was_penciled":false},{"cross":{"part":0,"label":"raising"},"evidence":{"said":"ha","predicted":"ha","heard":"a"},"was_penciled":false},{"cross":{"part":0,"label":"clipping"},"evidence":{"said":"ha","predicted":"h","heard":"a"},"was_penciled":false},{"cross":{"part":0,"label":"trailing_off"},"evidence":{"said":"ha","predicted":"ha","heard":"a"},"was_penciled":false}],1]}]},{"label_hint":[0,{"pencil":["hushing"]}]},{"check":0},{"cross_off":[1,0,"hushing"]},{"restore":[1,0,"hushing"]},{"pencil":[1,0,"clipping"]},{"check":1},{"pencil":[2,0,"softening"]},{"check":2},{"hint":1},{"whisper":[1,"moreo"]},{"whisper":[2,"wather"]},{"own_message":[2,"pehter"]},"own_hint"]},"best_stars":{"prattle":2}}`

test "a saved game with every kind of move opens where it was left, and is saved in the same form" {
  tab = open_tab("/?river=prattle")
  tab.store(:local, "logbook", logbook_with_every_move)
  tab.reload()
  expect tab.is_visible("Heard from Natterby")
  expect tab.attribute(css(".finale .star-row"), "aria-label") == "2 of 3 stars"
  expect stars(tab) == ["No wrong labels", "3 of 10 whispers", "5 hints"]
  expect tab.texts(css(".asked")) == ["peter from Natterby"]
  expect tab.texts(css(".clue")) == ["Put “drop h everywhere” to work for you."]

  whisper(tab, "Natterby", "pehter")
  expect tab.has_text(css(".own"), "It arrived intact.")
  expect tab.stored(:local, "logbook")
    == logbook_with_every_move.replace(`"own_hint"]`, `"own_hint",{"whisper":[2,"pehter"]}]`)
}
