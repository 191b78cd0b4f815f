// Two tabs play two rivers while storage fills and empties, beside a plain model of what's saved.
import random { Rng }
import test_tabs { BrowserTab, css, open_tab }
import ./player { choose_river, start_over }
import ./rules/change { consonants, vowels }

with test_tabs

table Place | title: Str {
  prattle   | "The Prattle"
  tattle    | "The Tattle"
}

type Seat = first | second
type Act = whisper | start_over | reload
data Step { seat: Seat, place: Place, act: Act, has_room: Bool }

// The words that were whispered on each river, newest first.
type Games = Map<Place, List<Text>>

data Model { saved: Games = Map(), unsaved: List<Games> = [Map(), Map()] }

fn Model.shown(self, seat: Seat, place: Place) -> List<Text> {
  @unsaved[Int(seat)].get(place) else @saved.get(place) else []
}

// With room, a move saves all that its tab is holding. That costs the other tab only what it holds
// for the rivers that were changed.
fn Model.move(edit self, step: Step, words: List<Text>) {
  (own, other) = (Int(step.seat), 1 - Int(step.seat))
  @unsaved[own][step.place] = words
  if not step.has_room { return }
  for place, game in replace(edit @unsaved[own], Map()) {
    if game != (@saved.get(place) else []) { _ = @unsaved[other].swap_remove(place) }
    @saved[place] = game
  }
}

// Following a link doesn't reload the page.
fn go_to(tab: BrowserTab, place: Place) {
  if tab.address() == "/?river={place.name}" { return }
  choose_river(tab, place.title)
}

fn whispered(tab: BrowserTab) -> List<Text> { tab.texts(css(".notes .said")) }

fn draw_step(edit rng: Rng) -> Step {
  act: Act = match rng.below(10) {
    0 => :reload
    1 | 2 => :start_over
    else => :whisper
  }

  (seat, place) = (Seat.all[rng.below(2)], Place.all[rng.below(2)])
  Step { seat, place, act, has_room: rng.chance(0.5) }
}

// The seeds are counted out, since each run takes many seconds in a browser.
test "while there's room every move is saved, whatever failed earlier or another tab did" {
  set_time_limit(5m)
  var rng = random.new(each(0..4))
  tabs = [open_tab("/?river=prattle"), open_tab("/?river=prattle")]
  for tab in tabs { tab.set_reduced_motion(true) }
  var model = Model {}, places = [Place.prattle, Place.prattle]
  for i in 0..35 {
    step = draw_step(edit rng)
    tab = tabs[Int(step.seat)]
    go_to(tab, step.place)
    places[Int(step.seat)] = step.place
    tab.set_storage_full(not step.has_room)
    words = model.shown(step.seat, step.place)
    if step.act == :reload {
      tab.reload()
      model.unsaved[Int(step.seat)] = Map()
    } else if step.act == :start_over and not words.is_empty() {
      start_over(tab)
      model.move(step, [])
    } else {
      word = "{consonants[i / 5..=i / 5]}{vowels[i % 5..=i % 5]}"
      tab.type("Word", word)
      tab.press("enter")
      model.move(step, [word] + words)
    }

    for seat in Seat.all {
      expect whispered(tabs[Int(seat)]) == model.shown(seat, places[Int(seat)])
    }
  }

  for place in Place.all {
    tabs[0].visit("/?river={place.name}")
    expect whispered(tabs[0]) == (model.saved.get(place) else [])
  }
}
