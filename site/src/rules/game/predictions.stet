// What the player's map predicts, whether or not it has been checked.
part of game

// What the player's own labels say that the mouth will repeat, or none if there's a blank on the
// way.
pub fn Game.predict(self, village: Int, said: Str) -> Text? {
  require @puzzle.river.has(village)
  spec way = way_down(@puzzle.river.villages, village)
  claim (result is none) == any passed in way {
    any label in @surveys[passed].labels { label is none }
  }

  claim if result is some(predicted) {
    predicted.bytes == carried(way.flat_map(passed => @surveys[passed].written()), said.bytes)
  }

  // A map that's right all the way down is never said to clash with what was heard.
  claim if every passed in way { @surveys[passed].reads(@puzzle.river.villages[passed].reach) } {
    result is some(predicted) and predicted.bytes == @puzzle.river.echo(village, said)
  }

  var course = List<Change>()
  for i, passed in @puzzle.river.route(village) {
    invariant course == way[..i].flat_map(above => @surveys[above].written())

    course += try @surveys[passed].filled_labels()
  }

  carry(course, said)
}
