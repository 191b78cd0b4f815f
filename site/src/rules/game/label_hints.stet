// Taking a hint about a village's labels. rules/label_hint.stet works out what it says.
part of game

// Whether the village has a hint about its labels to give.
pub fn Game.can_be_hinted(self, village: Int) -> Bool {
  require @puzzle.river.has(village)
  claim result
    == (not @surveys[village].is_confirmed and is_confirmed_below(@puzzle.river, @surveys, village))

  @standing(village) is not (:confirmed | :waiting_for(_))
}

// The player's own labels, from the end of a village's reach to the sea.
pub fn Game.confirmed_below(self, village: Int) -> List<Change> {
  require @puzzle.river.has(village)
  proved require is_confirmed_below(@puzzle.river, @surveys, village)
  claim result == changes_below(@puzzle.river.villages, village)
  decreases village

  next = @puzzle.river.villages[village].into else return []
  labels = @surveys[next].filled_labels() else panic("a confirmed stretch is blank")
  labels + @confirmed_below(next)
}

// Does what a hint says. It comes from a saved game, so one that would mislead is passed over.
pub fn Game.take_label_hint(edit self, village: Int, hint: LabelHint) {
  require @puzzle.river.has(village)
  spec is_taken =
    old @can_be_hinted(village) and hint.is_true_to((old @puzzle).river.villages[village].reach)
  claim if is_taken { @hint_in_view(village) == hint } else { self == old self }

  // It marks that village alone, and neither whispers, checks nor touches a message's hints.
  claim is_only_marked(Game { ..old self, label_hints: @label_hints }, self, village)

  // Whatever was saved, it never crosses off a true label or pencils a false one.
  claim every part, truth in @puzzle.river.villages[village].reach {
    (was, now) = (old @surveys[village], @surveys[village])
    (if now.is_crossed(part, truth) { was.is_crossed(part, truth) })
      and (now.labels[part] == was.labels[part]
        or now.labels[part] is none
        or now.labels[part] == truth)
  }

  // It makes or takes away just the crosses that it names.
  claim if is_taken and hint is :restore(crosses) {
    every cross: Cross {
      @surveys[village].crosses.has(cross)
        == ((old @surveys)[village].crosses.has(cross) and not crosses.has(cross))
    }
  }

  claim if is_taken and hint is :cross_off(rulings, _) {
    every cross: Cross {
      is_named = rulings.any(ruling => ruling.cross == cross)
        and (old self).can_write(village, cross.part, cross.label)
      @surveys[village].crosses.has(cross)
        == ((old @surveys)[village].crosses.has(cross) or is_named)
    }
  }

  // Checking what it has penciled confirms it.
  claim if is_taken and hint is :pencil(_) {
    @standing(village) == :ready(@puzzle.river.villages[village].reach)
  }

  if not @can_be_hinted(village) or not hint.is_true_to(@puzzle.river.villages[village].reach) {
    return
  }

  match hint {
    :restore(crosses) => for cross in crosses { @restore(village, cross.part, cross.label) }
    :cross_off(rulings, _) => for ruling in rulings {
      @cross_off(village, ruling.cross.part, ruling.cross.label)
    }
    :whisper(_) => {}
    :pencil(labels) => for part, label in labels {
      invariant every done in 0..part { @surveys[village].labels[done] == labels[done] }

      @pencil(village, part, label)
    }
  }

  is_repeat = @last_suggestion(village) == hint
  @label_hints.push(GivenLabelHint {
    village,
    hint,
    notes_seen: @notebook(village).size,
    is_repeat,
  })
}

// The word or labeling that a village was last given, whatever hints it has had since.
fn Game.last_suggestion(self, village: Int) -> LabelHint? {
  @label_hints.last_where(
    given => given.village == village and given.hint is :whisper(_) | :pencil(_)
  )?.hint
}

// A village's latest hint stays in view until its notebook grows or it's confirmed.
pub fn Game.hint_in_view(self, village: Int) -> LabelHint? {
  require @puzzle.river.has(village)

  latest = try @label_hints.last_where(given => given.village == village)
  if @surveys[village].is_confirmed or @notebook(village).size > latest.notes_seen { return none }
  latest.hint
}
