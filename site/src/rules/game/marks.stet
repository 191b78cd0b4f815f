// Penciling labels in and crossing them off, and reading back what has been penciled.
part of game

pub fn Survey.is_crossed(self, part: Int, label: Change) -> Bool {
  @crosses.has(Cross { part, label })
}

spec fn Game.can_write(self, village: Int, part: Int, label: Change?) -> Bool {
  @surveys.get(village) is some(survey)
    and not survey.is_confirmed
    and 0 <= part < survey.labels.size
    and (if label is some(change) { @puzzle.river.phrasebook.has(change) })
}

fn Game.is_open(self, village: Int, part: Int) -> Bool {
  @surveys.get(village) is some(survey)
    and not survey.is_confirmed
    and 0 <= part < survey.labels.size
}

// Nothing differs but what's penciled and crossed off at one village.
spec fn is_only_marked(before: Game, after: Game, village: Int) -> Bool {
  after == Game { ..before, surveys: after.surveys } and every at, survey in before.surveys {
    after.surveys[at].is_confirmed == survey.is_confirmed
      and (at == village or after.surveys[at] == survey)
  }
}

// Writes a label on a stretch, or rubs it out. A confirmed label stays as it is.
pub fn Game.pencil(edit self, village: Int, part: Int, label: Change?) {
  spec can_write = (old self).can_write(village, part, label)
  claim every at, survey in old @surveys {
    @surveys[at].is_confirmed == survey.is_confirmed and every i, was in survey.labels {
      @surveys[at].labels[i] == if can_write and at == village and i == part { label } else { was }
    }
  }

  // Choosing a label restores it, and no other.
  claim every at, survey in old @surveys {
    every cross: Cross {
      is_chosen = can_write and at == village and cross.part == part and label == cross.label
      @surveys[at].crosses.has(cross) == (survey.crosses.has(cross) and not is_chosen)
    }
  }

  // Penciling is free.
  claim is_only_marked(old self, self, village)

  if not @is_open(village, part) { return }
  if label is some(change) {
    if not @puzzle.river.phrasebook.has(change) { return }
    @restore(village, part, change)
  }

  @surveys[village].labels[part] = label
}

// Crosses a label off for a stretch, and rubs it out if it's penciled there.
pub fn Game.cross_off(edit self, village: Int, part: Int, label: Change) {
  spec can_write = (old self).can_write(village, part, label)
  claim every at, survey in old @surveys {
    every cross: Cross {
      is_new = can_write and at == village and cross == Cross { part, label }
      @surveys[at].crosses.has(cross) == (survey.crosses.has(cross) or is_new)
    }
  }

  claim every at, survey in old @surveys {
    every i, was in survey.labels {
      is_rubbed_out = can_write and at == village and i == part and was == label
      @surveys[at].labels[i] == if is_rubbed_out { none } else { was }
    }
  }

  // Crossing off is free, and leaves the river, the notebook and the verdicts alone.
  claim is_only_marked(old self, self, village)

  if not @is_open(village, part) or not @puzzle.river.phrasebook.has(label) { return }
  edit survey = @surveys[village]
  if survey.labels[part] == label { survey.labels[part] = none }
  if not survey.is_crossed(part, label) { survey.crosses.push(Cross { part, label }) }
}

// Takes a cross away. A label that it rubbed out stays rubbed out.
pub fn Game.restore(edit self, village: Int, part: Int, label: Change) {
  spec can_write = (old self).can_write(village, part, none)
  claim every at, survey in old @surveys {
    @surveys[at].labels == survey.labels and every cross: Cross {
      is_restored = can_write and at == village and cross == Cross { part, label }
      @surveys[at].crosses.has(cross) == (survey.crosses.has(cross) and not is_restored)
    }
  }

  claim is_only_marked(old self, self, village)

  if not @is_open(village, part) { return }
  @surveys[village].crosses.retain(cross => cross != Cross { part, label })
}

spec fn Survey.written(self) -> [Change] { @labels.filter_map(label => label) }

spec fn Survey.reads(self, labels: [Change]) -> Bool {
  labels.size == @labels.size and every part, label in @labels { label == labels[part] }
}

// A reach's labels, or none if any is still blank.
pub fn Survey.filled_labels(self) -> List<Change>? {
  claim (result is none) == any label in @labels { label is none }
  claim if result is some(filled) { @reads(filled) and filled == @written() }

  if @labels.any(label => label is none) { return none }
  @labels.map(label => label else panic("a blank was missed"))
}
