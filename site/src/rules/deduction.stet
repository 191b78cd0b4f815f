// What follows about one village's water from what the player knows. Nothing here is given the
// river, so nothing here can give it away.
import ./change { Change }
import ./course { carried, carry, tells_apart, test_words }
import ./game { Note }
import ./word { Word }

// A labeling is a label for each of a reach's stretches, in downstream order.
pub type Labeling = List<Change>

// `below` has the confirmed labels from the end of the reach to the sea, and `notes` is the
// village's own notebook.
pub data Knowledge {
  on_offer: List<Change>,
  stretches: Int,
  below: List<Change>,
  notes: List<Note>,
} where 1 <= stretches <= 2

// What the mouth would say, if the labeling were true.
pub fn Knowledge.suppose(self, labeling: [Change], said: Word) -> Text {
  claim result.bytes == carried(labeling + @below, said.bytes)

  carry(labeling + @below, said)
}

spec fn Knowledge.is_labeling(self, labeling: [Change]) -> Bool {
  labeling.size == @stretches and every label in labeling { @on_offer.has(label) }
}

pub spec fn Knowledge.fits(self, labeling: [Change]) -> Bool {
  @is_labeling(labeling) and every note in @notes {
    carried(labeling + @below, note.said.bytes) == note.heard.bytes
  }
}

pub spec fn Knowledge.rules_out(self, part: Int, label: Change) -> Bool {
  every labeling: Labeling { not @fits(labeling) or labeling[part] != label }
}

fn Knowledge.labelings(self) -> List<Labeling> {
  claim every labeling: Labeling { result.has(labeling) == @is_labeling(labeling) }

  prove every labeling: Labeling {
    if @is_labeling(labeling) {
      labeling == if @stretches == 1 { [labeling[0]] } else { [labeling[0], labeling[1]] }
    }
  }

  if @stretches == 1 { return @on_offer.map(label => [label]) }
  @on_offer.flat_map(first => @on_offer.map(second => [first, second]))
}

// The earliest note that the labeling doesn't explain.
pub fn Knowledge.first_clash(self, labeling: [Change]) -> Note? {
  claim (result is none) == every note in @notes {
    carried(labeling + @below, note.said.bytes) == note.heard.bytes
  }

  @notes.first_where(note => @suppose(labeling, note.said) != note.heard)
}

pub fn Knowledge.fitting(self) -> List<Labeling> {
  claim every labeling: Labeling { result.has(labeling) == @fits(labeling) }

  @labelings().filter(labeling => @first_clash(labeling) is none)
}

pub spec fn Knowledge.splits(self, labelings: [Labeling], word: Str) -> Bool {
  any one in labelings {
    any other in labelings { tells_apart(word, one + @below, other + @below) }
  }
}

// Of the words on which the labelings disagree, finds the one that can be expected to leave fewest.
pub fn Knowledge.best_word(self, labelings: [Labeling]) -> Word? {
  claim if result is some(word) { @splits(labelings, word) }
  claim (result is none) == every word in test_words { not @splits(labelings, word) }

  first = try labelings.first()
  test_words
    .filter(word => labelings.any(other => @suppose(other, word) != @suppose(first, word)))
    .min_by(word => @confusion(labelings, word))
}

// How many pairs of labelings would sound the same on this word.
fn Knowledge.confusion(self, labelings: [Labeling], word: Word) -> Int {
  var counts = Map<Text, Int>(), pairs = 0
  for labeling in labelings {
    edit alike = counts.get_or_insert(@suppose(labeling, word), 0)
    pairs += alike
    alike += 1
  }

  pairs
}
