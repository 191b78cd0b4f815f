// Decides whether any word that can be typed reaches the sea as a given message. There are too many
// words to try, so it spells them a letter at a time, and follows only one of the beginnings that
// leave the same thing to be done.
import ./change { Change, edge }
import ./word { Word, max_letters }

// What the rest of a word has to do.
type Goal =
  | hopeless
  // It has to be just these letters.
  | spell(List<u8>)
  // It has to pass through a change, and then meet one of two goals. The letter before it is struck
  // or spared by what comes next, so there's a goal for each. `is_primed` says whether the change's
  // place can follow that letter.
  | pass(change: Change, is_primed: Bool, if_struck: Goal, if_spared: Goal)

fn Goal.new(course: [Change], message: Str) -> Goal {
  change = course.first() else return :spell(copy message.bytes)
  below = Goal(course[1..], message)
  :pass(change, change.place.can_follow(edge), below, below)
}

// Whether the word can end here.
fn Goal.is_met(self) -> Bool {
  match self {
    :hopeless => false
    :spell(wanted) => wanted.is_empty()
    :pass(change, _, if_struck, if_spared) => if change.place.can_precede(edge) {
      if_struck.is_met()
    } else {
      if_spared.is_met()
    }
  }
}

// What's left to do after one more letter.
fn Goal.after(self, letter: u8) -> Goal {
  match self {
    :spell(wanted) if wanted.first() == letter => :spell(wanted[1..])
    :spell(_) | :hopeless => :hopeless
    :pass(change, is_primed, if_struck, if_spared) => {
      below = if change.place.can_precede(letter) { if_struck } else { if_spared }
      spared = below.after(letter)
      struck = if is_primed and change.sounds.has(letter) {
        below.after_all(change.outcome(letter))
      } else {
        spared
      }

      if struck is :hopeless and spared is :hopeless { return :hopeless }
      :pass(change, change.place.can_follow(letter), struck, spared)
    }
  }
}

fn Goal.after_all(self, letters: [u8]) -> Goal {
  first = letters.first() else return self
  @after(first).after_all(letters[1..])
}

// Finds one of the shortest words that the course turns into the message, if there's any.
pub fn shortest_source(course: [Change], message: Str) -> Word? {
  var beginnings = Map<Goal, Text>()
  beginnings[Goal(course, message)] = ""
  for _ in 0..max_letters {
    beginnings = lengthen(beginnings)
    for goal, word in beginnings {
      if goal.is_met() { return word }
    }
  }

  none
}

// Adds a letter to each beginning in every way, and keeps the first that leaves each goal.
fn lengthen(beginnings: Map<Goal, Text>) -> Map<Goal, Text> {
  var longer = Map<Goal, Text>()
  for goal, beginning in beginnings {
    for letter in "abcdefghijklmnopqrstuvwxyz".bytes {
      next = goal.after(letter)
      if next is not :hopeless and not longer.has(next) {
        longer[next] = "{beginning}{Char(letter)}"
      }
    }
  }

  longer
}
