// Decides whether any word that can be typed reaches the sea as a given message. There are too many
// words to try, so it spells them a letter at a time, and follows only one of the beginnings that
// leave the same thing to be done.
//
// It's for a message of the player's own, when the quick search in source.stet has found nothing.
// It can't replace that one, since the two give different answers, and wild rivers are made from
// `find_source`'s. Changing those would move the rivers.
import ./change { Change, changed, changed_rest, edge, splits_at }
import ./course { carried, carries_on }
import ./word { Word, max_letters }

// What the rest of a word has to do.
type Goal =
  | hopeless
  // It has to be just these letters.
  | spell(List<u8>)
  // It has to pass through a change, and then meet one of two goals. The letter before it is struck
  // or spared by what comes next, so there's a goal for each. `is_primed` says whether the change's
  // place can follow that letter.
  | pass(change: Change, is_primed: Bool, if_struck: Goal, if_spared: Goal)

// Whether a word that goes on with just these letters meets the goal.
spec fn Goal.accepts(self, rest: [u8]) -> Bool {
  match self {
    :hopeless => false
    :spell(wanted) => rest == wanted
    :pass(change, is_primed, if_struck, if_spared) => {
      leaving = changed_rest(change, is_primed, rest)
      is_struck = change.place.can_precede(rest.first() else edge)
      if is_struck { if_struck.accepts(leaving) } else { if_spared.accepts(leaving) }
    }
  }
}

// Any letters, however many. A change can lengthen them, so a proof can't stop at what fits in
// memory.
spec data Rest { letters: List<u8> }

// Whether `later` is what's left of `earlier`, once these letters have been said.
spec fn is_left(later: Goal, earlier: Goal, said: [u8]) -> Bool {
  every rest: Rest {
    later.accepts(rest.letters) == earlier.accepts(said + rest.letters)
  }
}

fn Goal.new(course: [Change], message: Str) -> Goal {
  claim every rest: Rest {
    result.accepts(rest.letters) == (carried(course, rest.letters) == message.bytes)
  }

  change = course.first() else return :spell(copy message.bytes)
  below = Goal(course[1..], message)
  spec was_below = below
  goal = Goal.pass(change, change.place.can_follow(edge), below, below)
  prove every rest: Rest {
    goal.accepts(rest.letters) == (carried(course, rest.letters) == message.bytes)
  } by {
    carries_on(course, 1, rest.letters)
    splits_at(change, rest.letters, 0)
    spec leaving = Rest { letters: changed(change, rest.letters) }
    prove was_below.accepts(leaving.letters)
      == (carried(course[1..], leaving.letters) == message.bytes)
  }

  goal
}

// Whether the word can end here.
fn Goal.is_met(self) -> Bool {
  claim result == @accepts([])

  match self {
    :hopeless => false
    :spell(wanted) => wanted.is_empty()
    :pass(change, _, if_struck, _) if change.place.can_precede(edge) => if_struck.is_met()
    :pass(_, _, _, if_spared) => if_spared.is_met()
  }
}

// What's left to do after one more letter.
fn Goal.after(self, letter: u8) -> Goal {
  claim is_left(result, self, [letter])

  match self {
    :spell(wanted) if wanted.first() == letter => :spell(wanted[1..])
    :spell(_) | :hopeless => :hopeless
    :pass(change, is_primed, if_struck, if_spared) => {
      below = if change.place.can_precede(letter) { if_struck } else { if_spared }
      spared = below.after(letter)
      struck = if is_primed and change.sounds.has(letter) {
        below.after_all(change.outcome(letter))
      } else {
        copy spared
      }

      next = Goal.pass(change, change.place.can_follow(letter), struck, spared)
      prove every rest: Rest {
        next.accepts(rest.letters) == @accepts([letter] + rest.letters)
      }

      if struck is :hopeless and spared is :hopeless { :hopeless } else { next }
    }
  }
}

fn Goal.after_all(self, letters: [u8]) -> Goal {
  claim is_left(result, self, letters)

  first = letters.first() else return self
  @after(first).after_all(letters[1..])
}

// The beginning has `size` letters, and leaves `goal` of what `whole` asks for.
spec fn leaves(whole: Goal, beginning: Str, size: Int, goal: Goal) -> Bool {
  beginning.size == size
    and (every letter in beginning.bytes { letter is 'a'..='z' })
    and is_left(goal, whole, beginning.bytes)
}

spec fn can_end_with(beginnings: Map<Goal, Text>, rest: [u8]) -> Bool {
  any goal, _ in beginnings { goal.accepts(rest) }
}

// Finds one of the shortest words that the course turns into the message, if there's any.
pub fn shortest_source(course: [Change], message: Str) -> Word? {
  claim if result is some(word) {
    carried(course, word.bytes) == message.bytes
  } else {
    every word: Word { carried(course, word.bytes) != message.bytes }
  }

  whole = Goal(course, message)
  prove every word: Word {
    whole.accepts(word.bytes) == (carried(course, word.bytes) == message.bytes)
  }

  var beginnings = Map<Goal, Text>()
  beginnings[whole] = ""
  for size in 0..max_letters {
    // Each beginning is filed under what it leaves to be done.
    invariant every goal, beginning in beginnings { leaves(whole, beginning, size, goal) }

    // No word that would do has been passed over.
    invariant every word: Word {
      if whole.accepts(word.bytes) {
        word.size > size and can_end_with(beginnings, word.bytes[size..])
      }
    }

    longer = lengthen(beginnings, proof_only(whole), proof_only(size))
    prove every word: Word {
      if whole.accepts(word.bytes) { can_end_with(longer, word.bytes[size + 1..]) }
    } by {
      if whole.accepts(word.bytes) {
        prove word.bytes[size..] == [word.bytes[size]] + word.bytes[size + 1..]
      }
    }

    for goal, word in longer {
      invariant every tried, _ in longer { _rest.has(tried) or not tried.accepts([]) }

      if goal.is_met() { return word }
    }

    beginnings = longer
  }

  none
}

// Adds a letter to each beginning in every way, and keeps the first that leaves each goal.
fn lengthen(
  beginnings: Map<Goal, Text>,
  whole: ProofOnly<Goal>,
  size: ProofOnly<Int>,
) -> Map<Goal, Text> {
  proved require every goal, beginning in beginnings { leaves(whole, beginning, size, goal) }
  claim every goal, beginning in result { leaves(whole, beginning, size + 1, goal) }
  claim every letter: u8 {
    every rest: [u8] {
      if letter is 'a'..='z' and can_end_with(beginnings, [letter] + rest) {
        can_end_with(result, rest)
      }
    }
  }

  var longer = Map<Goal, Text>()
  for goal, beginning in beginnings {
    invariant every done, _ in beginnings { _rest.has(done) or is_followed(done, 'z' + 1, longer) }

    spec earlier = longer
    for letter in u8('a')..='z' {
      invariant every next, _ in earlier { longer.has(next) }
      invariant is_followed(goal, letter, longer)

      next = goal.after(letter)
      prove every rest: [u8] { next.accepts(rest) == goal.accepts([letter] + rest) }

      if next is not :hopeless and not longer.has(next) {
        longer[next] = "{beginning}{Char(letter)}"
      }
    }
  }

  longer
}

// Nothing that `goal` accepts has been lost, if it begins with a letter before `until`.
spec fn is_followed(goal: Goal, until: Int, longer: Map<Goal, Text>) -> Bool {
  every letter: u8 {
    every rest: [u8] {
      if 'a' <= letter < until and goal.accepts([letter] + rest) { can_end_with(longer, rest) }
    }
  }
}
