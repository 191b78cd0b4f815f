// A river, with the messages that have to be sent down it.
import ./change { Change, changed }
import ./course { carried, carries_on, stages }
import ./river { River }
import ./word { Word }

// The player is asked to whisper something at `village` that reaches the sea as `message`. `source`
// is one such word, and any other will do as well.
pub data Request { village: Int, source: Word, message: Text }

pub type Puzzle { pub readonly river: River, pub readonly requests: List<Request> }
  // Every message is what the river makes of a word that can be typed.
  claim every request in @requests {
    @river.has(request.village)
      and request.message.bytes == @river.echo(request.village, request.source)
  }
  // There's something to deliver, so labeling alone never wins.
  claim not @requests.is_empty()
  // A message can be heard, and isn't its own source, which would leave the hints nothing to say.
  claim every request in @requests { request.message != "" and request.message != request.source }
  // The page and the hints find a message by its village.
  claim every i, one in @requests {
    every j, other in @requests { i == j or one.village != other.village }
  }

// Asks for whatever the river makes of each word, from its village. Returns none if those messages
// wouldn't keep the promises above.
pub fn Puzzle.of(river: River, sources: [(Int, Word)]) -> Puzzle? {
  claim (result is not none) == can_be_asked(river, sources)
  claim if result is some(puzzle) {
    puzzle.river == river
      and puzzle.requests.size == sources.size
      and every i, request in puzzle.requests { (request.village, request.source) == sources[i] }
  }

  if sources.is_empty() { return none }
  var requests = List<Request>()
  for (village, source) in sources {
    if not river.has(village) or requests.any(other => other.village == village) { return none }
    message = river.hear(village, source)
    if message.is_empty() or message == source { return none }
    requests.push(Request { village, source, message })
  }

  Puzzle { river, requests }
}

spec fn can_be_asked(river: River, sources: [(Int, Word)]) -> Bool {
  sources.size > 0 and every i in 0..sources.size {
    (village, source) = sources[i]
    river.has(village)
      and river.echo(village, source).size > 0
      and river.echo(village, source) != source.bytes
      and every earlier in 0..i { sources[earlier].0 != village }
  }
}

// Whether a word that can be typed has to be garbled to make the message.
pub spec fn Puzzle.can_ask(self, request: Request) -> Bool {
  @river.has(request.village)
    and request.message.bytes == @river.echo(request.village, request.source)
    and request.message != request.source
}

// A nudge names a change that can help. A spelling is one that would get the message through, if it
// had it on reaching that change.
pub type Clue = nudge(Change) | spelling(Change, Text)

spec fn is_helpful(clue: Clue, course: [Change], message: Str) -> Bool {
  match clue {
    :nudge(change) => course.has(change)
    :spelling(change, spelling) => any at in 0..course.size {
      course[at] == change and carried(course[at..], spelling.bytes) == message.bytes
    }
  }
}

// What the change that's named at `at` has to make: the message, or else the spelling before it.
spec fn is_next_goal(letters: [u8], clues: [Clue], at: Int, message: Str) -> Bool {
  if at == 0 { return letters == message.bytes }
  clues.get(at - 1) is some(:spelling(_, goal)) and letters == goal.bytes
}

// A nudge is followed by a spelling that its change alters, and turns into what's needed next.
spec fn is_step_upstream(clues: [Clue], at: Int, message: Str) -> Bool {
  clues.get(at) is some(:nudge(change))
    and clues.get(at + 1) is some(:spelling(same, spelling))
    and same == change
    and changed(change, spelling.bytes) != spelling.bytes
    and is_next_goal(changed(change, spelling.bytes), clues, at, message)
}

// Works back from the sea, one change at a time. The last clue spells a word to whisper.
pub fn Puzzle.clues(self, request: Request) -> List<Clue> {
  proved require @can_ask(request)
  spec course = @river.course(request.village)

  // The last clue spells a word that can be typed, and that the river turns into the message.
  claim result.last() is some(:spelling(_, word))
    and Word.of(word) is not none
    and @river.echo(request.village, word) == request.message.bytes

  // A nudge names a change on the way, and a spelling would get through from there.
  claim every clue in result { is_helpful(clue, course, request.message) }

  // The clues come in pairs that lead back from the message, so none is idle or out of turn.
  claim every at in 0..result.size { at % 2 == 1 or is_step_upstream(result, at, request.message) }

  changes = @river.course(request.village)
  spellings = stages(changes, request.source)
  var clues = List<Clue>()
  for passed, change in reverse changes {
    // The changes since the latest clue did nothing, so it still spells the word as it is here.
    invariant if clues.last() is some(last) {
      last is :spelling(_, word) and word == spellings[passed]
    } else {
      request.message == spellings[passed]
    }

    proof carries_on(course, passed, request.source.bytes)
    if spellings[passed] != spellings[passed + 1] {
      clues.push(:nudge(change))
      clues.push(:spelling(change, spellings[passed]))
    }
  }

  clues
}
