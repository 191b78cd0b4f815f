// A river, with the messages that have to be sent down it.
import ./change { Change }
import ./course { stages }
import ./river { River }
import ./word { Word }

// The player is asked to whisper something at `village` that reaches the sea as `message`. `source`
// is one such word, and any other will do as well.
pub data Request { village: Int, source: Word, message: Text }

pub type Puzzle { pub readonly river: River, pub readonly requests: List<Request> }
  // Every message is what the river makes of a word that can be typed.
  claim every request in @requests {
    @river.has(request.village)
      and request.message.bytes == @river.echo(request.village, request.source)
  }

pub fn Puzzle.new(river: River) -> Puzzle { Puzzle { river, requests: [] } }

// Asks for whatever the river makes of `source`.
pub fn Puzzle.request(edit self, village: Int, source: Word) {
  require @river.has(village)

  @requests.push(Request { village, source, message: @river.hear(village, source) })
}

// A nudge names a change that can help. A spelling is one that would get the message through, if it
// had it on reaching that change.
pub type Clue = nudge(Change) | spelling(Change, Text)

// Works back from the sea, one change at a time. The last clue spells a word to whisper.
pub fn Puzzle.clues(self, request: Request) -> List<Clue> {
  changes = @river.course(request.village)
  spellings = stages(changes, request.source)
  var clues = List<Clue>()
  for passed, change in reverse changes {
    if spellings[passed] != spellings[passed + 1] {
      clues.push(:nudge(change))
      clues.push(:spelling(change, spellings[passed]))
    }
  }

  clues
}
