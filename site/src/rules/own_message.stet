// A message that the player asks for, once a river is won.
import ./goal { shortest_source }
import ./puzzle { Request }
import ./river { River }
import ./source { find_source }
import ./word { Word }

// It was set when the game had `earlier_notes` notes.
pub data OwnMessage { request: Request, earlier_notes: Int }

pub type Refusal = gets_through | out_of_reach

// Finds a word that arrives as the message, or says why the message makes no puzzle.
pub fn find_own_source(river: River, village: Int, message: Word) -> Word {
  require river.has(village)

  claim if succeeds { river.echo(village, result) == message.bytes }

  // A word is refused only if it needs no garbling, or if nothing that can be typed would deliver
  // it.
  spec gets_through = river.echo(village, message) == message.bytes
  spec is_in_reach = any word: Word { river.echo(village, word) == message.bytes }
  claim succeeds == (is_in_reach and not gets_through)
  claim (fails Refusal.gets_through) == gets_through

  if river.hear(village, message) == message { fail Refusal.gets_through }

  // The quick search goes first, since it spares the letters that it can, and so needs fewer
  // hints.
  course = river.course(village)
  if find_source(course, message) is some(source) { return source }
  shortest_source(course, message) else fail Refusal.out_of_reach
}

// The message can be typed, and so can a word that arrives as it, but those are never the same.
pub spec fn is_puzzling(river: River, request: Request) -> Bool {
  river.has(request.village)
    and Word.of(request.message) is not none
    and river.echo(request.village, request.source) == request.message.bytes
    and river.echo(request.village, request.message) != request.message.bytes
}

// Asks for whatever the river makes of a word, unless that would be no puzzle.
pub fn request_from(river: River, village: Int, source: Word) -> Request? {
  require river.has(village)

  claim (result is not none)
    == any message: Word { is_puzzling(river, Request { village, source, message }) }
  claim if result is some(request) {
    is_puzzling(river, request) and request.village == village and request.source == source
  }

  message = try Word.of(river.hear(village, source))
  if river.hear(village, message) == message { return none }
  Request { village, source, message }
}
