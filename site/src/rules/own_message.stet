// A message that the player asks for, once a river is won.
import ./goal { shortest_source }
import ./puzzle { Request }
import ./river { River }
import ./source { find_source }
import ./word { Word }

// It was set when the game had `earlier_notes` notes, and has had `hints` hints since.
pub data OwnMessage { request: Request, earlier_notes: Int, hints: Int = 0 }

pub type Refusal = gets_through | out_of_reach

// Finds a word that arrives as the message, or says why the message makes no puzzle.
pub fn choose_source(river: River, village: Int, message: Word) -> Word {
  require river.has(village)

  if river.hear(village, message) == message { fail Refusal.gets_through }

  // The partial search goes first, since it spares the letters that it can, and so needs fewer
  // hints.
  course = river.course(village)
  if find_source(course, message) is some(source) { return source }
  shortest_source(course, message) else fail Refusal.out_of_reach
}

// The message can be typed, and so can a word that arrives as it, but those are never the same.
pub spec fn is_puzzling(river: River, request: Request) -> Bool {
  river.has(request.village)
    and Word.of(request.message) is not none
    and river.echo(request.village, request.source) == request.message.bytes
    and river.echo(request.village, request.message) != request.message.bytes
}

// Asks for whatever the river makes of a word, unless that would be no puzzle.
pub fn request_from(river: River, village: Int, source: Word) -> Request? {
  require river.has(village)

  message = try Word.of(river.hear(village, source))
  if river.hear(village, message) == message { return none }
  Request { village, source, message }
}
