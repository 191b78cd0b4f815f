// The hints about a message, which show its clues one at a time. They work the same way for the
// ship's messages and for the player's own.
part of game

pub fn Game.clues_given(self, id: MessageId) -> List<Clue> {
  claim never panics except ["deep recursion"]

  // A message shows one clue for each hint that was taken about it.
  spec taken = @message_hints.count(hinted => hinted == id)
  claim if @request_of(id) is some(request) {
    result == @puzzle.clues(request)[..min(taken, @puzzle.clues(request).size)]
  } else {
    result.is_empty()
  }

  request = @request_of(id) else return []
  var clues = @puzzle.clues(request)
  clues.truncate(@message_hints.count(hinted => hinted == id))
  clues
}

pub fn Game.has_another_clue(self, id: MessageId) -> Bool {
  claim never panics except ["deep recursion"]

  // The hints don't run out on a message that's wanted until they've spelled a word that delivers
  // it.
  claim if @request_of(id) is some(request) and @is_wanted(id) and not result {
    @clues_given(id).last() is some(:spelling(_, word))
      and Word.of(word) is not none
      and @puzzle.river.echo(request.village, word) == request.message.bytes
  }

  claim if result { @is_wanted(id) }

  request = @request_of(id) else return false
  @is_wanted(id) and @message_hints.count(hinted => hinted == id) < @puzzle.clues(request).size
}

pub fn Game.take_message_hint(edit self, id: MessageId) {
  // A hint shows the next clue for that message, and nothing about any other.
  claim every other: MessageId {
    is_owed = other == id and (old self).has_another_clue(id)
    @clues_given(other).size == (old self).clues_given(other).size + if is_owed { 1 } else { 0 }
  }

  // It's noted only if it shows something new.
  claim @message_hints == old @message_hints
    or @message_hints == old @message_hints + [id]
      and @clues_given(id).size > (old self).clues_given(id).size

  claim self == Game { ..old self, message_hints: @message_hints }

  if @has_another_clue(id) { @message_hints.push(id) }
}

// The hints about the ship's messages, which count toward the stars and are never taken away.
pub fn Game.ship_hints(self) -> List<MessageId> {
  claim result == @message_hints.filter(hinted => hinted is :ship(_))

  @message_hints.filter(hinted => hinted != :own)
}
