// The hints about a message, which show its clues one at a time.
part of game

pub fn Game.clues_given(self, request: Request) -> List<Clue> {
  require @puzzle.requests.has(request)

  claim never panics except ["deep recursion"]

  // A message shows one clue for each hint that was taken at its own village.
  spec taken = @message_hints.count(village => village == request.village)
  claim result == @puzzle.clues(request)[..min(taken, @puzzle.clues(request).size)]

  var clues = @puzzle.clues(request)
  clues.truncate(@message_hints.count(village => village == request.village))
  clues
}

pub fn Game.has_another_clue(self, request: Request) -> Bool {
  require @puzzle.requests.has(request)

  claim never panics except ["deep recursion"]

  // The hints don't run out on a message that's wanted until they've spelled a word that delivers
  // it.
  claim if @is_charted() and not @is_delivered(request) and not result {
    @clues_given(request).last() is some(:spelling(_, word))
      and Word.of(word) is not none
      and @puzzle.river.echo(request.village, word) == request.message.bytes
  }

  claim if result { @is_charted() and not @is_delivered(request) }

  @is_charted()
    and not @is_delivered(request)
    and @clues_given(request).size < @puzzle.clues(request).size
}

pub fn Game.take_message_hint(edit self, village: Int) {
  // A hint shows the next clue for that village's message, and nothing about any other.
  claim every request in @puzzle.requests {
    is_owed = request.village == village and (old self).has_another_clue(request)
    @clues_given(request).size == (old self).clues_given(request).size + if is_owed { 1 } else { 0 }
  }

  // It's counted against the player only if it shows something new.
  claim @message_hints == old @message_hints
    or @message_hints == old @message_hints + [village] and any request in @puzzle.requests {
      @clues_given(request).size > (old self).clues_given(request).size
    }

  claim self == Game { ..old self, message_hints: @message_hints }

  if @puzzle.requests.any(request => request.village == village and @has_another_clue(request)) {
    @message_hints.push(village)
  }
}

pub fn Game.own_clues_given(self) -> List<Clue> {
  claim never panics except ["deep recursion"]
  claim if @own is some(own) {
    result == @puzzle.clues(own.request)[..min(own.hints, @puzzle.clues(own.request).size)]
  }

  own = @own else return []
  var clues = @puzzle.clues(own.request)
  clues.truncate(own.hints)
  clues
}

pub fn Game.has_another_own_clue(self) -> Bool {
  claim never panics except ["deep recursion"]

  // The hints don't run out on it until they've spelled a word that delivers it.
  claim if @own is some(own) and not @is_own_delivered() and not result {
    @own_clues_given().last() is some(:spelling(_, word))
      and Word.of(word) is not none
      and @puzzle.river.echo(own.request.village, word) == own.request.message.bytes
  }

  claim if result { @own is not none and not @is_own_delivered() }

  own = @own else return false
  not @is_own_delivered() and own.hints < @puzzle.clues(own.request).size
}

pub fn Game.take_own_hint(edit self) {
  claim @own_clues_given().size
    == old @own_clues_given().size + if old @has_another_own_clue() { 1 } else { 0 }
  claim self == Game { ..old self, own: @own }

  if @has_another_own_clue() and edit @own is some(own) { own.hints += 1 }
}
