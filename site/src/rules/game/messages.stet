// The messages that are wanted at the sea: first the ship's, and then one of the player's own.
part of game

pub fn Game.is_delivered(self, request: Request) -> Bool {
  // Any word that arrives as the message will do, if it's sent from the village that was asked.
  claim result == any note in @notes {
    note.purpose == :message
      and note.village == request.village
      and @puzzle.river.echo(request.village, note.said) == request.message.bytes
  }

  claim if result { @is_charted() }

  @notes.any(note => note.delivers(request))
}

pub fn Note.delivers(self, request: Request) -> Bool {
  @purpose == :message and @village == request.village and @heard == request.message
}

// The first village that has labels to confirm, or else a message to send.
pub fn Game.next_village(self) -> Int? {
  // Until the game is won, there's always a village where the player can get on with it.
  claim (result is none) == @is_won()
  claim if result is some(village) {
    if @is_charted() {
      any request in @puzzle.requests { request.village == village and not @is_delivered(request) }
    } else {
      not @surveys[village].is_confirmed and is_confirmed_below(@puzzle.river, @surveys, village)
    }
  }

  if not @is_charted() {
    return @surveys.find_where(survey => not survey.is_confirmed)
  }

  @puzzle.requests.first_where(request => not @is_delivered(request))?.village
}

pub fn Game.is_won(self) -> Bool {
  // To win, a player has to have whispered something that the river really turns into each message.
  claim if result {
    every request in @puzzle.requests {
      any note in @notes {
        @puzzle.river.echo(request.village, note.said) == request.message.bytes
      }
    }
  }

  claim result == every request in @puzzle.requests { @is_delivered(request) }

  @is_charted() and @puzzle.requests.all(request => @is_delivered(request))
}

// Makes a message of the player's own from whatever the river does to `source`. That comes from a
// saved game, so one that makes no puzzle is passed over.
pub fn Game.set_own(edit self, village: Int, source: Word) {
  require @puzzle.river.has(village)

  // It replaces any earlier message, and is wanted afresh, with no hint shown.
  spec asked = request_from(old @puzzle.river, village, source)
  claim if old @is_won() and asked is some(request) {
    @own?.request == request and not @is_own_delivered() and @clues_given(:own).is_empty()
  } else {
    self == old self
  }

  claim self == Game { ..old self, own: @own, message_hints: @message_hints }
  claim @ship_hints() == old @ship_hints()

  if not @is_won() { return }
  request = request_from(@puzzle.river, village, source) else return
  @own = OwnMessage { request, earlier_notes: @notes.size }
  @message_hints = @ship_hints()
}

pub fn Game.is_own_delivered(self) -> Bool {
  own = @own else return false
  @notes[own.earlier_notes..].any(note => note.delivers(own.request))
}

// Whether the latest whisper is one that delivers it.
pub fn Game.is_own_just_delivered(self) -> Bool {
  claim if result { @is_own_delivered() }

  own = @own else return false
  @notes[own.earlier_notes..].last() is some(note) and note.delivers(own.request)
}

// The village of the player's own message, until it's delivered.
pub fn Game.own_wanted_at(self) -> Int? {
  if @is_own_delivered() { none } else { @own?.request.village }
}

// Returns none if there's no such message.
fn Game.request_of(self, id: MessageId) -> Request? {
  claim match id {
    :ship(village) => every request: Request {
      (result == request) == (@puzzle.requests.has(request) and request.village == village)
    }
    :own => result == @own?.request
  }

  match id {
    :ship(village) => @puzzle.requests.first_where(request => request.village == village)
    :own => @own?.request
  }
}

// Whether a message has been asked for, and has yet to arrive.
fn Game.is_wanted(self, id: MessageId) -> Bool {
  claim result == match id {
    :ship(village) => @is_charted() and any request in @puzzle.requests {
      request.village == village and not @is_delivered(request)
    }
    :own => @own is not none and not @is_own_delivered()
  }

  request = @request_of(id) else return false
  match id {
    :ship(_) => @is_charted() and not @is_delivered(request)
    :own => not @is_own_delivered()
  }
}
