// The messages that have to reach the sea, once the whole river is labeled.
import icons { Icon }
import ../play
import ../rules/game { MessageId }
import ../rules/puzzle { Request }
import ../rules/wording { describe }
import ../spelling { Spelling }

pub view Errand() {
  live requests = play.game.puzzle.requests

  <section class="errand" aria-labelledby="errand">
    <h3 id="errand">"Get these to the sea intact"</h3>
    <div class="requests">
      for request in @requests key request.village { <RequestButton request={request}/> }
    </div>
    <div class="message-here" role="status">
      match @requests.first_where(request => request.village == play.village) {
        none => <p class="muted">"No message is wanted from {play.name_of(play.village)}."</p>
        some(request) if play.game.is_delivered(request) => <Delivered/>
        some(request) => <Wanted id={:ship(request.village)} message={request.message}/>
      }
    </div>
  </section>
}

view RequestButton(request: Request) {
  live is_delivered = play.game.is_delivered(request)

  <button
    class="plain request"
    class.delivered={@is_delivered}
    aria-pressed={play.village == request.village}
    on.click={play.walk_to(request.village)}
  >
    <b>{request.message}</b>
    <small>
      if @is_delivered { " delivered" } else { " from {play.name_of(request.village)}" }
    </small>
  </button>
}

view Delivered() {
  <div class="line">
    <p><strong class="success">"It arrived intact."</strong></p>
    if play.game.next_village() is some(next) {
      <button on.click={play.walk_to(next)}>
        "On to {play.name_of(next)}"<Icon name={icons.arrow_right}/>
      </button>
    }
  </div>
}

pub view Wanted(id: MessageId, message: Str) {
  live has_another = play.game.has_another_clue(id)

  <div class="line">
    <p>"What could you whisper here, so that the mouth says "<b>{message}</b>"?"</p>
    // With `disabled`, the last hint would take the focus away.
    <button
      class="small"
      aria-disabled={not @has_another}
      on.click={if @has_another { play.ask_for_message_hint(id) }}
    >
      <Icon name={icons.lightbulb}/>"Hint"
    </button>
  </div>
  for i, clue in play.game.clues_given(id) key i {
    <p class="clue">
      match clue {
        :nudge(change) => "Put “{describe(change)}” to work for you."
        :spelling(_, spelling) => {
          "Your word could reach that stretch as "<Spelling word={spelling}/>"."
        }
      }
    </p>
  }
}
