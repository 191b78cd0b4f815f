// The box in which the player asks for a message of their own, and the request that comes of it.
import ../play
import ../rules/own_message { Refusal }
import ../rules/puzzle { Request }
import ../rules/word { max_letters }
import ./errand { Wanted }
import ./word_box { Draft, WordBox }

fn explain(refusal: Refusal, message: Str) -> Text {
  village = play.name_of(play.village)
  match refusal {
    :gets_through => "“{message}” gets through from {village} just as it is, so it makes no puzzle."
    :out_of_reach =>
      "No word of up to {max_letters} letters reaches the sea from {village} as “{message}”."
  }
}

pub view OwnErrand() {
  var draft = Draft {}

  fn submit() {
    message = @draft.read() else return
    play.set_own_message(message) catch refusal {
      @draft.complaint = explain(refusal, message)
      return
    }

    @draft = Draft {}
    play.walk_to(play.village)
  }

  <section class="own">
    <h3><label for="own-word">"Your own message"</label></h3>
    <div class="own-request" role="status">
      if play.game.own is some(own) { <OwnRequest request={own.request}/> }
    </div>
    <form on.submit={submit()}>
      <WordBox
        draft={edit @draft}
        complaint_id="own-complaint"
        id="own-word"
        placeholder="a name, perhaps"
      >
        <button>"Ask for it"</button>
      </WordBox>
    </form>
  </section>
}

view OwnRequest(request: Request) {
  live village = play.name_of(request.village)

  <div class="line">
    <p class="asked"><b>{request.message}</b>" from {@village}"</p>
    if play.game.is_own_delivered() {
      <strong class="success">"It arrived intact."</strong>
    } else if play.village != request.village {
      <button class="small" on.click={play.walk_to(request.village)}>"Go to {@village}"</button>
    }
  </div>
  if play.game.own_wanted_at() == play.village {
    <Wanted id={:own} message={request.message}/>
  }
}
