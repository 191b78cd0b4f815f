// The box in which the player asks for a message of their own, and the request that comes of it.
import ../play
import ../rules/own_message { Refusal }
import ../rules/puzzle { Request }
import ../rules/word { max_letters }
import ./errand { Wanted }
import ./whisper_form { complaint_about }

fn explain(refusal: Refusal, message: Str) -> Text {
  village = play.name_of(play.village)
  match refusal {
    :gets_through => "“{message}” gets through from {village} just as it is, so it makes no puzzle."
    :out_of_reach =>
      "No word of up to {max_letters} letters reaches the sea from {village} as “{message}”."
  }
}

pub view OwnErrand() {
  var typed = ""
  var complaint = ""

  fn submit() {
    message = word.read(@typed) catch problem {
      @complaint = complaint_about(problem)
      return
    }

    play.set_own_message(message) catch refusal {
      @complaint = explain(refusal, message)
      return
    }

    @typed = ""
    @complaint = ""
    play.walk_to(play.village)
  }

  <section class="own">
    <h3><label for="own-word">"Your own message"</label></h3>
    <div class="own-request" role="status">
      if play.game.own is some(own) { <OwnRequest request={own.request}/> }
    </div>
    <form on.submit={submit()}>
      <input
        id="own-word"
        aria-describedby="own-complaint"
        aria-invalid={if @complaint != "" { "true" }}
        placeholder="a name, perhaps"
        autocomplete="off"
        autocapitalize="none"
        spellcheck="false"
        value={edit @typed}
        on.input={@complaint = ""}
      />
      <button>"Ask for it"</button>
    </form>
    <p id="own-complaint" class="danger" role="alert">
      if @complaint != "" { {@complaint} }
    </p>
  </section>
}

view OwnRequest(request: Request) {
  live village = play.name_of(request.village)

  <div class="line">
    <p class="asked"><b>{request.message}</b>" from {@village}"</p>
    if play.game.is_own_delivered() {
      <strong class="success">"It arrived intact."</strong>
    } else if play.village != request.village {
      <button class="small" on.click={play.walk_to(request.village)}>"Go to {@village}"</button>
    }
  </div>
  if play.game.own_wanted_at() == play.village {
    <Wanted id={:own} message={request.message}/>
  }
}
