// The form in which the player chooses a village and whispers a word there.
import icons { Icon }
import ../play
import ../rules/nonsense { make_up_word }
import ../rules/word { Problem, max_letters }

pub table complaint_about(problem: Problem) -> Text {
  :blank       => "Type a word first. Any nonsense will do."
  :not_letters => "The river carries one word at a time, in the letters a to z."
  :too_long    => "That's too much of a mouthful. Keep it to {max_letters} letters."
}

// What's in the box, and why it couldn't be whispered.
pub data Draft { typed: Text = "", problem: Problem? = none }

pub view WhisperForm(edit draft: Draft) {
  fn submit() {
    said = word.read(@draft.typed) catch e {
      @draft.problem = e
      return
    }

    play.whisper(said)
    @draft.typed = ""
  }

  fn invent() {
    @draft = Draft { typed: make_up_word(Random.below(1_000_000)) }
    Window.focus("word")
  }

  <form on.submit={submit()}>
    <div class="place">
      <label for="word">"Whisper at"</label>
      <select aria-label="Village" value={play.village} on.change={play.go_to(value)}>
        for number, village in play.river.villages key number {
          <option value="{number}">{village.name}</option>
        }
      </select>
    </div>
    <div class="entry">
      <input
        id="word"
        aria-label="Word"
        aria-describedby="word-complaint"
        aria-invalid={if @draft.problem is not none { "true" }}
        placeholder="a made-up word"
        autocomplete="off"
        autocapitalize="none"
        spellcheck="false"
        value={edit @draft.typed}
        on.input={@draft.problem = none}
      />
      <button
        type="button"
        class="icon"
        aria-label="Make up a word"
        data-tip="Make up a word"
        on.click={invent()}
      >
        <Icon name={icons.dices}/>
      </button>
      <button class="primary">"Whisper"</button>
    </div>
    <p id="word-complaint" class="danger" role="alert">
      if @draft.problem is some(problem) { {complaint_about(problem)} }
    </p>
  </form>
}
