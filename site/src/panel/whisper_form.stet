// The form in which the player chooses a village and whispers a word there.
import icons { Icon }
import ../play
import ../rules/nonsense { make_up_word }
import ./word_box { Draft, WordBox }

pub view WhisperForm(edit draft: Draft) {
  fn submit() {
    said = @draft.read() else return
    play.whisper(said)
    @draft = Draft {}
  }

  fn invent() {
    @draft = Draft { typed: make_up_word(Random.below(1_000_000)) }
    Window.focus("word")
  }

  <form on.submit={submit()}>
    <div class="place">
      <label for="word">"Whisper at"</label>
      <select aria-label="Village" value={play.village} on.change={play.go_to(value)}>
        for number, village in play.river.villages key number {
          <option value="{number}">{village.name}</option>
        }
      </select>
    </div>
    <WordBox
      draft={edit @draft}
      complaint_id="word-complaint"
      id="word"
      aria-label="Word"
      placeholder="a made-up word"
    >
      <button
        type="button"
        class="icon"
        aria-label="Make up a word"
        data-tip="Make up a word"
        on.click={invent()}
      >
        <Icon name={icons.dices}/>
      </button>
      <button class="primary">"Whisper"</button>
    </WordBox>
  </form>
}
