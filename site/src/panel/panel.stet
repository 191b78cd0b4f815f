// The column beside the map.
import ../play
import ./errand { Errand }
import ./journey { Journey }
import ./notebook { Notebook }
import ./survey { Survey }
import ./suspects { Suspects }
import ./whisper_form { WhisperForm }

const errand_lesson = "Every stretch is labeled, and a ship is waiting for news. The river will garble whatever you send, so garble it first, in just the right way."

pub view Panel() {
  <div class="panel">
    <hgroup>
      <h2>{play.plan.title}</h2>
      <p>
        if play.game.is_charted() { {errand_lesson} } else { {play.plan.lesson} }
      </p>
    </hgroup>
    <WhisperForm/>
    if play.game.is_charted() {
      <Errand/>
      <Journey/>
      <Notebook/>
    } else {
      <Survey/>
      <Notebook/>
      <Suspects/>
    }
  </div>
}
