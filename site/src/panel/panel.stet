// The column beside the map.
import ../play
import ./notebook { Notebook }
import ./survey { Survey }
import ./suspects { Suspects }
import ./whisper_form { WhisperForm }

pub view Panel() {
  <div class="panel">
    <hgroup>
      <h2>{play.plan.title}</h2>
      <p>{play.plan.lesson}</p>
    </hgroup>
    <WhisperForm/>
    <Survey/>
    <Notebook/>
    <Suspects/>
  </div>
}
