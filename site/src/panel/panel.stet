// The column beside the map.
import ../play
import ./errand { Errand }
import ./journey { Journey }
import ./notebook { Notebook }
import ./own_errand { OwnErrand }
import ./stars { Finale, Stars }
import ./survey { Survey }
import ./suspects { Suspects }
import ./whisper_form { WhisperForm }
import ./word_box { Draft }

const errand_lesson = "Every stretch is labeled, and a ship is waiting for news. The river will garble whatever you send, so garble it first."
const parting_words = "Stay and whisper for as long as you like. It won't cost you a star."

live lesson: Text = if play.game.is_won() {
  parting_words
} else if play.game.is_charted() {
  errand_lesson
} else {
  play.plan.lesson
}

pub view Panel() {
  var draft = Draft {}
  var offered: Text? = none

  fn offer(word: Str) {
    @draft = Draft { typed: word }
    @offered = word
  }

  // Starting over leaves no hint behind, even in the box.
  task drop_offer {
    run while not play.has_begun

    if @offered == @draft.typed { @draft = Draft {} }
    @offered = none
  }

  <div class="panel">
    <div class="title">
      <h2>{play.plan.title}</h2>
      <p>{@lesson}</p>
      <Stars/>
    </div>
    <WhisperForm draft={edit @draft}/>
    if play.game.is_charted() {
      if play.game.is_won() {
        <Finale/>
        <OwnErrand/>
      } else {
        <Errand/>
      }
      <Journey/>
      <Notebook/>
    } else {
      <Survey on.offer={offer(value)}/>
      <Notebook/>
      <Suspects/>
    }
  </div>
}
