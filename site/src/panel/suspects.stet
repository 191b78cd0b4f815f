// A list of the labels on offer, to have in view while thinking up a word, and to cross off.
import ../label { Label }
import ../play
import ../rules/change { Change }
import ../rules/river { Stretch }
import ../rules/wording { describe, name_side, name_stretch }

pub view Suspects() {
  live survey = play.game.surveys[play.village]

  <section aria-labelledby="suspects">
    <h3 id="suspects">"Each stretch does one of these"</h3>
    if @survey.is_confirmed {
      <ul class="suspects">
        for change in play.river.phrasebook {
          <li class="chip"><span><Label change={change}/></span></li>
        }
      </ul>
    } else {
      <p class="muted">"Press a label to cross it off, and again to restore it."</p>
      for part in 0..@survey.labels.size {
        if @survey.labels.size == 2 { <h4>{name_side(part)}</h4> }
        <Checklist stretch={Stretch { village: play.village, part }}/>
      }
    }
  </section>
}

view Checklist(stretch: Stretch) {
  live name = name_stretch(play.river, stretch)

  <ul id="suspects-{stretch.part}" class="suspects" aria-label="Labels for {@name}">
    for change in play.river.phrasebook {
      <li>
        <button
          class="plain chip"
          aria-label="Cross off {describe(change)}, for {@name}"
          aria-pressed={play.is_crossed(stretch, change)}
          on.click={play.toggle_cross(stretch, change)}
        >
          <span><Label change={change}/></span>
        </button>
      </li>
    }
  </ul>
}
