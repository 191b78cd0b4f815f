// A whisper on its way down the river, and the mouth that repeats it.
import ../play { Voyage }
import ../rules/course { stages }
import ../spelling { Spelling }
import ./signs { Pin }

// A word sinks out of sight after this share of its first stretch, unless its way is all confirmed.
const sinks_at = 0.3

pub view Drifter(voyage: Voyage) {
  live streams =
    play.river.route(voyage.village).flat_map(passed => play.layout.towns[passed].streams)
  live stretch = play.drifted.to_int_clamped(0, @streams.size - 1)
  live spellings = stages(play.river.course(voyage.village), voyage.said)
  live is_known = play.game.surveys[voyage.village].is_confirmed

  // A stretch makes its change halfway along, where its label is.
  live changes_met = (play.drifted + 0.5).to_int_clamped(0, @streams.size)

  <Pin at={@streams[@stretch].point_at(play.drifted - F64(@stretch))} aria-hidden="true">
    <div class="drifter">
      if @is_known {
        <Spelling word={@spellings[@changes_met]} other={@spellings[max(@changes_met - 1, 0)]}/>
      } else if play.drifted < sinks_at {
        <Spelling word={voyage.said}/>
      } else {
        <span class="murmur"><i></i><i></i><i></i></span>
      }
    </div>
  </Pin>
}

pub view Mouth() {
  live latest = play.game.notes.last_where(note => note.purpose != :evidence)

  <div role="status">
    if play.voyage is none and @latest is some(note) {
      <p class="mouth speaking" style.--letters={note.heard.size}>
        <small>"From {play.name_of(note.village)}: "</small>
        <Spelling word={note.heard} other={note.said}/>
        if play.game.is_own_just_delivered() {
          <small class="intact">" It arrived intact."</small>
        }
      </p>
    } else {
      <p class="mouth"><small>"The mouth is listening"</small></p>
    }
  </div>
}
