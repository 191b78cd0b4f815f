// The words that have gone to the sea from the village where the player is standing.
import icons { Icon }
import ../play
import ../rules/game { Note }
import ../spelling { Echo, Spelling }

pub view Notebook() {
  <section aria-labelledby="notebook">
    <h3 id="notebook">"Heard from {play.name_of(play.village)}"</h3>
    if play.notes_here.is_empty() {
      <p class="muted">"Nothing yet. What you whisper here will be written down."</p>
    }
    <ol class="notes">
      for i, note in reverse play.notes_here key i { <Entry note={note}/> }
    </ol>
  </section>
}

view Entry(note: Note) {
  <li>
    <span class="words"><Echo said={note.said} heard={note.heard}/></span>
    if not play.game.surveys[note.village].is_confirmed { <Comparison note={note}/> }
  </li>
}

// Says whether the labels that have been penciled in would explain a note.
view Comparison(note: Note) {
  predicted = play.game.predict(note.village, note.said) else return

  if predicted == note.heard {
    <small class="remark fits"><Icon name={icons.check}/>"fits your map"</small>
  } else {
    <small class="remark clashes">
      <Icon name={icons.x}/>"your map says "<Spelling word={predicted}/>
    </small>
  }
}
