// The words that have gone to the sea from the village where the player is standing.
import ../play
import ../rules/game { Note }
import ../spelling { Echo }

pub view Notebook() {
  <section aria-labelledby="notebook">
    <h3 id="notebook">"Heard from {play.name_of(play.village)}"</h3>
    if play.notes_here.is_empty() {
      <p class="muted">"Nothing yet. What you whisper here will be written down."</p>
    }
    <ol class="notes">
      for i, note in reverse play.notes_here key i { <Entry note={note}/> }
    </ol>
  </section>
}

view Entry(note: Note) {
  <li><span class="words"><Echo said={note.said} heard={note.heard}/></span></li>
}
