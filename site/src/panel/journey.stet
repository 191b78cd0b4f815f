// The stretches from the chosen village to the sea, and what each did to the latest word from
// there. This gives the river's secrets away, so it's only drawn once they've all been found.
import ../label { Label }
import ../play
import ../rules/course { stages }
import ../spelling { Spelling }

pub view Journey() {
  live course = play.river.course(play.village)
  live latest = play.notes_here.last_where(note => note.purpose == :message)
  live spellings = @latest.map(note => stages(@course, note.said))

  <section aria-labelledby="journey">
    <h3 id="journey">"The way down"</h3>
    <ol class="journey">
      if @latest is some(note) {
        <li>
          <span class="muted">"You whispered "</span><Spelling word={note.said}/>
        </li>
      }
      for passed, change in @course key passed {
        <li>
          <span><Label change={change}/>" "</span>
          if @spellings is some(spellings) {
            <span class.muted={spellings[passed + 1] == spellings[passed]}>
              <Spelling word={spellings[passed + 1]} other={spellings[passed]}/>
            </span>
          }
        </li>
      }
    </ol>
  </section>
}
