// The dialog in which the player picks a label for a stretch.
import icons { Icon }
import widgets/dialog { Dialog }
import ./label { Label }
import ./play
import ./rules/change { Change }
import ./rules/river { Stretch }
import ./rules/wording { background, describe, name_stretch }
import ./spelling { Echo }

pub view Phrasebook() {
  if play.phrasebook_stretch is some(stretch) {
    <Dialog class="phrasebook" aria-label="Phrasebook" on.close={play.close_phrasebook()}>
      <header>
        <h2>"What happens from {name_stretch(play.river, stretch)}?"</h2>
        <button class="icon ghost" aria-label="Close" on.click={play.close_phrasebook()}>
          <Icon name={icons.x}/>
        </button>
      </header>
      <Reminder village={stretch.village}/>
      <div class="choices">
        for change in play.river.phrasebook { <Choice stretch={stretch} change={change}/> }
      </div>
      <footer>
        <small>
          "The vowels are a, e, i, o and u. The river goes by letters, and not by sound."
        </small>
        if play.label_of(stretch) is not none {
          <button on.click={play.pencil(stretch, none)}>"Rub out the label"</button>
        }
      </footer>
    </Dialog>
  }
}

// The dialog covers the notebook, so it repeats what's there.
view Reminder(village: Int) {
  <div class="reminder">
    if play.notes_here.is_empty() {
      <p class="muted">
        "You haven't whispered at {play.name_of(village)} yet, so this would be a guess."
      </p>
    } else {
      <p class="muted">"At the mouth, you heard"</p>
    }
    for i, note in play.notes_here key i { <Echo said={note.said} heard={note.heard}/> }
  </div>
}

view Choice(stretch: Stretch, change: Change) {
  live is_crossed = play.is_crossed(stretch, change)
  (example, history) = background(change)

  <div class="option" class.crossed={@is_crossed}>
    <button
      class="plain choice"
      aria-label={describe(change)}
      aria-description={if @is_crossed { "crossed off" }}
      aria-pressed={play.label_of(stretch) == change}
      on.click={play.pencil(stretch, change)}
    >
      <span class="name"><Label change={change}/></span>
      <Echo said={example} heard={change.apply(example)}/>
      <small>{history}</small>
    </button>
    <button
      class="icon ghost cross"
      aria-label="Cross off {describe(change)}"
      aria-pressed={@is_crossed}
      data-tip={if @is_crossed { "Restore" } else { "Cross off" }}
      on.click={play.toggle_cross(stretch, change)}
    >
      <Icon name={if @is_crossed { icons.undo_2 } else { icons.strikethrough }}/>
    </button>
  </div>
}
