// The labels on the water below the chosen village, and what checking them has shown.
import icons { Icon }
import ../label { Label }
import ../play
import ../rules/river { Evidence, Stretch }
import ../rules/word { Word }
import ../rules/wording { name_stretch }
import ../spelling { Spelling }
import ./label_hints { LabelHints }

pub view Survey(on.offer: Word) {
  live standing = play.game.standing(play.village)
  live stretch_count = play.river.villages[play.village].reach.size

  <section class="survey" class.confirmed={@standing == :confirmed} aria-label="Labels">
    for part in 0..@stretch_count {
      <Slot
        stretch={Stretch { village: play.village, part }}
        is_confirmed={@standing == :confirmed}
      />
    }
    <div id="verdict" class="verdict" role="status" tabindex="-1">
      match @standing {
        :blank => <p class="muted">
          "Whisper until you have a hunch, then choose a label and check it."
        </p>
        :waiting_for(next) => <Waiting next={next}/>
        :ready(_) => <button class="primary" on.click={check()}>
          if @stretch_count == 1 { "Check this label" } else { "Check both labels" }
        </button>
        :rejected(evidence) => <Rejection evidence={evidence} is_pair={@stretch_count == 2}/>
        :confirmed => <Confirmation/>
      }
    </div>
    if play.game.can_be_hinted(play.village) { <LabelHints on.offer={on.offer(value)}/> }
  </section>
}

// The button goes once it's pressed, so the focus moves to what takes its place.
fn check() {
  play.check()
  if not play.game.is_charted() { Window.focus("verdict") }
}

view Slot(stretch: Stretch, is_confirmed: Bool) {
  <div>
    <h3>{name_stretch(play.river, stretch)}</h3>
    <button class="plain slot" disabled={is_confirmed} on.click={play.open_phrasebook(stretch)}>
      if play.label_of(stretch) is some(change) {
        <span><Label change={change}/></span>
      } else {
        <span>"Choose a label"</span>
      }
      <Icon name={if is_confirmed { icons.check } else { icons.pencil }}/>
    </button>
  </div>
}

view Waiting(next: Int) {
  <p class="muted">
    "Labels are checked from the sea upward, so confirm the water below "
    <button class="link" on.click={play.go_to(next)}>{play.name_of(next)}</button>
    " first."
  </p>
}

view Rejection(evidence: Evidence, is_pair: Bool) {
  <div class="rejection">
    <p>
      <strong>
        if is_pair { "Not that pair, in that order. " } else { "Not that one. " }
      </strong>
      "This word shows why."
    </p>
    <dl>
      <div>
        <dt>"Whispered here"</dt><dd><Spelling word={evidence.said}/></dd>
      </div>
      <div>
        <dt>"Your map says"</dt>
        <dd><Spelling word={evidence.predicted} other={evidence.heard}/></dd>
      </div>
      <div>
        <dt>"The mouth says"</dt>
        <dd><Spelling word={evidence.heard} other={evidence.predicted}/></dd>
      </div>
    </dl>
  </div>
}

view Confirmation() {
  <p><strong class="success">"Confirmed."</strong></p>
  if play.game.next_village() is some(next) {
    <button on.click={play.walk_to(next)}>
      "On to {play.name_of(next)}"<Icon name={icons.arrow_right}/>
    </button>
  }
}
