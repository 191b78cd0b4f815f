// The Hint button of a village that's being labeled, and what its latest hint did.
import icons { Icon }
import ../label { Label }
import ../play
import ../rules/game { Cross }
import ../rules/label_hint { Ruling }
import ../rules/word { Word }
import ../rules/wording { describe, name_side }
import ../spelling { Spelling }

live is_waterfall = play.river.villages[play.village].reach.size == 2

pub view LabelHints(on.offer: Word) {
  fn ask() {
    play.ask_for_label_hint()
    if play.game.hint_in_view(play.village) is some(:whisper(word)) { on.offer(word) }
  }

  <div class="label-hints">
    <button class="small" on.click={ask()}><Icon name={icons.lightbulb}/>"Hint"</button>
    <div class="hint" role="status">
      match play.game.hint_in_view(play.village) {
        none => {}
        some(:restore(crosses)) => <Restored crosses={crosses}/>
        some(:cross_off(rulings, fitting)) => <CrossedOff rulings={rulings} fitting={fitting}/>
        some(:whisper(word)) => <p>
          "Try whispering "<Spelling word={word}/>", which Hint puts in the box. "
          "The {if @is_waterfall { "pairs" } else { "labels" }} that fit don't all agree on it."
        </p>
        some(:pencil(labels)) => <p>
          "Penciled in the one {if @is_waterfall { "pair" } else { "label" }} that fits, for you to check: "
          "{labels.map(label => "“{describe(label)}”").join(", and then ")}."
        </p>
      }
    </div>
  </div>
}

view Restored(crosses: [Cross]) {
  <p>"Restored {crosses.size.with_noun("label", "labels")} that the notebook doesn't rule out."</p>
  <Named crosses={crosses}/>
}

view CrossedOff(rulings: [Ruling], fitting: Int) {
  <p>
    "Crossed off {rulings.size.with_noun("label", "labels")} that the notebook rules out. "
    <strong>
      if @is_waterfall {
        "{fitting.with_noun("pair fits", "pairs fit")}."
      } else {
        "{fitting.with_noun("label fits", "labels fit")}."
      }
    </strong>
  </p>
  if @is_waterfall {
    <Named crosses={rulings.map(ruling => ruling.cross)}/>
  } else {
    <ul>
      for i, ruling in rulings key i { <Reason ruling={ruling}/> }
    </ul>
  }

  for i, ruling in rulings.filter(ruling => ruling.was_penciled) key i {
    side = if @is_waterfall { " {name_side(ruling.cross.part).lower_ascii()}" } else { "" }
    <p>"Rubbed out “{describe(ruling.cross.label)}”{side}."</p>
  }
}

view Reason(ruling: Ruling) {
  <li>
    <span><Label change={ruling.cross.label}/>": "</span>
    if ruling.evidence is some(evidence) {
      <span>
        <Spelling word={evidence.said}/>" would be "
        <Spelling word={evidence.predicted} other={evidence.heard}/>
      </span>
    }
  </li>
}

// Names the labels, with a line for each stretch that has any.
view Named(crosses: [Cross]) {
  for part in 0..2 {
    names = crosses.filter(cross => cross.part == part).map(cross => describe(cross.label))
    if names.is_empty() { continue }
    <p class="named">
      if @is_waterfall { <strong>"{name_side(part)}: "</strong> }
      "{names.join("; ")}."
    </p>
  }
}
