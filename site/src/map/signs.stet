// The things on the map that can be read and pressed.
import ../label { Label }
import ../play
import ../rules/river { Stretch }
import ../rules/wording { describe, name_stretch }
import ./chart { Stream, height, width }
import ./point { Point }

// Centers its children on a point of the map, or as near as they can be without running off a side.
pub view Pin(at: Point, children: view(), ...div) {
  <div
    class="pin"
    style.--left="{at.x / width * 100.0}cqw"
    style.top="{at.y / height * 100.0}%"
    ...
  >
    children()
  </div>
}

pub view VillageSign(village: Int, at: Point) {
  <Pin at={at}>
    <button
      class="plain sign"
      aria-pressed={play.village == village}
      on.click={play.walk_to(village)}
    >
      {play.name_of(village)}
    </button>
  </Pin>
}

pub view StretchTag(stretch: Stretch, stream: Stream) {
  live label = play.label_of(stretch)
  live reading = @label.map(change => describe(change)) else "no label"
  live standing = play.game.standing(stretch.village)
  live verdict = match @standing {
    :confirmed => ", confirmed"
    :rejected(_) => ", rejected"
    else => ""
  }

  // A blank tag is small enough to stay on the water, where a label may have to stand aside.
  <Pin at={if @label is none { stream.point_at(0.5) } else { stream.tag }}>
    <button
      class="plain tag"
      class.blank={@label is none}
      class.confirmed={@standing is :confirmed}
      class.rejected={@standing is :rejected(_)}
      aria-label="{name_stretch(play.river, stretch)}: {@reading}{@verdict}"
      on.click={play.open_phrasebook(stretch)}
    >
      if @label is some(change) {
        <Label change={change}/>
      } else {
        <b>"?"</b>
      }
    </button>
  </Pin>
}
