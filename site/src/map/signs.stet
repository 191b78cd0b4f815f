// The things on the map that can be read and pressed.
import ../play
import ./chart { height, width }
import ./point { Point }

// Centers its children on a point of the map.
pub view Pin(at: Point, children: view(), ...div) {
  <div class="pin" style.left="{at.x / width * 100.0}%" style.top="{at.y / height * 100.0}%" ...>
    children()
  </div>
}

pub view VillageSign(village: Int, at: Point) {
  <Pin at={at}>
    <button
      class="plain sign"
      aria-pressed={play.village == village}
      on.click={
        play.go_to(village)
        if Window.matches_media("(pointer: fine)") { Window.focus("word") }
      }
    >
      {play.name_of(village)}
    </button>
  </Pin>
}
