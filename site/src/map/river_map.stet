// The map, which is an SVG picture with HTML signs laid over it.
import ../rules/river { River }
import ./chart { Chart, height, width }
import ./point { Point }
import ./scenery { Land }
import ./water { Water }

pub view RiverMap(river: River, chart: Chart) {
  <section class="landscape" aria-label="Map">
    <div class="sheet">
      <svg viewBox="0 0 {width} {height}" aria-hidden="true">
        <Land chart={chart}/>
        <Water chart={chart}/>
      </svg>
      for number, town in chart.towns key number {
        <Pin at={town.square}><span class="sign">{river.villages[number].name}</span></Pin>
      }
    </div>
  </section>
}

// Centers its children on a point of the map.
pub view Pin(at: Point, children: view()) {
  <div class="pin" style.left="{at.x / width * 100.0}%" style.top="{at.y / height * 100.0}%">
    children()
  </div>
}
