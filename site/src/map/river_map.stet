// The map, which is an SVG picture with HTML signs laid over it.
import ../play
import ./chart { height, mouth, width }
import ./scenery { Land }
import ./ship { Ship }
import ./signs { StretchTag, VillageSign }
import ../rules/river { Stretch }
import ./voyage { Drifter, Mouth }
import ./water { Water }

pub view RiverMap() {
  // The style sheets get the chart's measures from here.
  <section
    class="landscape"
    aria-label="Map"
    style.--chart-width={width}
    style.--chart-height={height}
    style.--mouth-y={mouth.y}
  >
    <div class="sheet">
      // The land has a picture of its own, so that it isn't painted again whenever the water moves.
      <svg viewBox="0 0 {width} {height}" aria-hidden="true"><Land chart={play.layout}/></svg>
      <svg viewBox="0 0 {width} {height}" aria-hidden="true">
        <Water chart={play.layout} route={play.river.route(play.village)}/>
      </svg>
      for village, town in play.layout.towns key village {
        <VillageSign village={village} at={town.square}/>
        for part, stream in town.streams key part {
          <StretchTag stretch={Stretch { village, part }} stream={stream}/>
        }
      }
      <div class="offing">
        <Mouth/>
        <Ship/>
      </div>
      if play.voyage is some(voyage) { <Drifter voyage={voyage}/> }
    </div>
  </section>
}
