// Draws the river itself.
import ./chart { Chart, half_width }
import ./point { path }
import ./scenery { Beach, Houses, Sea, Waterfall }

// Each layer is drawn for the whole river before the next, so that no bank crosses a confluence.
// The banks are lit along `route`, which is the way that a whisper would go.
pub view Water(chart: Chart, route: List<Int>) {
  live streams = chart.towns.flat_map(town => town.streams)

  <Beach/>
  for i, stream in @streams key i { <path class="bank" d="{path(stream.outline())} Z"/> }
  for village in route {
    for part, stream in chart.towns[village].streams key part {
      <path class="bank lit" d="{path(stream.outline())} Z"/>
    }
  }
  for i, stream in @streams key i { <path class="stream" d="{path(stream.outline())} Z"/> }
  for i, town in chart.towns key i {
    <circle
      class="stream"
      cx={town.landing.x}
      cy={town.landing.y}
      r={half_width(town.landing) + 4.0}
    />
  }
  <Sea/>
  for i, stream in @streams key i { <path class="current" d={path(stream.points)}/> }
  for i, town in chart.towns key i {
    if town.streams.get(1) is some(lower) { <Waterfall at={lower.point_at(0.0)}/> }
    <Houses at={town.square}/>
  }
}
