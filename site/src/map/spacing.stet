// Keeps the map's signs and labels from covering each other.
import ./point { Point }

pub data Plot { center: Point, width: F64, height: F64 }

// How far two plots would have to move apart sideways to be clear of each other.
pub fn Plot.overlap(self, other: Plot) -> F64 {
  if (@center.y - other.center.y).abs() >= (@height + other.height) / 2.0 { return 0.0 }
  max(0.0, (@width + other.width) / 2.0 - (@center.x - other.center.x).abs())
}

// Nudges plots sideways, between 0 and `right_edge`. A nudge can cause a new overlap, so it takes
// several rounds.
pub fn spread(take plots: List<Plot>, right_edge: F64) -> List<Plot> {
  for _ in 0..30 {
    for one in 0..plots.size {
      for other in 0..one {
        direction = if plots[one].center.x < plots[other].center.x { -1.0 } else { 1.0 }
        nudge = direction * plots[one].overlap(plots[other]) / 2.0
        plots[one].center.x += nudge
        plots[other].center.x -= nudge
      }
    }

    for edit plot in plots {
      plot.center.x = plot.center.x.clamp(plot.width / 2.0, right_edge - plot.width / 2.0)
    }
  }

  plots
}

test "plots in one row move apart evenly, and one in another row stays put" {
  plots = [Point { x: 90.0 }, Point { x: 110.0 }, Point { x: 100.0, y: 10.0 }].map(center => {
    Plot { center, width: 40.0, height: 10.0 }
  })

  expect spread(plots, 200.0).map(plot => plot.center.x) == [80.0, 120.0, 100.0]
}
