// Scatters woods and hills wherever the river and its villages leave room.
import random { Rng }
import ./chart { Chart, mouth, width }
import ./point { Point }

// The land goes on past the chart's sides, to fill a wide window.
pub const margin = 640.0

pub type Kind = oak | pine | hill | tuft | sheep
pub data Feature { kind: Kind, at: Point, scale: F64 }

// The features come from the back to the front, which is the order to draw them in.
pub fn scatter(chart: Chart) -> List<Feature> {
  var rng = random.new(chart.seed), features = List<Feature>()
  for _ in 0..85 {
    center = Point {
      x: rng.float() * (width + 2.0 * margin) - margin,
      y: 120.0 + rng.float() * (mouth.y - 170.0),
    }

    kind = kind_for(center, edit rng)
    for _ in 0..clump_size(kind) {
      at = center + Point { x: rng.normal() * 28.0, y: rng.normal() * 14.0 }
      if has_room(chart, at) and features.all(other => (other.at - at).length() > 15.0) {
        features.push(Feature { kind, at, scale: 0.8 + 0.4 * rng.float() })
      }
    }
  }

  features.sorted_by(feature => feature.at.y)
}

fn kind_for(at: Point, edit rng: Rng) -> Kind {
  is_upland = at.y < 380.0
  match rng.below(8) {
    0..=3 => if is_upland { :pine } else { :oak }
    4 | 5 => if is_upland { :hill } else { :sheep }
    else => :tuft
  }
}

table clump_size(kind: Kind) -> Int {
  :oak or :pine   => 6
  :tuft or :sheep => 3
  :hill           => 2
}

fn has_room(chart: Chart, at: Point) -> Bool {
  125.0 < at.y < mouth.y - 45.0 and chart.towns.all(town => {
    (town.square - at).length() > 78.0
      and town.streams.all(stream => stream.points.all(point => (point - at).length() > 52.0))
  })
}

// A line of peaks along the top of the map.
pub fn peaks(seed: Int) -> List<Feature> {
  var rng = random.new(seed)
  features = List.filled_by(34, i => {
    at = Point { x: F64(i) * 60.0 - margin + rng.float() * 40.0, y: 66.0 + rng.float() * 22.0 }
    Feature { kind: :hill, at, scale: 0.6 + 0.4 * rng.float() }
  })

  features.sorted_by(feature => feature.at.y)
}

// The shore passes through the river's mouth, and falls away on both sides of it.
pub fn shore() -> List<Point> {
  List.filled_by(161, i => {
    x = F64(i - 80) * 12.5
    Point {
      x: mouth.x + x,
      y: mouth.y
        - 4.0
        + 13.0 * (1.0 - (x / 75.0).cos())
        + 5.0 * (x / 47.0).sin() * (x / 160.0).sin(),
    }
  })
}
