// Lays a river out on the map, with its springs at the top and the sea at the bottom.
import math { pi }
import random { Rng }
import ../rules/river { River }
import ./point { Point }
import ./spacing { Plot, spread }

pub const width = 720.0
pub const height = 820.0
pub const mouth = Point { x: 360.0, y: 700.0 }

const highest_spring = 135.0
const steps_in_a_stream = 40

// The line that one stretch of water follows, going downstream, and the place for its label.
pub data Stream { points: List<Point>, tag: Point }

// The river passes `landing`, and the village's houses and its sign stand at `square`.
pub data Town { landing: Point, square: Point, streams: List<Stream> }

// There's a town for each village, in the same order. The seed decides the bends and the scenery.
pub data Chart { towns: List<Town>, seed: Int }

pub fn Chart.new(river: River, seed: Int) -> Chart {
  var rng = random.new(seed)
  landings = river.numbers().map(village => place_landing(river, village, edit rng))
  var towns = river.numbers().map(village => {
    landing = landings[village]
    end = river.villages[village].into.map(next => landings[next]) else mouth
    Town {
      landing,
      square: landing + square_offset(landing, is_spring: river.feeders(village).is_empty()),
      streams: streams(landing, end, river.villages[village].reach.size, edit rng),
    }
  })

  make_room(edit towns, river)
  Chart { towns, seed }
}

// Something on the map that has words on it, and needs room for them.
type Placard = sign(village: Int) | tag(village: Int, part: Int)

fn placards(river: River) -> List<Placard> {
  river.numbers().flat_map(village => {
    tags = List.filled_by(river.villages[village].reach.size, part => Placard.tag(village, part))
    [Placard.sign(village)] + tags
  })
}

// The sizes are those of the smallest map, where the text is largest for it. The very widest are
// short of a little margin, or else two signs and two tags in one row would push the tags off their
// water.
fn Placard.plot(self, towns: [Town], river: River) -> Plot {
  match self {
    :sign(village) => {
      letters = F64(river.villages[village].name.size)
      Plot { center: towns[village].square, width: min(42.0 + 15.0 * letters, 152.0), height: 44.0 }
    }
    :tag(village, part) => Plot {
      center: towns[village].streams[part].tag,
      width: 184.0,
      height: 60.0,
    }
  }
}

fn make_room(edit towns: List<Town>, river: River) {
  crowd = placards(river)
  spaced = spread(crowd.map(placard => placard.plot(towns, river)), width)
  for i, placard in crowd {
    match placard {
      :sign(village) => towns[village].square = spaced[i].center
      :tag(village, part) => towns[village].streams[part].tag = spaced[i].center
    }
  }
}

fn place_landing(river: River, village: Int, edit rng: Rng) -> Point {
  longest = river.numbers().map(other => river.course(other).size).max() else 1
  climb = F64(river.course(village).size) / F64(longest)
  Point {
    x: column(river, village) + (rng.float() - 0.5) * 30.0,
    y: mouth.y - climb * (mouth.y - highest_spring),
  }
}

// The springs are spread evenly across the map. Any other village is midway between its feeders,
// and drawn in a little toward the mouth.
fn column(river: River, village: Int) -> F64 {
  feeders = river.feeders(village)
  if not feeders.is_empty() {
    midway = feeders.sum(feeder => column(river, feeder)) / F64(feeders.size)
    return midway + (mouth.x - midway) * 0.2
  }

  springs = river.springs()
  place = springs.find(village) else panic("a village with no feeders is a spring")
  width * (F64(place) + 0.5) / F64(springs.size)
}

// A village stands behind its spring, or else on the bank that's nearer the edge of the map.
fn square_offset(landing: Point, is_spring: Bool = false) -> Point {
  if is_spring { return Point { y: -32.0 } }
  Point { x: if landing.x < mouth.x { -92.0 } else { 92.0 }, y: 38.0 }
}

fn streams(start: Point, end: Point, count: Size, edit rng: Rng) -> List<Stream> {
  line = meander(start, end, count * steps_in_a_stream, edit rng)
  List.filled_by(count, part => {
    points = line[part * steps_in_a_stream..=(part + 1) * steps_in_a_stream]
    Stream { points, tag: points[steps_in_a_stream / 2] }
  })
}

// A stream heads downhill before it turns, which keeps it clear of the one that it will join. Its
// bends die away at each end, so that they meet cleanly.
fn meander(start: Point, end: Point, steps: Size, edit rng: Rng) -> List<Point> {
  span = end - start
  bends = max(2.0, (span.length() / 85.0).round())
  swing = min(span.length() * 0.1, 17.0 + 8.0 * rng.float())
  side = if rng.chance(0.5) { 1.0 } else { -1.0 }
  List.filled_by(steps + 1, step => {
    share = F64(step) / F64(steps)
    sway = (share * bends * pi).sin() * (share * pi).sin()
    start
      + Point { x: span.x * share * share, y: span.y * share }
      + span.across() * (side * swing * sway)
  })
}

// The point that's this share of the way down the stream, from 0 to 1.
pub fn Stream.point_at(self, share: F64) -> Point {
  position = share * F64(steps_in_a_stream)
  step = position.to_int_clamped(0, steps_in_a_stream - 1)
  @points[step].toward(@points[step + 1], position - F64(step))
}

// Both banks, as one closed shape.
pub fn Stream.outline(self) -> List<Point> {
  var left = List<Point>(), right = List<Point>()
  for step, center in @points {
    heading = @points[min(step + 1, steps_in_a_stream)] - @points[max(step - 1, 0)]
    to_bank = heading.across() * half_width(center)
    left.push(center + to_bank)
    right.push(center - to_bank)
  }

  left + right.reversed()
}

// The river widens as it falls.
pub fn half_width(center: Point) -> F64 {
  fallen = (center.y - highest_spring) / (mouth.y - highest_spring)
  5.5 + 10.0 * fallen
}
