import ../rules/atlas { Level }
import ../rules/river_id { RiverId }

test "the water runs unbroken from each village to the next, and on to the mouth" {
  river = each(Level.all).plan().puzzle().river
  chart = Chart(river, 7)
  for number, town in chart.towns {
    village = river.villages[number]
    expect town.streams.size == village.reach.size

    var reached = town.landing
    for stream in town.streams {
      expect (stream.point_at(0.0) - reached).length() < 0.01
      reached = stream.point_at(1.0)
    }

    end = village.into.map(next => chart.towns[next].landing) else mouth
    expect (end - reached).length() < 0.01 and end.y > town.landing.y
  }
}

test "villages stay on the map, and clear of each other" (seed: u16) {
  squares = Chart(each(Level.all).plan().puzzle().river, seed).towns.map(town => town.square)
  for i, square in squares {
    expect 60.0 < square.x < width - 60.0 and 60.0 < square.y < mouth.y - 40.0
    for other in squares[..i] {
      expect (other.x - square.x).abs() > 130.0 or (other.y - square.y).abs() > 55.0
    }
  }
}

test "signs and tags don't overlap, and each tag stays over its own water" (id: RiverId) {
  river = id.plan().puzzle().river
  towns = Chart(river, id.seed()).towns
  spaced = placards(river).map(placard => placard.plot(towns, river))
  for i, plot in spaced {
    for other in spaced[..i] { expect plot.overlap(other) < 1.0 }
  }

  for stream in towns.flat_map(town => town.streams) {
    expect (stream.tag - stream.point_at(0.5)).length() < 55.0
  }
}
