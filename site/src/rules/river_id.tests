import ./logbook { with_stars }

test "a river's name leads back to it" (id: RiverId) { expect RiverId.from_name(id.name()) == id }

test "other names lead nowhere" {
  expect RiverId.from_name(each("", "nile", "-3", "4294967296", "1.5")) is none
}

test "the atlas is suggested in order, and then the day's river" {
  today = Date { year: 2027, month: 1, day: 8 }
  expect suggest(with_stars([("prattle", 0), ("rumor", 3)]), today) == :mapped(:tattle)
  expect suggest(with_stars(Level.all.map(level => ("{level.name}", 1))), today) == :wild(20270108)
}
