test "a river's name leads back to it" (id: RiverId) { expect RiverId.from_name(id.name()) == id }

test "other names lead nowhere" {
  expect RiverId.from_name(each("", "nile", "-3", "4294967296", "1.5")) is none
}

test "the atlas is suggested in order, and then the day's river" {
  today = Date { year: 2027, month: 1, day: 8 }
  var logbook = Logbook {}
  logbook.best_stars["prattle"] = 0
  logbook.best_stars["rumor"] = 3
  expect suggest(logbook, today) == :mapped(:tattle)
  for level in Level.all { logbook.best_stars[level.name] = 1 }
  expect suggest(logbook, today) == :wild(20270108)
}
