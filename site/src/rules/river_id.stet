// Names each river that can be played, for the page's address and for the logbook.
import time { Date }
import ./atlas { Level, Plan }
import ./logbook { Logbook }
import ./wild

pub type RiverId = mapped(Level) | wild(u32)

pub fn RiverId.from_name(name: Str) -> RiverId? {
  if Level.from_name(name) is some(level) { return :mapped(level) }
  :wild(try u32.of(try name.parse_digits(10)))
}

pub fn RiverId.name(self) -> Text {
  match self {
    :mapped(level) => level.name
    :wild(number) => "{number}"
  }
}

pub fn RiverId.plan(self) -> Plan {
  match self {
    :mapped(level) => level.plan()
    :wild(number) => wild.plan(number)
  }
}

// Decides the bends and the scenery on the river's map.
pub fn RiverId.seed(self) -> Int {
  match self {
    :mapped(level) => Int(level) + 1
    :wild(number) => number
  }
}

// A day's river has the date for its number, as in 20270108.
pub fn river_of_the_day(day: Date) -> RiverId {
  :wild(u32(Int(day.year) * 10_000 + Int(day.month) * 100 + Int(day.day)))
}

// The first river of the atlas that hasn't been won, or the day's river once they all have.
pub fn suggest(logbook: Logbook, today: Date) -> RiverId {
  unwon = Level.all.first_where(level => not logbook.best_stars.has(level.name))
  if unwon is some(level) { :mapped(level) } else { river_of_the_day(today) }
}
