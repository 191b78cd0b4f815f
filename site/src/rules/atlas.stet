// The rivers that were made by hand. Each one has something new to teach.
import ./change { Change }
import ./puzzle { Puzzle }
import ./river { Reach, River, Village }
import ./word { Word }

pub type Level = prattle | tattle | rumor | babble | chatter | scandal | hearsay

pub data Plan {
  title: Text,
  lesson: Text,
  villages: List<Village>,
  // These labels are on offer too, though no stretch has them.
  decoys: List<Change>,
  // The messages are whatever the river makes of these words, from these villages.
  sources: List<(Int, Word)>,
}

// Returns none if the plan's river is unfair.
pub fn Plan.river(self) -> River? {
  used = @villages.flat_map(village => village.reach)

  // The phrasebook is in a fixed order, so that it doesn't give away which labels are decoys.
  River.of(@villages, Change.all.filter(change => used.has(change) or @decoys.has(change)))
}

pub fn Plan.puzzle(self) -> Puzzle {
  river = @river() else panic("{@title} is unfair")
  Puzzle.of(river, @sources) else panic("{@title} has messages that can't be asked for")
}

fn village(name: Str, reach: Reach, into: Int? = none) -> Village { Village { name, into, reach } }

pub fn Level.plan(self) -> Plan {
  match self {
    :prattle => prattle()
    :tattle => tattle()
    :rumor => rumor()
    :babble => babble()
    :chatter => chatter()
    :scandal => scandal()
    :hearsay => hearsay()
  }
}

pub fn Level.next(self) -> Level? { Level.all.get(Int(self) + 1) }

fn prattle() -> Plan {
  Plan {
    title: "The Prattle",
    lesson: "Each stretch of this river mispronounces words in its own way. Whisper at a village, hear what reaches the mouth, and work out which stretch does what.",
    villages: [
      village("Chinwag", [:hushing]),
      village("Earshot", [:clipping], into: 0),
      village("Natterby", [:softening], into: 0),
    ],
    decoys: [:soft_start, :raising, :trailing_off],
    sources: [(1, "morea"), (2, "wather")],
  }
}

fn tattle() -> Plan {
  Plan {
    title: "The Tattle",
    lesson: "A stretch can wipe out the traces of the one above it. If a word shows nothing new, that may be the word's fault.",
    villages: [
      village("Much Ado", [:clipping]),
      village("Inkling", [:hard_ending], into: 0),
      village("Blether", [:late_start], into: 0),
    ],
    decoys: [:hardening, :high_ending, :trailing_off, :hushing, :singing],
    sources: [(1, "gooda"), (2, "aideaa")],
  }
}

fn rumor() -> Plan {
  Plan {
    title: "The Rumor",
    lesson: "A sound that's lost upstream can be made again further down. What a stretch makes, it's too late for the ones above to touch.",
    villages: [
      village("Jawbridge", [:sighing]),
      village("Quipton", [:hushing], into: 0),
      village("Nosey End", [:trailing_off], into: 1),
      village("Yarnwick", [:swallowing], into: 1),
    ],
    decoys: [:puffing, :purring, :rolling, :slurring],
    sources: [(2, "surryt"), (3, "some")],
  }
}

fn babble() -> Plan {
  Plan {
    title: "The Babble",
    lesson: "A stretch hears only the letters that reach it. An e that's made downstream was never an e to the stretches above.",
    villages: [
      village("Hubbub", [:brightening]),
      village("Palaver", [:hissing], into: 0),
      village("Confab", [:raising], into: 0),
      village("Eavesdrop", [:purring], into: 1),
      village("Snoopham", [:melting], into: 2),
    ],
    decoys: [:rolling, :high_ending, :lowering, :rounding, :lolling],
    sources: [(3, "kaap"), (4, "quiat")],
  }
}

fn chatter() -> Plan {
  Plan {
    title: "The Chatter",
    lesson: "Nobody lives at a waterfall, so the stretches above and below it can only be heard together. Find both changes, and which comes first.",
    villages: [
      village("Gabbleton", [:slurring]),
      village("Loose Lip", [:softening, :clipping], into: 0),
      village("Tidings", [:swallowing], into: 0),
    ],
    decoys: [:soft_start, :humming, :hard_ending, :rolling, :trailing_off, :padding],
    sources: [(1, "mankea"), (2, "lemonnade")],
  }
}

fn scandal() -> Plan {
  Plan {
    title: "The Scandal",
    lesson: "Three springs have something to say. One long word can ask several questions at once, if its sounds keep out of each other's way.",
    villages: [
      village("Grapevine", [:hardening]),
      village("Blabmoor", [:hissing], into: 0),
      village("Pry Hill", [:melting, :lolling], into: 0),
      village("Mutterlow", [:puffing], into: 1),
      village("Tale End", [:padding], into: 1),
    ],
    decoys: [:softening, :sighing, :purring, :rolling, :slurring, :run_up],
    sources: [(3, "birades"), (4, "lige"), (2, "sart")],
  }
}

fn hearsay() -> Plan {
  Plan {
    title: "The Hearsay",
    lesson: "This is the longest river in the county, and very little comes down it unchanged. You know all that you need to.",
    villages: [
      village("Last Word", [:hushing, :puffing]),
      village("Murmurby", [:clipping], into: 0),
      village("Aside", [:sighing], into: 0),
      village("Old Wives", [:soft_start, :late_start], into: 1),
      village("Small Talk", [:singing], into: 2),
      village("Chitchat", [:hard_ending], into: 2),
    ],
    decoys: [:humming, :hardening, :high_ending, :rounding, :trailing_off, :run_up],
    sources: [(3, "atkea"), (4, "hsea"), (5, "keardh")],
  }
}
