// How the page describes changes and stretches.
import ./change { Change, consonants, vowels }
import ./river { River, Stretch }

// What a change does, as in "p t k → b d g". It's built from the change's own definition, so that
// the two can't drift apart.
pub fn formula(change: Change) -> Text {
  sounds = name_sounds(change.sounds)
  match change.effect {
    :becomes(others) => "{sounds} → {name_sounds(others)}"
    :drops => "drop {sounds}"
    :follows(extra) => "{sounds} + {Char(extra)}"
    :leads(extra) => "{sounds} → {Char(extra)}{sounds}"
  }
}

pub fn describe(change: Change) -> Text { "{formula(change)} {change.place.wording}" }

fn name_sounds(sounds: Str) -> Text {
  if sounds == vowels { return "vowel" }
  if sounds == consonants { return "consonant" }
  if sounds.bytes.all(sound => sound == sounds[0]) { return sounds[..1] }
  sounds.bytes.map(sound => "{Char(sound)}").join(" ")
}

// A word that shows the change off, and a time when a real language did something like it.
pub table background(change: Change) -> (Str, Str) {
  :softening    => ("tapak", "Latin vita became Spanish vida.")
  :soft_start   => ("tapak", "Welsh pont, a bridge, turns into y bont.")
  :humming      => ("tampa", "Greek pente, five, is now said pende.")
  :hardening    => ("dabag", "Latin has duo where English has two.")
  :hard_ending  => ("dabag", "German Hund is said hunt.")
  :puffing      => ("pakot", "Latin has pater where English has father.")
  :hissing      => ("takit", "Finnish vesi, water, was once veti.")
  :sighing      => ("sasos", "Latin has septem where Greek has hepta.")
  :purring      => ("sasos", "Latin flosis became floris.")
  :rolling      => ("lalol", "Latin solem became Romanian soare.")
  :lolling      => ("rarto", "In Puerto Rico, puerta is often puelta.")
  :melting      => ("lalto", "Latin alter became French autre.")
  :raising      => ("tenolo", "English feet and moon once sounded e and o.")
  :high_ending  => ("tenolo", "In Brazil, gato is said gatu.")
  :lowering     => ("tinula", "Latin bucca became Italian bocca.")
  :brightening  => ("tanal", "Athens said meter where Sparta said mater.")
  :rounding     => ("tanal", "Chaucer wrote lond for land.")
  :clipping     => ("amoa", "The e of English name was once spoken.")
  :late_start   => ("aoma", "Latin apotheca became Spanish bodega.")
  :trailing_off => ("malt", "French petit has stopped sounding its last t.")
  :slurring     => ("malto", "Latin septem became Spanish siete.")
  :hushing      => ("hoha", "In Cockney, a house is an ’ouse.")
  :swallowing   => ("lonal", "Latin luna became Portuguese lua.")
  :run_up       => ("sosta", "Latin schola became Spanish escuela.")
  :padding      => ("malto", "Japanese borrowed ski as sukī.")
  :singing      => ("malt", "Zulu borrowed ball as ibhola.")
}

// Names one of the two stretches at a waterfall.
pub fn name_side(part: Int) -> Str {
  if part == 0 { "Above the falls" } else { "Below the falls" }
}

// Names a stretch by its two ends, as in "Chinwag to the sea".
pub fn name_stretch(river: River, stretch: Stretch) -> Text {
  village = river.villages[stretch.village]
  if stretch.part < village.reach.size - 1 { return "{village.name} to the falls" }
  end = village.into.map(next => river.villages[next].name) else "the sea"
  if stretch.part == 0 { "{village.name} to {end}" } else { "{village.name} falls to {end}" }
}
