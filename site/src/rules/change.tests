import ./word { Word }

// Each word has a sound in the place that the change strikes, and most have one that it spares.
table sample(change: Change) -> (Str, Str) {
  :softening    => ("tapatakant", "tabadagant")
  :soft_start   => ("katak", "gatak")
  :humming      => ("tampantanat", "tambandanat")
  :hardening    => ("badrug", "patruk")
  :hard_ending  => ("dagadab", "dagadap")
  :puffing      => ("kaptak", "haftah")
  :hissing      => ("tikekatot", "sisekatot")
  :sighing      => ("sasas", "hasas")
  :purring      => ("sasastas", "sarastas")
  :rolling      => ("lalaltal", "laraltal")
  :lolling      => ("rartarar", "raltarar")
  :melting      => ("laltalal", "lautalal")
  :raising      => ("eloaiu", "iluaiu")
  :high_ending  => ("oleno", "olenu")
  :lowering     => ("iluaeo", "eloaeo")
  :brightening  => ("aloha", "elohe")
  :rounding     => ("amanata", "omonata")
  :clipping     => ("aloa", "alo")
  :late_start   => ("aola", "ola")
  :trailing_off => ("stamp", "stam")
  :slurring     => ("strapsat", "rasat")
  :hushing      => ("hashah", "asa")
  :swallowing   => ("lunalantal", "luaantal")
  :run_up       => ("sasta", "esasta")
  :padding      => ("strap", "suturap")
  :singing      => ("tant", "tanta")
}

test "each change does what its name stands for" {
  change = each(Change.all)
  (said, heard) = sample(change)
  expect change.apply(said) == heard
}

test "a change happens once, and doesn't feed on its own output" {
  expect Change.clipping.apply("taiao") == "taia"
  expect Change.trailing_off.apply("tarts") == "tart"
  expect Change.late_start.apply("aeon") == "eon"
  expect Change.melting.apply("allta") == "auuta"
}

test "y counts as a consonant" {
  expect Change.trailing_off.apply("say") == "sa"
  expect Change.softening.apply("aty") == "aty"
}

test "a word can wear away to nothing, and nothing stays nothing" {
  expect Change.clipping.apply("a") == ""
  expect each(Change.all).apply("") == ""
}

test "a change makes only letters" (change: Change, word: Word) {
  expect change.apply(word).bytes.all(c => c is 'a'..='z')
}
