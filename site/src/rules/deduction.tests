import ./atlas { Level }
import ./river { River, fork }

fn knowing(river: River, village: Int, words: [Word]) -> Knowledge {
  stretches = river.villages[village].reach.size
  notes =
    words.map(said => Note { village, said, heard: river.hear(village, said), purpose: :test })
  Knowledge {
    on_offer: river.phrasebook,
    stretches,
    below: river.course(village)[stretches..],
    notes,
  }
}

test "with an empty notebook every labeling fits, and a waterfall may have one label twice" {
  expect knowing(fork(), 0, []).fitting() == [[:softening], [:puffing], [:clipping], [:hushing]]
  pairs = knowing(fork(), 1, []).fitting()
  expect pairs.size == 16 and pairs.has([:clipping, :clipping])
}

test "a labeling has to explain every note, in its own order and with the water below" {
  expect knowing(fork(), 1, ["ata"]).fitting() == [[:softening, :clipping]]

  // Ford drops the h that East makes of a k.
  expect knowing(fork(), 2, ["ka"]).fitting() == [[:puffing]]
  expect knowing(fork(), 0, ["ata", "mo"]).fitting() == [[:puffing], [:hushing]]
}

test "no word is offered unless there's something to tell apart" {
  known = knowing(fork(), 2, [])
  expect known.best_word([]) is none and known.best_word([[:puffing]]) is none
  expect known.best_word([[:softening], [:hushing]]) == "ata"
}

fn words_to_settle(river: River, village: Int) -> List<Word> {
  var words = List<Word>()
  loop {
    known = knowing(river, village, words)
    fitting = known.fitting()
    if fitting == [river.villages[village].reach] { return words }
    words.push(known.best_word(fitting) else panic("several labelings fit, and no word helps"))
  }
}

test "five words at most settle any village of the seven rivers" {
  river = each(Level.all).plan().puzzle().river
  for village in river.numbers() { expect words_to_settle(river, village).size <= 5 }
}
