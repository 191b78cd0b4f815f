// Checking a village's labels, which confirms or rejects them.
part of game

// Where a reach's labels stand. They're checked from the sea upward, because evidence about a
// stretch means nothing to someone who doesn't know what happens below it.
pub type Standing =
  | confirmed
  | blank
  | waiting_for(village: Int)
  | rejected(Evidence)
  | ready(List<Change>)

pub fn Game.standing(self, village: Int) -> Standing {
  require @puzzle.river.has(village)

  // A player who has the right labels is never told that they're wrong, or that one is missing.
  claim if every part, label in @surveys[village].labels {
    label == @puzzle.river.villages[village].reach[part]
  } {
    result is :ready(_) | :confirmed | :waiting_for(_)
  }

  // Labels wait just when the water below them is unconfirmed.
  claim (result is :waiting_for(_)) == not is_confirmed_below(@puzzle.river, @surveys, village)
  claim (result is :confirmed) == @surveys[village].is_confirmed
  claim match result {
    :confirmed => true
    :blank => any label in @surveys[village].labels { label is none }
    :waiting_for(next) => @puzzle.river.villages[village].into == next
    // The word that's shown is about the labels that are there now, and not an earlier guess.
    :rejected(evidence) => any rejection in @rejections {
      rejection.village == village
        and rejection.evidence == evidence
        and @surveys[village].reads(rejection.labels)
    }
    // Nobody is charged twice for the same mistake.
    :ready(labels) => @surveys[village].reads(labels) and every rejection in @rejections {
      rejection.village != village or rejection.labels != labels
    }
  }

  if @surveys[village].is_confirmed { return :confirmed }
  if @puzzle.river.villages[village].into is some(next) and not @surveys[next].is_confirmed {
    return :waiting_for(next)
  }

  labels = @surveys[village].filled_labels() else return :blank
  if @rejection_of(village, labels) is some(rejection) { return :rejected(rejection.evidence) }
  :ready(labels)
}

pub fn Game.rejection_of(self, village: Int, labels: [Change]) -> Rejection? {
  @rejections.first_where(rejection => rejection.village == village and rejection.labels == labels)
}

// Confirms a reach's labels or rejects them, if they're ready to be checked.
pub fn Game.check(edit self, village: Int) {
  require @puzzle.river.has(village)
  claim if old @standing(village) is :ready(labels) {
    if labels == @puzzle.river.villages[village].reach {
      @standing(village) is :confirmed
    } else {
      @standing(village) is :rejected(_)
    }
  } else {
    self == old self
  }

  // A wrong guess counts once, and its word goes in the notebook. A right one costs nothing.
  claim if old @standing(village) is :ready(labels) and @standing(village) is :rejected(evidence) {
    @rejections == old @rejections + [Rejection { village, labels, evidence }]
      and @notes
        == old @notes
          + [Note { village, said: evidence.said, heard: evidence.heard, purpose: :evidence }]
  } else {
    @rejections == old @rejections and @notes == old @notes
  }

  claim every other, survey in old @surveys { other == village or @surveys[other] == survey }
  claim @message_hints == old @message_hints and @label_hints == old @label_hints

  :ready(labels) = @standing(village) else return
  if @puzzle.river.judge(village, labels) is some(evidence) {
    @notes.push(Note { village, said: evidence.said, heard: evidence.heard, purpose: :evidence })
    @rejections.push(Rejection { village, labels, evidence })
  } else {
    @surveys[village].is_confirmed = true
  }
}
