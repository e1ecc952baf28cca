// Finds the drift that cancels the illusion. Rings that drift below it look as if they're
// shrinking, and rings that drift above it look as if they're swelling.
import ./answer { Answer, Drift, Motion }

// A canceling drift, with the drift of an answer on each side of it.
pub type Bracket {
  pub readonly low: Drift,
  pub readonly canceling: Drift,
  pub readonly high: Drift,
}
  claim @low < @canceling < @high
  claim @canceling == (@low + @high) / 2

// Answers that contradict each other are set aside in pairs, the worst first, and the closest pair
// that's left makes the bracket. So a slip of the finger costs two answers, however far off it is.
pub fn find(answers: [Answer]) -> Bracket? {
  // A speed is reported only when answers have fallen on both sides of it.
  claim if result is some(found) {
    (any below in answers { below.seen == :shrinking and below.drift == found.low })
      and (any above in answers { above.seen == :swelling and above.drift == found.high })
  }

  // Answers of both kinds that all agree do give a speed, and none of them is on its wrong side.
  claim if has_both_kinds(answers) and all_agree(answers) {
    result is some(found) and every given in answers {
      if given.seen == :shrinking { given.drift <= found.low } else { given.drift >= found.high }
    }
  }

  lows = sorted_drifts(answers, :shrinking)
  highs = sorted_drifts(answers, :swelling)
  for set_aside in 0..min(lows.size, highs.size) {
    invariant if all_agree(answers) { set_aside == 0 }

    (low, high) = (lows[lows.size - 1 - set_aside], highs[set_aside])
    if high - low >= 2 { return Bracket { low, canceling: (low + high) / 2, high } }
  }

  none
}

fn sorted_drifts(answers: [Answer], seen: Motion) -> List<Drift> {
  claim every drift in result {
    any given in answers { given.seen == seen and given.drift == drift }
  }

  claim every given in answers {
    if given.seen == seen { result.has(given.drift) }
  }

  claim every drift in result { result[0] <= drift <= result[result.size - 1] }

  answers.filter(given => given.seen == seen).map(given => given.drift).sorted()
}

spec fn has_both_kinds(answers: [Answer]) -> Bool {
  every motion: Motion {
    any given in answers { given.seen == motion }
  }
}

// There's room for a speed between every "shrinking" and every "swelling".
spec fn all_agree(answers: [Answer]) -> Bool {
  every below in answers {
    every above in answers {
      if below.seen == :shrinking and above.seen == :swelling { below.drift + 1 < above.drift }
    }
  }
}
