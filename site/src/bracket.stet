// Finds the drift that cancels the illusion. Rings that drift below it look as if they're
// shrinking, and rings that drift above it look as if they're swelling.
import ./answer { Answer, Drift, Motion }

// A canceling drift, with the drift of an answer on each side of it.
pub type Bracket {
  pub readonly low: Drift,
  pub readonly canceling: Drift,
  pub readonly high: Drift,
}
  claim @low < @canceling < @high
  claim @canceling == (@low + @high) / 2

// Answers that contradict each other are set aside in pairs, the worst first, and the closest pair
// that's left makes the bracket. So a slip of the finger costs two answers, however far off it is.
pub fn find(answers: [Answer]) -> Bracket? {
  // A speed is reported only when answers have fallen on both sides of it.
  claim if result is some(found) {
    (any below in answers { below.seen == :shrinking and below.drift == found.low })
      and (any above in answers { above.seen == :swelling and above.drift == found.high })
  }

  // Answers of both kinds that all agree do give a speed, and none of them is on its wrong side.
  claim if has_both_kinds(answers) and all_agree(answers) {
    result is some(found) and every given in answers {
      if given.seen == :shrinking { given.drift <= found.low } else { given.drift >= found.high }
    }
  }

  // Whatever was answered, the bracket holds just those drifts that need the fewest pairs set
  // aside.
  claim if result is some(found) {
    fewest = pairs_against(answers, found.canceling)
    every drift: Int {
      if found.low < drift < found.high {
        pairs_against(answers, drift) == fewest
      } else {
        pairs_against(answers, drift) > fewest
      }
    }
  }

  // There's no speed only if every drift would leave no answer on one of its sides.
  claim (result is none)
    == every drift: Int { pairs_against(answers, drift) >= pairs_given(answers) }

  lows = sorted_drifts(answers, :shrinking)
  highs = sorted_drifts(answers, :swelling)
  for set_aside in 0..min(lows.size, highs.size) {
    invariant if all_agree(answers) { set_aside == 0 }
    invariant every drift: Int { pairs_against(answers, drift) >= set_aside }

    (low, high) = (lows[lows.size - 1 - set_aside], highs[set_aside])
    prove every drift: Int {
      (pairs_against(answers, drift) <= set_aside) == (low < drift < high)
    } by {
      counts_in_order(lows, lows.size - 1 - set_aside, drift)
      counts_in_order(highs, set_aside, drift)
    }

    if high - low >= 2 { return Bracket { low, canceling: (low + high) / 2, high } }
  }

  none
}

fn sorted_drifts(answers: [Answer], seen: Motion) -> List<Drift> {
  claim every drift in result {
    any given in answers { given.seen == seen and given.drift == drift }
  }

  claim every given in answers {
    if given.seen == seen { result.has(given.drift) }
  }

  claim every drift in result { result[0] <= drift <= result[result.size - 1] }

  claim result.size == answers.count(given => given.seen == seen)
  claim every i in 0..result.size {
    every j in i..result.size { result[i] <= result[j] }
  }

  claim every drift: Int {
    result.count(it => it >= drift)
      == answers.count(given => given.seen == seen and given.drift >= drift)
  }

  claim every drift: Int {
    result.count(it => it <= drift)
      == answers.count(given => given.seen == seen and given.drift <= drift)
  }

  answers.filter(given => given.seen == seen).map(given => given.drift).sorted()
}

// In a sorted list, one item tells how many are on each side of a drift.
proof fn counts_in_order(drifts: [Drift], at: Int, drift: Int) {
  require 0 <= at < drifts.size
  require every i in 0..drifts.size {
    every j in i..drifts.size { drifts[i] <= drifts[j] }
  }

  claim (drifts.count(it => it <= drift) <= at) == (drift < drifts[at])
  claim (drifts.count(it => it >= drift) < drifts.size - at) == (drifts[at] < drift)

  if at > 0 { counts_in_order(drifts[1..], at - 1, drift) }
  if at < drifts.size - 1 { counts_in_order(drifts[..drifts.size - 1], at, drift) }
}

// How many pairs of a "shrinking" and a "swelling" have to be set aside, for all the answers that
// are left to agree that this drift cancels the illusion.
spec fn pairs_against(answers: [Answer], drift: Int) -> Int {
  max(
    answers.count(given => given.seen == :shrinking and given.drift >= drift),
    answers.count(given => given.seen == :swelling and given.drift <= drift),
  )
}

spec fn pairs_given(answers: [Answer]) -> Int {
  min(
    answers.count(given => given.seen == :shrinking),
    answers.count(given => given.seen == :swelling),
  )
}

spec fn has_both_kinds(answers: [Answer]) -> Bool {
  every motion: Motion {
    any given in answers { given.seen == motion }
  }
}

// There's room for a speed between every "shrinking" and every "swelling".
spec fn all_agree(answers: [Answer]) -> Bool {
  every below in answers {
    every above in answers {
      if below.seen == :shrinking and above.seen == :swelling { below.drift + 1 < above.drift }
    }
  }
}
