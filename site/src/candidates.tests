import random
import ./answer { Wait }

// The slow model puts every answer to every candidate. Only a whole number of half-lives can leave
// a sum of exactly zero, so it works those out in whole numbers.
fn explains(start: Int, half_life: Int, given: Answer) -> Bool {
  tenths = 10 * given.wait.seconds
  sum = if tenths % half_life == 0 {
    F64(start + given.drift * Int(2).pow(tenths / half_life))
  } else {
    F64(start) * F64(0.5).pow(F64(tenths) / F64(half_life)) + F64(given.drift)
  }

  if given.seen == :swelling { sum > 0.0 } else { sum < 0.0 }
}

fn slowly_find(answers: [Answer]) -> List<Starts> {
  var scored = List<(Int, Int, Int)>()
  for half_life in 5..=200 {
    for start in -250..=250 {
      scored.push((half_life, start, answers.count(given => explains(start, half_life, given))))
    }
  }

  best = scored.map(it => it.2).max() else panic("no candidates")
  var found = List<Starts>()
  for (half_life, start, score) in scored {
    if best - score > 1 + answers.size / 40 { continue }
    if found.last()?.half_life != half_life {
      found.push(Starts { half_life, lowest: start, highest: start })
    }

    found[found.size - 1].highest = start
  }

  found
}

// The sizes are on each side of a full 40, and the drifts are close enough to contradict each
// other.
test "the likely candidates are those that the slow model finds" {
  set_time_limit(120s)
  size = each(0, 7, 39, 40, 80)
  var rng = random.new(size), answers = List<Answer>()
  for _ in 0..size {
    wait = Wait.all[rng.below(4)]
    error = rng.below(41) - 20
    seen: Motion = if (error > 0) != (rng.below(6) == 0) { :swelling } else { :shrinking }
    answers.push(Answer { spin: :clockwise, wait, drift: error - 80 / (1 + wait.seconds), seen })
  }

  expect find(answers).starts == slowly_find(answers)
}

type HalfLife = Int where 5 <= it <= 200

test "each start's score is the number of answers that it explains" (
  answers: List<Answer>,
  half_life: HalfLife,
) {
  expect scores(answers, half_life)
    == List.filled_by(501, at => answers.count(given => explains(at - 250, half_life, given)))
}

test "a sum of exactly zero explains neither answer, after any whole number of half-lives" {
  for wait in Wait.all {
    for half_life in [5, 8, 10, 16, 20, 40, 80] {
      tenths = 10 * wait.seconds
      if tenths % half_life != 0 { continue }
      for drift in [-250, -3, -1, 0, 1, 250] {
        both = Motion.all.map(seen => Answer { spin: :clockwise, wait, drift, seen })
        canceled = -drift * Int(2).pow(tenths / half_life)
        expect scores(both, half_life)
          == List.filled_by(501, at => if at - 250 == canceled { 0 } else { 1 })
      }
    }
  }
}

test "a start of zero goes neither way" {
  swelling = Answer { spin: :clockwise, wait: :at_once, drift: 0, seen: :swelling }
  shrinking = Answer { ..swelling, seen: :shrinking }
  expect find([swelling, swelling]).all_go(:swelling)
  expect find([shrinking, shrinking]).all_go(:shrinking)
  expect not find([Answer { ..swelling, drift: 1 }; 2]).all_go(:swelling)
  expect not find([Answer { ..shrinking, drift: -1 }; 2]).all_go(:shrinking)
}
