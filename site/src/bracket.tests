fn found_among(shrinking: [Drift], swelling: [Drift]) -> (Int, Int, Int)? {
  var answers = List<Answer>()
  for drift in shrinking {
    answers.push(Answer { spin: :clockwise, wait: :at_once, drift, seen: :shrinking })
  }

  for drift in swelling {
    answers.push(Answer { spin: :clockwise, wait: :at_once, drift, seen: :swelling })
  }

  found = try find(answers)
  (found.low, found.canceling, found.high)
}

test "the speed is midway between the closest answers, in whatever order they came" {
  expect found_among([-78, -86], [-22, -70, -54]) == some((-78, -74, -70))
}

test "answers that are all on one side give no speed" {
  expect found_among([], []) is none
  expect found_among([], [-22, -54, -250]) is none
  expect found_among([22, 54], []) is none
}

test "both answers at one drift aren't on both sides of it" {
  expect found_among([-22], [-22]) is none
  expect found_among([-30, -22], [-22, -14]) == some((-30, -22, -14))
}

test "answers that are the wrong way round give no speed" {
  expect found_among([10, 30], [-10, -30]) is none
}

test "one wild answer hardly moves the speed" {
  expect found_among([-86, -78, 250], [-70, -62, -22]) == some((-78, -70, -62))
}

test "contradictions are set aside a pair at a time, until one kind runs out" {
  expect found_among([-50, 10, 30], [-30, -10, 50]) == some((-50, 0, 50))
  expect found_among([10, 30], [-30, -10, 50]) is none
}

// Everything below zero is honestly called shrinking, and everything above it swelling.
test "one slip can't lose the speed, or move it past the second honest answer on either side" (
  below: List<u8>,
  above: List<u8>,
  slip: Drift,
  slipped_as: Motion,
) {
  var shrinking: List<Drift> = [-250, -249], swelling: List<Drift> = [249, 250]
  for size in below { shrinking.push(-1 - Int(size) % 250) }
  for size in above { swelling.push(1 + Int(size) % 250) }
  (lowest, highest) = (shrinking.sorted()[shrinking.size - 2], swelling.sorted()[1])

  if slipped_as == :shrinking { shrinking.push(slip) } else { swelling.push(slip) }
  (_, canceling, _) = found_among(shrinking, swelling) else panic("the speed was lost")
  expect lowest < canceling < highest
}
