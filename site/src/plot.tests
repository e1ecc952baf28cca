import ./answer { Answer }

fn arrows_for(answers: [Answer], layout: Layout) -> (Axis, List<Arrow>) {
  var tally = Tally(:clockwise)
  for given in answers {
    _ = tally.record_answer(Answer { ..given, spin: :clockwise })
  }

  axis = axis_for(tally, none, layout)
  (axis, axis.arrows(tally))
}

test "answers that are alike or very close share an arrow, at their average" {
  answers = [-22, -78, -74, -78].map(drift => Answer {
    spin: :clockwise,
    wait: :short,
    drift,
    seen: :swelling,
  })

  (axis, arrows) = arrows_for(answers, :wide)
  expect arrows.map(arrow => arrow.count) == [3, 1]
  expect arrows[0].y.is_near(axis.y(230.0 / 3.0), 0.001) and arrows[1].y == axis.y(22.0)
}

test "every answer is drawn once, and each arrow has room for itself and its number" (
  answers: List<Answer>,
  layout: Layout,
) {
  (_, arrows) = arrows_for(answers, layout)
  for seen in Motion.all {
    expect arrows.filter(it => it.seen == seen).sum(it => it.count)
      == answers.count(it => it.seen == seen)
  }

  for at, arrow in arrows {
    for other in arrows[..at] + arrows[at + 1..] {
      if (arrow.x - other.x).abs() >= layout.arrow_width { continue }
      behind = if arrow.seen == :swelling { other.y - arrow.y } else { arrow.y - other.y }
      expect behind.abs() >= layout.arrow_height
      if arrow.count > 1 and behind > 0.0 { expect behind >= 2.0 * layout.arrow_height }
    }
  }
}
