import test_tabs { BrowserTab, css }
import ./answer { Motion, Spin, Wait }
import ./notebook { Notebook }
import ./players {
  add_answer, bracketed, measured_at, play_session, saved_before_checks, seen_by, usual_illusion,
}
import ./verdict
import ./visitor {
  continuing, figures, give_answer, headline, in_first_session, measured_both_ways, open_with,
  open_with_text, play_usual_session, progress, ranges, results_of, rows, saved_in, status,
}

with test_tabs

fn canceling_drifts(tab: BrowserTab) -> Text { tab.texts(css("tbody td:last-child")).join(" ") }

// The brackets were worked out by hand, and the fits by a separate search over speed and half-life.
const clockwise_figures: List<Text> = ["8.2%/s", "2.9 s", "10 s"]

const clockwise_rows: List<Text> = [
  "0 s 1 shrinking, 4 swelling −8.6%/s and −7.8%/s −8.2%/s",
  "2 s 2 shrinking, 3 swelling −5.4%/s and −4.6%/s −5.0%/s",
  "4 s 2 shrinking, 3 swelling −3.8%/s and −3.0%/s −3.4%/s",
  "8 s 3 shrinking, 2 swelling −1.4%/s and −0.6%/s −1.0%/s",
]

test "a whole session, played from the first screen, ends at its results" {
  set_time_limit(180s)
  tab = in_first_session(:clockwise)
  play_usual_session(tab)
  expect tab.is_visible("20 answers in 1 session") and tab.is_visible("Checks: 4 of 4 right")
  expect figures(tab) == clockwise_figures and rows(tab) == clockwise_rows
  expect ranges(tab) == ["likely 7.1 to 9.6", "likely 2.3 to 3.6", "likely 8 to 12"]
  tab.click("Counterclockwise")
  expect tab.is_visible("Not measured yet") and figures(tab).is_empty()
  expect not tab.has_text(css("main"), "Checks")
  expect rows(tab)[0] == "0 s 0 shrinking, 0 swelling Nothing asked yet Not found yet"
}

test "each direction has its own results" {
  tab = results_of(measured_both_ways())
  expect headline(tab) == ["You saw still things swell"] and figures(tab) == clockwise_figures
  tab.click("Counterclockwise")
  expect headline(tab) == ["You saw still things shrink"]
  expect figures(tab) == ["4.0%/s", "1.8 s", "6 s"]
  expect ranges(tab) == ["likely 2.8 to 4.5", "likely 1.3 to 2.4", "likely 4 to 8"]
  expect rows(tab)[1] == "2 s 3 shrinking, 2 swelling +1.4%/s and +2.2%/s +1.8%/s"
  tab.click("Refine counterclockwise")
  expect tab.is_visible("Counterclockwise · 1 of 24")
}

test "a swelling after a counterclockwise spin gets its curve, and is called unusual" {
  var book = Notebook()
  play_session(edit book, :counterclockwise, usual_illusion)
  tab = open_with(book)
  tab.click("Counterclockwise results")
  expect headline(tab) == ["You saw still things swell"]
  expect tab.has_text(
    css("hgroup"),
    "That’s the opposite of what most people see after a counterclockwise spin.",
  )
  expect canceling_drifts(tab) == "−9.0%/s −5.8%/s −3.0%/s −1.8%/s"
  expect figures(tab) == ["9.0%/s", "2.9 s", "10 s"]
  expect ranges(tab) == ["likely 5.2 to 11.3", "likely 2.3 to 6.5", "likely 8 to 22"]
}

test "a second session narrows the ranges, and is kept in spite of one miss" {
  var book = measured_both_ways()
  play_session(edit book, :clockwise, usual_illusion, slips: [10])
  tab = results_of(book)
  expect tab.is_visible("40 answers in 2 sessions") and tab.is_visible("Checks: 7 of 8 right")
  expect figures(tab) == ["8.0%/s", "2.9 s", "10 s"]
  expect ranges(tab) == ["likely 7.9 to 8.2", "likely 2.8 to 3.0", "likely 9 to 10"]
}

test "a session from before there were checks gets ranges, which stop at the candidates' limits" {
  (illusion, large, likely) = each(
    (
      [41, 57, 41, 25],
      "4.0%/s, 11.7 s, 39 s",
      "likely 3.0 to 9.5, likely 3.8 or more, likely 13 or more",
    ),
    (
      [7, 3, 1, 1],
      "1.0%/s, 1.2 s, 4 s",
      "likely 0.3 to 2.1, likely 6.8 or less, likely 23 or less",
    ),
  )
  tab = open_with_text(saved_before_checks(illusion, 20))
  tab.click("Clockwise results")
  expect tab.texts(css(".status-line")) == ["20 answers in 1 session"]
  expect figures(tab).join(", ") == large and ranges(tab).join(", ") == likely
}

// Only a start of 6.0 fits. It's down to exactly 3.0 after 4 seconds if its half-life is 4.0, and
// after 8 seconds if that's 8.0. This is on the page, to try the browser's own arithmetic.
test "a curve that a drift cancels exactly explains neither answer" {
  var book = Notebook()
  for wait in Wait.all[..] + Wait.all {
    (low, high) = [(-61, -59), (-54, -38), (-46, -30), (-30, -14)][Int(wait)]
    add_answer(edit book, :clockwise, wait, low, :shrinking)
    add_answer(edit book, :clockwise, wait, high, :swelling)
  }

  expect ranges(results_of(book)) == ["likely 6.0 to 6.0", "likely 4.1 to 7.9", "likely 14 to 26"]
}

// This illusion peaks late, so its curve starts well above the speed that was measured at first.
test "the large speed is the one that was measured at once, and not the curve's or the fastest" {
  var book = Notebook()
  play_session(edit book, :clockwise, [49, 81, 33, 11])
  tab = results_of(book)
  expect figures(tab)[0] == "5.0%/s" and rows(tab)[0].ends_with(" −5.0%/s")
  expect verdict.find(book.tally(:clockwise)) is :fading(curve) and curve.speed > 60.0
}

test "a wait with answers on one side has no speed, and then there's no curve" {
  var book = Notebook()
  play_session(edit book, :clockwise, [999, 49, 33, -999])
  tab = results_of(book)
  expect headline(tab) == ["There’s no curve yet"] and figures(tab).is_empty()
  expect rows(tab) == [
    "0 s 0 shrinking, 8 swelling Only “swelling” so far Not found yet",
    clockwise_rows[1],
    clockwise_rows[2],
    "8 s 8 shrinking, 0 swelling Only “shrinking” so far Not found yet",
  ]
}

test "a player who says “swelling” to all but the checks has twelve extra questions, and no speed" {
  var book = Notebook()
  for _ in 0..35 {
    trial = book.tally(:clockwise).next_trial(0)
    seen: Motion = if trial.is_check and trial.drift < 0 { :shrinking } else { :swelling }
    expect book.record(trial.reply(:clockwise, seen)) == :goes_on
  }

  tab = continuing(book)
  expect progress(tab) == "Clockwise · extra 12"
  give_answer(tab, "up")
  expect status(tab) == ["32 answers in 1 session", "Checks: 4 of 4 right"]
  expect headline(tab) == ["There’s no curve yet"] and tab.is_visible("Refine clockwise")
  row = "0 shrinking, 8 swelling Only “swelling” so far Not found yet"
  expect rows(tab) == ["0 s {row}", "2 s {row}", "4 s {row}", "8 s {row}"]
}

test "a wait whose answers are the wrong way round has no speed" {
  var book = Notebook()
  add_answer(edit book, :clockwise, :at_once, -22, :shrinking)
  add_answer(edit book, :clockwise, :at_once, -54, :swelling)
  tab = results_of(book)
  expect rows(tab)[0] == "0 s 1 shrinking, 1 swelling The answers disagree Not found yet"
  expect figures(tab).is_empty() and tab.count(css(".reading")) == 0
}

test "no illusion, an erratic one and a backward one are each told plainly" {
  (illusion, words) = each(
    ([1, 1, 1, 1], "Any illusion was too slow to measure."),
    ([61, -61, 51, -41], "The four speeds don’t follow a steady fading."),
    ([-41, -19, -9, -1], "That’s the opposite of what most people see after a clockwise spin."),
  )
  var book = Notebook()
  play_session(edit book, :clockwise, illusion)
  expect results_of(book).has_text(css("hgroup"), words)
}

test "speeds that rise with the wait get no fading curve, and no lifetime" {
  var book = Notebook()
  play_session(edit book, :clockwise, [21, 41, 61, 77])
  tab = results_of(book)
  expect rows(tab)[0].ends_with(" −1.8%/s") and rows(tab)[3].ends_with(" −7.4%/s")
  expect headline(tab) == ["Your answers don’t make a curve"]
  expect figures(tab).is_empty() and tab.count(css(".curve")) == 0
}

// The fits start at 6.48, 5.54 and 4.12, where a third allows up to 4.53, up to 5.33 and from 4.13.
test "a curve that would start over a third from the first speed isn't shown, played or offered" {
  (spin, illusion, drifts) = each(
    (Spin.clockwise, [34, 82, 82, 34], "−3.4%/s −8.2%/s −8.2%/s −3.4%/s"),
    (Spin.counterclockwise, [-40, -74, -40, -26], "+4.0%/s +7.4%/s +4.0%/s +2.6%/s"),
    (Spin.clockwise, [62, 10, 26, 40], "−6.2%/s −1.0%/s −2.6%/s −4.0%/s"),
  )
  tab = open_with(measured_at(spin, illusion))
  tab.click("{spin.label} results")
  expect headline(tab) == ["Your answers don’t make a curve"]
  expect figures(tab).is_empty() and tab.count(css(".curve, .replay")) == 0
  expect not tab.is_visible("Hold the snake still")
  expect canceling_drifts(tab) == drifts
  expect tab.count(css(".reading")) == 4
}

// The fit starts at 5.10, where a third allows up to 5.33.
test "a curve that starts within a third of the first speed is shown" {
  tab = results_of(measured_at(:clockwise, [40, 62, 40, 26]))
  expect figures(tab) == ["4.0%/s", "11.7 s", "39 s"]
  expect tab.count(css(".replay")) == 1 and tab.is_visible("Hold the snake still")
}

test "a curve whose direction is in doubt is too close to call, and keeps its table and dots" {
  (spin, illusion, drifts) = each(
    (Spin.clockwise, [9, 1, 1, 1], "−1.0%/s 0.0%/s 0.0%/s 0.0%/s"),
    (Spin.counterclockwise, [-9, -1, -1, -1], "+1.0%/s 0.0%/s 0.0%/s 0.0%/s"),
  )
  var book = Notebook()
  play_session(edit book, spin, illusion)
  tab = open_with(book)
  tab.click("{spin.label} results")
  expect headline(tab) == ["Too close to call"] and tab.has_text(css("hgroup"), "Another session")
  expect tab.has_text(css("hgroup"), "Having no illusion, or one that goes the other way,")
  expect figures(tab).is_empty() and tab.count(css(".curve, .shading, .swatch, .replay")) == 0
  expect not tab.is_visible("Hold the snake still") and tab.is_visible("Refine {spin.name}")
  expect canceling_drifts(tab) == drifts
  expect tab.count(css(".reading")) == 4
}

// This player's one slip is at the second question with this wait.
fn after_a_slip(illusion: [Int], wait: Wait) -> Notebook {
  var book = Notebook()
  loop {
    tally = book.tally(:clockwise)
    trial = tally.next_trial(0)
    slips = not trial.is_check and trial.wait == wait and tally.answers_at(wait).size == 1
    seen = seen_by(illusion, trial)
    reply = trial.reply(:clockwise, if slips { seen.opposite() } else { seen })
    if book.record(reply) != :goes_on { return book }
  }
}

fn steadily(illusion: [Int]) -> Notebook {
  var book = Notebook()
  play_session(edit book, :clockwise, illusion)
  book
}

test "a player whose slip leaves room for an illusion isn't told that they had none" {
  tab = results_of(after_a_slip([15, 3, 1, 1], :at_once))
  expect rows(tab)[0].contains("−2.2%/s and +2.6%/s")
  expect headline(tab) == ["Too close to call"]
  expect tab.is_visible(
    "Your answers leave room for a faint illusion, or for none. "
      + "Another session adds to them, and may settle it."
  )
  expect figures(tab).is_empty() and tab.count(css(".curve, .replay")) == 0
}

test "a steady player with no illusion is told so" {
  tab = results_of(steadily([0, 0, 0, 0]))
  expect rows(tab).count(row => row.contains("−0.2%/s and +0.2%/s")) == 4
  expect headline(tab) == ["The snake didn’t fool you"]
}

test "answers at 1.0% a second on each side rule an illusion out, and one at 1.1 doesn't" {
  (low, high, expected) = each(
    (-10, 10, "The snake didn’t fool you"),
    (-10, 11, "Too close to call"),
    (-11, 10, "Too close to call"),
  )
  book = bracketed(:clockwise, [(low, high), (-2, 2), (-2, 2), (-2, 2)])
  expect headline(results_of(book)) == [expected]
}

test "a half-life at either limit of the fit isn't passed off as a bound" {
  (book, large, likely) = if each(true, false) {
    (steadily([13, 11, 9, 7]), "20.0 s, 66 s", "likely 3.6 or more, likely 12 or more")
  } else {
    (after_a_slip([41, 21, 11, 3], :short), "0.5 s, 2 s", "likely 4.1 or less, likely 14 or less")
  }

  tab = results_of(book)
  expect ranges(tab)[1..].join(", ") == likely and figures(tab)[1..].join(", ") == large
}

test "a lifetime that's over while the table has over a third of the speed left gets no curve" {
  (illusion, drifts) = each(
    ([81, 1, 1, 45], "−8.2%/s 0.0%/s 0.0%/s −4.4%/s"),
    ([77, 1, 1, 25], "−7.4%/s 0.0%/s 0.0%/s −2.6%/s"),
  )
  tab = results_of(steadily(illusion))
  expect canceling_drifts(tab) == drifts
  expect headline(tab) == ["Your answers don’t make a curve"]
  expect figures(tab).is_empty() and tab.count(css(".curve, .replay")) == 0
  expect tab.count(css(".reading")) == 4
}

test "exactly a third of the speed may be left after the lifetime" {
  tab = results_of(steadily([101, 1, 1, 33]))
  expect canceling_drifts(tab) == "−10.2%/s 0.0%/s 0.0%/s −3.4%/s"
  expect figures(tab)[2] == "2 s"
}

test "erasing asks first, and keeps the other direction" {
  spin = each(Spin.clockwise, Spin.counterclockwise)
  book = measured_both_ways()
  tab = open_with(book)
  tab.click("{spin.label} results")
  tab.click("Erase these answers")
  tab.press("escape")
  expect saved_in(tab) == book
  tab.click("Erase these answers")
  tab.click("Erase")
  expect tab.is_visible("Not measured yet") and saved_in(tab).tally(spin).answers.is_empty()
  expect saved_in(tab).tally(spin.opposite()) == book.tally(spin.opposite())
}
