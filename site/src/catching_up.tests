// What becomes of changes that the browser refused, once another tab has saved.
import json
import random
import test_tabs { BrowserTab, css, role }
import ./answer { Motion, Spin, Wait }
import ./notebook { Notebook }
import ./players { add_answer, play_session, usual_illusion }
import ./visitor {
  another_tab, give_answer, open_with, reload, said, saved_in, seconds_showing, seconds_staring,
  start_session, unsaved_notice, use_small_window, wait_for_question,
}

with test_tabs

// Returns a tab whose one clockwise answer was refused, and which is paused. There's room again.
fn after_a_refusal(take tab: BrowserTab) -> BrowserTab {
  tab.set_storage_full(true)
  start_session(tab, :clockwise)
  give_answer(tab, "up")
  tab.press("escape")
  expect tab.is_visible("Not saved")
  tab.set_storage_full(false)
  tab
}

fn answer_elsewhere(spin: Spin, keys: [Str]) {
  tab = another_tab()
  start_session(tab, spin)
  for key in keys { give_answer(tab, key) }

  tab.close()
}

fn answer_twice_and_leave(tab: BrowserTab) {
  tab.click("Stare again")
  for _ in 0..2 { give_answer(tab, "down") }
  expect not tab.is_visible("Not saved")
  tab.click("Leave")
}

fn expect_counts(tab: BrowserTab, clockwise: Str, counterclockwise: Str) {
  expect tab.texts(css(".spin p"))
    == ["Usually leaves a swelling {clockwise}", "Usually leaves a shrinking {counterclockwise}"]
}

fn notice(spin: Spin) -> Text {
  "Another tab changed your {spin.name} answers, so this tab’s unsaved ones were dropped."
}

test "a refused answer is saved with the next, beside another tab's in the other direction" {
  tab = after_a_refusal(another_tab())
  answer_elsewhere(:counterclockwise, ["up"])
  answer_twice_and_leave(tab)
  for _ in 0..2 {
    expect_counts(tab, "3 answers so far", "1 answer so far")
    expect tab.count(role(:alert)) == 0 and said(tab) == "swelling shrinking shrinking"
    tab.reload()
  }
}

test "a refused answer gives way to another tab's in the same direction, with a notice" {
  (key, seen) = each(("up", "swelling"), ("down", "shrinking"))
  tab = after_a_refusal(another_tab())
  answer_elsewhere(:clockwise, [key])
  answer_twice_and_leave(tab)
  expect_counts(tab, "3 answers so far", "Not measured yet")
  expect said(tab) == "{seen} shrinking shrinking"
  for next in ["Clockwise results", "Counterclockwise", "Back to the start"] {
    expect tab.texts(role(:alert)) == [notice(:clockwise)]
    tab.click(next)
  }

  tab.reload()
  expect_counts(tab, "3 answers so far", "Not measured yet")
  expect tab.count(role(:alert)) == 0
}

test "catching up doesn't bring back answers that another tab has erased" {
  var book = Notebook()
  play_session(edit book, :clockwise, usual_illusion, up_to: 6)
  expect book.tally(:clockwise).answers.size == 5
  tab = after_a_refusal(open_with(book))
  other = another_tab()
  for button in ["Clockwise results", "Erase these answers", "Erase"] { other.click(button) }

  answer_twice_and_leave(tab)
  expect_counts(tab, "2 answers so far", "Not measured yet")
  expect tab.texts(role(:alert)) == [notice(:clockwise)] and said(tab) == "shrinking shrinking"
}

test "refused answers in both directions give way one direction at a time" {
  set_time_limit(120s)
  tab = another_tab()
  tab.set_storage_full(true)
  for spin in [Spin.counterclockwise, Spin.clockwise] {
    start_session(tab, spin)
    give_answer(tab, "up")
    tab.click("Leave")
  }

  tab.set_storage_full(false)
  answer_elsewhere(:counterclockwise, ["up", "up"])
  expect tab.texts(role(:alert)) == [unsaved_notice, notice(:counterclockwise)]
  expect_counts(tab, "1 answer so far", "2 answers so far")

  answer_elsewhere(:clockwise, ["up", "up", "up"])
  expect tab.texts(role(:alert)) == [notice(:clockwise), notice(:counterclockwise)]
  expect_counts(tab, "3 answers so far", "2 answers so far")
}

// A plain model of one direction: what's saved, and what the tab has instead if it was refused.
data Direction {
  saved: List<Motion> = [],
  refused: List<Motion>? = none,
  was_dropped: Bool = false,
}

fn Direction.shown(self) -> List<Motion> { @refused else @saved }

// The other tab gives an answer, or erases some.
fn change_elsewhere(
  tab: BrowserTab,
  edit model: Direction,
  spin: Spin,
  erases: Bool,
  is_heard: Bool,
) {
  var book = saved_in(tab)
  if erases and not model.saved.is_empty() {
    book.erase(spin)
    model.saved.clear()
  } else {
    add_answer(edit book, spin, :long, 0, :swelling)
    model.saved.push(:swelling)
  }

  tab.store(:local, "notebook", json.encode(book), is_heard: is_heard)
  if model.refused.take() is not none { model.was_dropped = true }
}

fn expect_as_modeled(tab: BrowserTab, models: [Direction]) {
  var alerts = List<Text>()
  for at, spin in Spin.all {
    model = models[at]
    expect saved_in(tab).tally(spin).answers.map(it => it.seen) == model.saved
    count = model.shown().size.with_noun("answer", "answers")
    expect tab.texts(css(".spin p"))[at]
      .ends_with(if model.shown().is_empty() { "Not measured yet" } else { " {count} so far" })
    if model.was_dropped { alerts.push(notice(spin)) }
  }

  expect tab.texts(role(:alert)).filter(it => not it.starts_with("Not saved")) == alerts
  expect tab.has_text(css("main"), "Not saved") == models.any(it => it.refused is not none)
}

test "whatever two tabs do and the browser refuses, what's saved and shown follows a plain model" {
  set_time_limit(180s)
  var rng = random.new(each(1..=6)), models = [Direction {}, Direction {}]
  tab = open_with(Notebook())
  use_small_window(tab)
  for _ in 0..12 {
    (at, other_at) = (rng.below(2), rng.below(2))
    (spin, other_spin) = (Spin.all[at], Spin.all[other_at])

    // Erasing at four answers keeps the checks out of it.
    erases = models[at].shown().size >= if rng.below(4) == 0 { 1 } else { 4 }
    is_full = rng.below(2) == 0
    tab.set_storage_full(is_full)
    if erases {
      for button in ["{spin.label} results", "Erase these answers"] { tab.click(button) }
    } else {
      start_session(tab, spin)
      wait_for_question(tab)
    }

    // The other tab may save at the last moment, unheard.
    if rng.below(5) == 0 {
      change_elsewhere(tab, edit models[other_at], other_spin, rng.below(3) == 0, false)
    }

    seen = Motion.all[rng.below(2)]
    tab.click(if erases { "Erase" } else { seen.label })
    tab.click(if erases { "Back to the start" } else { "Leave" })
    now: List<Motion> = if erases { [] } else { models[at].shown() + [seen] }
    models[at].refused = if now == models[at].saved { none } else { now }
    if not is_full {
      for edit model in models { model.saved = model.refused.take() else model.saved }
    }

    expect_as_modeled(tab, models)
    if rng.below(3) == 0 {
      change_elsewhere(tab, edit models[other_at], other_spin, rng.below(3) == 0, true)
      expect_as_modeled(tab, models)
    }

    if rng.below(8) == 0 {
      reload(tab)
      for edit model in models { model = Direction { saved: model.saved } }
      expect_as_modeled(tab, models)
    }
  }
}

// The two answers can be exactly alike, so the tally alone can't tell whose it is.
test "changing a refused answer never alters the one that another tab saved in its place" {
  tab = open_with(Notebook())
  start_session(tab, :clockwise)
  tab.set_storage_full(true)
  _ = seconds_staring(tab)
  waited = seconds_showing(tab, "Still scales")
  give_answer(tab, "up")

  var book = Notebook()
  delay = Wait.all.first_where(it => it.seconds == waited) else panic("that's no wait")
  add_answer(edit book, :clockwise, delay, -22, :swelling)
  tab.set_storage_full(false)
  tab.store(:local, "notebook", json.encode(book), is_heard: each(true, false))
  tab.press("down")
  expect saved_in(tab) == book and not tab.has_text(css("footer"), "Changed")
  tab.click("Leave")
  expect tab.texts(role(:alert)) == [notice(:clockwise)]
}

test "a refused answer can still be changed after another tab saves the other direction" {
  tab = open_with(Notebook())
  start_session(tab, :clockwise)
  tab.set_storage_full(true)
  give_answer(tab, "up")

  var book = Notebook()
  add_answer(edit book, :counterclockwise, :long, 22, :swelling)
  tab.set_storage_full(false)
  tab.store(:local, "notebook", json.encode(book), is_heard: each(true, false))
  tab.press("down")
  expect said(tab) == "shrinking" and tab.count(role(:alert)) == 0
  expect saved_in(tab).tally(:counterclockwise) == book.tally(:counterclockwise)
}
