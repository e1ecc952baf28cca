// What the player is told when the saved answers can't be read.
import json
import test_tabs { BrowserTab, css, role, wait }
import ./answer { Spin }
import ./notebook { Notebook }
import ./visitor {
  at_first_question, give_answer, measured_both_ways, open_with, open_with_text, said, saved_in,
}

with test_tabs

fn warns(tab: BrowserTab) -> Bool {
  tab.texts(role(:alert))
    .has("Your saved answers couldn’t be read. Measuring will start a new tally.")
}

fn give_one_answer(tab: BrowserTab, start: Str) {
  tab.click(start)
  give_answer(tab, "up")
  tab.click("Leave")
}

test "the warning stays, and the text is untouched, until an answer replaces it" {
  tab = open_with_text("oops")
  expect warns(tab)
  tab.click("See the illusion first")
  wait(33s)
  expect tab.is_visible("It never moved")
  tab.reload()
  expect warns(tab) and tab.stored(:local, "notebook") == "oops"

  give_one_answer(tab, "Measure clockwise")
  expect not warns(tab) and tab.texts(css(".spin"))[0].contains(" 1 answer so far ")
  expect tab.stored(:local, "notebook.unread") == "oops"
  tab.reload()
  expect not warns(tab)
}

test "under the warning, both directions start from nothing" {
  tab = open_with_text(`{"clockwise": 3}`)
  expect warns(tab) and tab.count(css(".spin"), showing: "Not measured yet") == 2
}

test "there's no warning on a first visit, or once everything has been erased" {
  expect not warns(open_with_text(none))

  tab = open_with(measured_both_ways())
  for spin in Spin.all {
    tab.click("{spin.label} results")
    tab.click("Erase these answers")
    tab.click("Erase")
    tab.click("Back to the start")
  }

  expect tab.count(css(".spin"), showing: "Not measured yet") == 2 and not warns(tab)
  tab.reload()
  expect not warns(tab)
}

// Each is a real notebook's text with a little cut out or changed, or isn't a notebook at all. The
// whole text is among them, to see the warning go.
fn damaged_texts() -> List<Text> {
  whole = json.encode(measured_both_ways())
  var texts: List<Text> = ["", "null", "\{}", whole.replace("-22", "-251"), whole]
  for at in 0..whole.size - 3 by 151 { texts.push("{whole[..at]}{whole[at + 3..]}") }
  texts
}

test "each screen that could say “Not measured yet” warns just while the text can't be read" {
  set_time_limit(120s)
  is_on_results = each(false, true)
  tab = open_with(measured_both_ways())
  if is_on_results { tab.click("Clockwise results") }
  for text in damaged_texts() {
    // The page hears this as another tab's save.
    tab.store(:local, "notebook", text)
    expect warns(tab) == (json.try_decode<Notebook>(text) is none)
    expect warns(tab) or not tab.has_text(css("main"), "Not measured yet")
    if not is_on_results {
      tab.reload()
      expect warns(tab) == (json.try_decode<Notebook>(text) is none)
    }

    expect tab.stored(:local, "notebook") == text
  }
}

test "the warning outlasts a save that fails, and goes with one that works" {
  tab = open_with_text("oops")
  tab.set_storage_full(true)
  give_one_answer(tab, "Measure clockwise")
  expect warns(tab) and tab.stored(:local, "notebook") == "oops"

  tab.set_storage_full(false)
  give_one_answer(tab, "Continue clockwise")
  expect not warns(tab) and saved_in(tab).tally(:clockwise).answers.size == 2
  expect tab.stored(:local, "notebook.unread") == "oops"
}

test "the warning goes when another tab replaces the text, though this tab's save was refused" {
  tab = open_with_text("oops")
  tab.set_storage_full(true)
  give_one_answer(tab, "Measure clockwise")
  tab.store(:local, "notebook", json.encode(Notebook()))
  expect not warns(tab) and tab.texts(css(".spin"))[0].contains(" 1 answer so far ")
}

test "a change sets aside saved text that has just been damaged, as an answer does" {
  tab = at_first_question(:clockwise)
  tab.press("up")
  tab.store(:local, "notebook", "oops", is_heard: each(true, false))
  tab.press("down")
  expect said(tab) == "shrinking" and tab.stored(:local, "notebook.unread") == "oops"
}
