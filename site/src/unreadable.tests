// What the player is told when the saved answers can't be read.
import json
import test_tabs { BrowserTab, css, open_blank_tab, role, wait }
import ./answer { Spin }
import ./notebook { Notebook }
import ./visitor { measured_both_ways, open_with, saved_in, wait_for_question }

with test_tabs

fn open_on(text: Str?) -> BrowserTab {
  tab = open_blank_tab()
  if text is some(saved) { tab.store(:local, "notebook", saved) }
  tab.visit("/")
  tab.set_frame_rate(4)
  tab
}

fn warns(tab: BrowserTab) -> Bool {
  tab.texts(role(:alert))
    .has("Your saved answers couldn’t be read. Measuring will start a new tally.")
}

fn give_one_answer(tab: BrowserTab, start: Str) {
  tab.click(start)
  wait_for_question(tab)
  tab.press("up")
  tab.click("Leave")
}

test "the warning stays, and the text is untouched, until an answer replaces it" {
  tab = open_on("oops")
  expect warns(tab)
  tab.click("See the illusion first")
  wait(33s)
  expect tab.is_visible("It never moved")
  tab.reload()
  expect warns(tab) and tab.stored(:local, "notebook") == "oops"

  give_one_answer(tab, "Measure clockwise")
  expect not warns(tab) and tab.texts(css(".spin"))[0].contains(" 1 answer so far ")
  expect tab.stored(:local, "notebook.unread") == "oops"
  tab.reload()
  expect not warns(tab)
}

test "there's no warning on a first visit, or once everything has been erased" {
  expect not warns(open_on(none))

  tab = open_with(measured_both_ways())
  for spin in Spin.all {
    tab.click("{spin.label} results")
    tab.click("Erase these answers")
    tab.click("Erase")
    tab.click("Back to the start")
  }

  expect tab.count(css(".spin"), showing: "Not measured yet") == 2 and not warns(tab)
  tab.reload()
  expect not warns(tab)
}
