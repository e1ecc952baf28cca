// What one tab does and says when the browser won't save. catching_up.tests adds a second tab.
import test_tabs { BrowserTab, css, role }
import ./notebook { Notebook }
import ./players { play_session, usual_illusion }
import ./visitor {
  answer_check, at_first_question, discard_notice, give_answer, line, open_with, progress, reload,
  said, saved_in, status, unsaved_notice, wait_for_question,
}

with test_tabs

// Returns a session on a phone, whose first answer couldn't be saved.
fn after_a_failed_save() -> BrowserTab {
  tab = open_with(Notebook())
  tab.resize(360, 640)
  tab.set_storage_full(true)
  tab.click("Measure clockwise")
  give_answer(tab, "up")
  tab
}

test "the warning about a failed save covers neither the answer buttons nor the disc" {
  tab = after_a_failed_save()
  wait_for_question(tab)
  warning = tab.bounding_box(role(:alert))
  expect not warning.overlaps(tab.bounding_box(css(".answers")))
  expect not warning.overlaps(tab.bounding_box(css(".disc")))
}

test "each screen that counts answers has a warning, just while a reload would lose some" {
  tab = after_a_failed_save()
  for is_full in [true, false, true] {
    tab.set_storage_full(is_full)
    give_answer(tab, "up")
    for next in ["Pause", "Leave", "Clockwise results", "Continue clockwise"] {
      expect tab.count(css("main [role=alert]"), showing: "Not saved")
        == if is_full { 1 } else { 0 }
      tab.click(next)
    }
  }

  // The refused answers add up like any others.
  expect progress(tab) == "Clockwise · 5 of 24 Not saved"
  expect saved_in(tab).tally(:clockwise).answers.size == 3
}

test "a pause doesn't say that answers are kept when they couldn't be saved" {
  tab = after_a_failed_save()
  tab.press("escape")
  expect not tab.has_text(css(".notice"), "Your answers are kept.")

  tab.set_storage_full(false)
  tab.click("Stare again")
  give_answer(tab, "up")
  tab.press("escape")
  expect tab.has_text(css(".notice"), "Your answers are kept.")
}

test "a change counts when the storage is full, and warns just if it wasn't saved" {
  (is_full_at_answer, is_full_at_change) = each((true, true), (true, false), (false, true))
  tab = at_first_question(:clockwise)
  tab.set_storage_full(is_full_at_answer)
  tab.press("up")
  tab.set_storage_full(is_full_at_change)
  tab.press("down")
  expect line(tab) == "Changed to shrinking." and tab.is_visible("Not saved") == is_full_at_change

  tab.set_storage_full(false)
  give_answer(tab, "up")
  expect said(tab) == "shrinking swelling"
}

test "a discard that couldn't be saved says both things, and a reload brings the session back" {
  var book = Notebook()
  play_session(edit book, :clockwise, usual_illusion, slips: [5], up_to: 9)
  tab = open_with(book)
  tab.set_storage_full(true)
  tab.click("Continue clockwise")
  _ = answer_check(tab, rightly: false)
  expect status(tab) == ["Not measured yet"]
  expect tab.texts(role(:alert)) == [unsaved_notice, discard_notice]

  reload(tab)
  tab.click("Clockwise results")
  expect tab.count(role(:alert)) == 0
    and status(tab) == ["8 answers so far", "Checks: 0 of 1 right"]
  tab.click("Continue clockwise")
  expect progress(tab) == "Clockwise · 10 of 24"
}
