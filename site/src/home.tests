import test_tabs { BrowserTab, css, open_blank_tab, wait }
import ./notebook { Notebook }
import ./players { add_answer, play_session, usual_illusion }
import ./visitor { give_answer, in_first_session, open_with }

with test_tabs

test "each card tells how far its own direction has got" {
  var book = Notebook()
  play_session(edit book, :clockwise, usual_illusion)
  play_session(edit book, :clockwise, usual_illusion)
  expect open_with(book).texts(css(".spin")) == [
    "Clockwise Usually leaves a swelling 40 answers in 2 sessions Refine clockwise Clockwise results",
    "Counterclockwise Usually leaves a shrinking Not measured yet Measure counterclockwise",
  ]

  add_answer(edit book, :clockwise, :long, -14, :shrinking)
  expect open_with(book).has_text(css(".spin"), "41 answers in 2 sessions and a bit")
}

test "it says how long a session takes, and that some questions are checks" {
  tab = open_with(Notebook())
  expect tab.has_text(css(".lead"), "about six minutes")
  expect tab.has_text(css(".steps"), "Some questions are easy checks")
}

test "it says how to fix a wrong key" {
  step = open_with(Notebook()).texts(css(".steps li"))[1]
  expect step.starts_with("Say what you see")
  expect step.contains("Wrong key? Press the other within two seconds.")
}

test "a session that's left is offered again" {
  tab = in_first_session(:clockwise)
  give_answer(tab, "up")
  tab.click("Leave")
  expect tab.has_text(css(".spin"), "1 answer so far") and tab.is_visible("Continue clockwise")
}

// How opaque the first screen's picture is, along a line through the paper snake's coils.
fn across_the_snake(tab: BrowserTab) -> List<Int> {
  box = tab.bounding_box(css("canvas"))
  List.filled_by(20, at => {
    tab.color_at(css("canvas"), (box.width * F64(at) / 20.0).floor(), (box.height * 0.4).floor()).a
  })
}

test "the paper snake turns, unless less motion is asked for" {
  is_reduced = each(false, true)
  tab = open_blank_tab()
  tab.set_reduced_motion(is_reduced)
  tab.visit("/")
  tab.set_frame_rate(4)
  at_first = across_the_snake(tab)
  wait(3s)
  expect at_first.has(255) and (across_the_snake(tab) == at_first) == is_reduced
}
