// What a visitor does and sees, for the page tests to share.
import json
import math { tau }
import test_tabs { BrowserTab, becomes_true, css, open_blank_tab, role, wait }
import ./answer { Spin }
import ./notebook { Notebook }
import ./players { play_session, usual_illusion }

// So few frames make minutes of staring quick to test.
pub const frames_a_second = 4

pub fn open_with(book: Notebook) -> BrowserTab { open_with_text(json.encode(book)) }

// With no text, it's a first visit.
pub fn open_with_text(text: Str?) -> BrowserTab {
  tab = open_blank_tab()
  if text is some(saved) { tab.store(:local, "notebook", saved) }
  tab.visit("/")
  tab.set_frame_rate(frames_a_second)
  tab
}

// It shares the storage of any tab that's open already.
pub fn another_tab() -> BrowserTab {
  tab = open_with_text(none)
  use_small_window(tab)
  tab
}

// A small disc is quicker to paint.
pub fn use_small_window(tab: BrowserTab) { tab.resize(360, 640) }

pub fn reload(tab: BrowserTab) {
  tab.reload()
  tab.set_frame_rate(frames_a_second)
}

// Presses the first screen's button, whether that says "Measure", "Continue" or "Refine".
pub fn start_session(tab: BrowserTab, spin: Spin) {
  tab.click(css(".spin[aria-label={spin.label}] .primary"))
}

pub fn in_first_session(spin: Spin) -> BrowserTab {
  tab = open_with(Notebook())
  tab.click("Measure {spin.name}")
  tab
}

pub fn at_first_question(spin: Spin) -> BrowserTab {
  tab = in_first_session(spin)
  wait_for_question(tab)
  tab
}

pub fn continuing(book: Notebook) -> BrowserTab {
  tab = open_with(book)
  tab.click("Continue clockwise")
  tab
}

pub fn results_of(book: Notebook) -> BrowserTab {
  tab = open_with(book)
  tab.click("Clockwise results")
  tab
}

pub fn saved_in(tab: BrowserTab) -> Notebook {
  json.decode<Notebook>(tab.stored(:local, "notebook") else panic("nothing was saved"))
}

// The clockwise answers that are saved, as in "swelling shrinking".
pub fn said(tab: BrowserTab) -> Text {
  saved_in(tab).tally(:clockwise).answers.map(it => it.seen.name).join(" ")
}

// What a session shows above its disc, and below it.
pub fn progress(tab: BrowserTab) -> Text { only_text(tab, css(".progress")) }
pub fn line(tab: BrowserTab) -> Text { only_text(tab, css("footer p")) }

pub const stare_line = "Look the snake in the eye."

fn only_text(tab: BrowserTab, target: Str) -> Text {
  expect tab.count(target) == 1
  tab.texts(target)[0]
}

// What the results show, from the top.
pub fn status(tab: BrowserTab) -> List<Text> { tab.texts(css(".status-line span")) }
pub fn headline(tab: BrowserTab) -> List<Text> { tab.texts(css("h1")) }
pub fn figures(tab: BrowserTab) -> List<Text> { tab.texts(css(".figures dt + dd")) }
pub fn ranges(tab: BrowserTab) -> List<Text> { tab.texts(css(".range")) }
pub fn rows(tab: BrowserTab) -> List<Text> { tab.texts(css("tbody tr")) }

pub const unsaved_notice =
  "Not saved. This browser refused your latest changes, so they’ll be lost "
    + "if you close or reload the page."

pub const discard_notice = "That session was discarded, because you missed two easy checks. "
  + "Press ↑ for swelling and ↓ for shrinking."

// Waits for the disc with this label to go, and returns the whole seconds that it took.
pub fn seconds_showing(tab: BrowserTab, label: Str) -> Int {
  start = Clock.now()
  expect becomes_true(30s, () => tab.count(role(:img, label)) == 0)
  ((Clock.now() - start).ms() + 400) / 1000
}

pub fn seconds_staring(tab: BrowserTab) -> Int {
  seconds_showing(tab, "A snake coiled in a spiral")
}

// One button by itself only offers to change the last answer.
pub fn wait_for_question(tab: BrowserTab) {
  expect becomes_true(40s, () => tab.is_enabled("Swelling") and tab.is_enabled("Shrinking"))
}

pub fn are_both_disabled(tab: BrowserTab) -> Bool {
  tab.is_disabled("Swelling") and tab.is_disabled("Shrinking")
}

pub fn give_answer(tab: BrowserTab, key: Str) {
  wait_for_question(tab)
  tab.press(key)
}

// Sits through a check, and gives the right answer or the wrong one. It fails unless the rings come
// after four seconds, and are painted drifting at 25% a second. Returns whether they swelled.
pub fn answer_check(tab: BrowserTab, rightly: Bool) -> Bool {
  _ = seconds_staring(tab)
  expect seconds_showing(tab, "Still scales") == 4
  per_second = growth_during(tab, css(".disc"), 250ms).ln() / 0.25
  expect per_second.abs().is_near(0.25, 0.02)
  give_answer(tab, if (per_second > 0.0) == rightly { "up" } else { "down" })
  per_second > 0.0
}

// Plays the 24 questions of a first clockwise session with the usual player's keys. At the
// questions in `changed_slips`, the wrong key comes a second earlier.
pub fn play_usual_session(tab: BrowserTab, changed_slips: [Int] = []) {
  var keys_by_wait = Map<Int, List<Text>>()
  keys_by_wait[0] = ["up", "up", "down", "up", "up"]
  keys_by_wait[2] = ["up", "down", "up", "up", "down"]
  keys_by_wait[4] = ["up", "down", "down", "up", "up"]
  keys_by_wait[8] = ["down", "up", "up", "down", "down"]

  for question in 1..=24 {
    label = "Clockwise · {question} of 24"
    expect progress(tab) == label and tab.is_visible(label)
    if question is 5 | 10 | 15 | 20 {
      _ = answer_check(tab, rightly: true)
      continue
    }

    _ = seconds_staring(tab)
    key = keys_by_wait.get_or_insert(seconds_showing(tab, "Still scales"), []).remove(0)
    wait_for_question(tab)
    if changed_slips.has(question) {
      tab.press(if key == "up" { "down" } else { "up" })
      wait(1s)
    }

    tab.press(key)
  }
}

// How many times wider one band of a disc gets in this time, as measured in the painted pixels.
pub fn growth_during(tab: BrowserTab, disc: Str, time: Duration) -> F64 {
  center = (tab.bounding_box(disc).width / 2.0).floor()
  before = edge_beyond(tab, disc, center, center * 0.5)
  wait(time)
  edge_beyond(tab, disc, center, before * 0.9) / before
}

// The first radius past `from`, to the right of the center, at which dark gives way to light.
fn edge_beyond(tab: BrowserTab, disc: Str, center: F64, from: F64) -> F64 {
  var radius = from.floor()
  var inner = tab.color_at(disc, center + radius, center).g
  loop {
    outer = tab.color_at(disc, center + radius + 1.0, center).g
    if inner < 160 <= outer { return radius + F64(160 - inner) / F64(outer - inner) }
    (radius, inner) = (radius + 1.0, outer)
  }
}

// How many degrees clockwise the snake turns in this time, as measured in the painted pixels.
pub fn turn_during(tab: BrowserTab, time: Duration) -> Int {
  before = edge_angle(tab)
  wait(time)
  (edge_angle(tab) - before + 180).floor_mod(360) - 180
}

// Going clockwise round the disc, the angle at which the snake gives way to the paper.
fn edge_angle(tab: BrowserTab) -> Int {
  center = tab.bounding_box(css(".disc")).width / 2.0
  is_light = List.filled_by(36, step => {
    angle = tau * F64(step) / 36.0
    (x, y) = (center * (1.0 + 0.6 * angle.cos()), center * (1.0 + 0.6 * angle.sin()))
    tab.color_at(css(".disc"), x.floor(), y.floor()).g >= 160
  })

  for step in 0..36 {
    if is_light[step] and not is_light[(step + 35) % 36] { return step * 10 }
  }

  panic("there's no snake on the disc")
}

// After a clockwise spin, this player's speeds come out as 8.2, 5.0, 3.4 and 1.0% a second. After a
// counterclockwise one they're −4.0, −1.8, −1.0 and 0.0.
pub fn measured_both_ways() -> Notebook {
  var book = Notebook()
  play_session(edit book, :clockwise, usual_illusion)
  play_session(edit book, :counterclockwise, [-41, -19, -9, -1])
  book
}
