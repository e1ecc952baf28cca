import test_tabs { BrowserTab, css, wait }
import ./visitor { growth_during, measured_both_ways, open_with }

with test_tabs

fn replay_of(spin: Str) -> BrowserTab {
  tab = open_with(measured_both_ways())
  tab.click("{spin} results")
  tab
}

fn readout(tab: BrowserTab) -> Text { tab.texts(css(".readout"))[0] }

test "the seen half moves at the curve's speed, and the real half stays still" {
  // These are each curve's growth from 2 to 3 seconds.
  (spin, expected) = each(("Clockwise", 1.046), ("Counterclockwise", 0.985))
  tab = replay_of(spin)
  tab.type("Seconds after the spin", "1.8")
  tab.click("Play the replay")
  wait(500ms)
  expect growth_during(tab, css(".seen .disc"), 1s).is_near(expected, 0.006)
  expect growth_during(tab, css(".real .disc"), 1s) == 1.0
}

test "the slider stops the replay, and moves the readout and the chart's marker" {
  tab = replay_of("Clockwise")
  wait(1s)
  tab.type("Seconds after the spin", "4")
  wait(2s)
  expect readout(tab) == "The motion adds up: 24% larger after 4.0 s"
  marker = tab.bounding_box(css(".playhead"))
  label = tab.bounding_box(css(".second", text: "4"))
  expect (marker.x + marker.width / 2.0).is_near(label.x + label.width / 2.0, 1.0)

  tab.click("Counterclockwise")
  tab.type("Seconds after the spin", "16")
  expect readout(tab) == "The motion adds up: 10% smaller after 16.0 s"
}

test "the replay goes round again, until it's paused" {
  tab = replay_of("Clockwise")
  wait(18s)
  tab.click("Pause the replay")
  paused_at = readout(tab)
  expect paused_at.contains("after 1.") or paused_at.contains("after 2.")
  wait(2s)
  expect readout(tab) == paused_at
}

test "it waits to be played for someone who asks for less motion" {
  tab = open_with(measured_both_ways())
  tab.set_reduced_motion(true)
  tab.click("Clockwise results")
  wait(2s)
  expect readout(tab) == "The motion adds up: no change after 0.0 s"
}
