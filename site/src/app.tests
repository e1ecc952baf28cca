import test_tabs { css, wait }
import ./visitor { measured_both_ways, open_with, wait_for_question }

with test_tabs

test "every screen fits a phone, and the disc keeps its place all through a question" {
  (width, height) = each((360, 640), (740, 360))
  tab = open_with(measured_both_ways())
  tab.resize(width, height)
  expect not tab.overflows_horizontally(css("html"))
  tab.click("Counterclockwise results")
  expect not tab.overflows_horizontally(css("html"))
  expect tab.bounding_box("Back to the start").y >= 0.0

  tab.click("Refine counterclockwise")
  wait(1s)
  disc = tab.bounding_box(css(".disc"))
  expect disc.width >= 320.0 and not tab.overflows_horizontally(css("html"))
  wait_for_question(tab)
  expect tab.bounding_box(css(".disc")) == disc
  button = tab.bounding_box("Swelling")
  expect button.y + button.height <= F64(height) and not button.overlaps(disc)
}

test "the snake shows in a laptop's window at 400% zoom" {
  tab = open_with(measured_both_ways())
  tab.resize(320, 256)
  tab.click("Refine counterclockwise")
  for _ in 0..2 {
    disc = tab.bounding_box(css(".disc"))
    expect disc.width >= 160.0 and disc.y >= 0.0 and disc.y + disc.height <= 256.0
    tab.press("escape")
    tab.click("Stare again")
  }
}

test "in a window of any shape, the whole disc shows, and nothing is cut off or covered" {
  set_time_limit(120s)
  tab = open_with(measured_both_ways())
  tab.click("Refine counterclockwise")
  wait_for_question(tab)
  for is_paused in [false, true] {
    if is_paused { tab.press("escape") }
    for width in [320, 360, 430, 540, 568, 740, 1280] {
      for height in [256, 320, 480, 481, 800] {
        tab.resize(width, height)
        expect not tab.overflows_horizontally(css("html"))
        middle = tab.bounding_box(css(if is_paused { ".notice" } else { ".disc" }))
        for bar in tab.bounding_boxes(css("header, footer")) { expect not bar.overlaps(middle) }
        if not is_paused {
          expect middle.width >= 160.0 and middle.y >= 0.0
          expect middle.y + middle.height <= F64(height)
        }
      }
    }
  }
}

test "nothing that's pressed at random breaks the page" {
  set_time_limit(120s)
  open_with(measured_both_ways()).run_random_steps(60)
}
