import test_tabs { css, open_tab }

test "the page has its title" with test_tabs {
  expect open_tab("/").texts(css("h1")) == ["Hold the Snake Still"]
}

test "the snake is painted round its amber eye" with test_tabs {
  tab = open_tab("/")
  expect tab.color_at(css(".disc"), 247.0, 240.0).r == 0xf0
}
