// The page as a whole: how it fits a screen, and whether random use can break it.
import test_tabs { css, open_tab }

with test_tabs

test "a hint that needs a pointer only ever names a button" {
  tab = open_tab("/")
  expect tab.count(css("button[title]")) > 0 and tab.count(css("[title]:not(button)")) == 0
}

test "the page fits a phone, a tablet and a small laptop" {
  tab = open_tab("/")
  for width in [340, 390, 768, 1030, 1070, 1280] {
    tab.resize(width, 800)
    expect not tab.overflows_horizontally(css("html"))
  }
}

test "random use breaks nothing" {
  set_time_limit(120s)
  tab = open_tab("/")
  tab.set_frame_rate(10)
  tab.run_random_steps(120)
}
