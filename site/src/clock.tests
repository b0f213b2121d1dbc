// How fast the toy runs, and when it's paused.
import test_tabs { open_blank_tab, open_tab, wait }
import ./helpers/readings { depth }

with test_tabs

// Ruby comes down 44 mm in each of the toy's seconds.
test "each pace runs the toy at the rate that it says" {
  set_time_limit(120s)
  (pace, time) =
    each(("Full speed", 1s), ("Half speed", 2s), ("Slow motion", 8s), ("Very slow motion", 32s))
  tab = open_tab("/")
  tab.set_frame_rate(25)
  tab.click(pace)
  expect tab.attribute(pace, "aria-pressed") == "true"
  tab.click("Flick Ruby")
  wait(time)
  expect 40.0 < depth(tab, "Ruby") < 48.0
}

test "a pause holds everything, until Play or a flick" {
  tab = open_tab("/")
  for resume in ["Play", "Flick Ruby"] {
    tab.click("Pause")
    paused_at = depth(tab, "Olive")
    wait(1s)
    expect depth(tab, "Olive") == paused_at
    tab.click(resume)
    wait(1s)
    expect 10.0 < depth(tab, "Olive") - paused_at < 35.0
  }
}

test "the toy waits for someone who has asked for less motion" {
  tab = open_blank_tab()
  tab.set_reduced_motion(true)
  tab.visit("/")
  wait(1s)
  expect depth(tab, "Dash") == 0.0 and tab.is_visible("Play")
  tab.click("Flick all")
  wait(1s)
  expect depth(tab, "Dash") > 10.0 and depth(tab, "Ruby") > 10.0
}
