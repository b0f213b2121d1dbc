// The tape on the page, and its sound.
import test_tabs { BrowserTab, css, open_tab, wait }
import ./helpers/readings { depth, figures, marks }
import ./helpers/steps { speed_up }

with test_tabs

// How many degrees Olive is drawn leaning. Her beak is on the pole at -10.2.
fn olives_lean(tab: BrowserTab) -> F64 {
  transform = tab.attribute(css("#pole-4 .carving"), "transform") else ""
  (transform.strip_prefix("rotate(") else "").cut(' ').0.to_float() else panic("Olive has no lean")
}

test "a mark appears each time that the drawn beak comes to the pole, and at no other time" {
  set_time_limit(120s)
  tab = open_tab("/")
  wait(1s)
  tab.click("Slow motion")
  var pecks_seen = 0, marked = marks(tab, "Olive").size, leans = [0.0, olives_lean(tab)]
  at_first = marked
  for _ in 0..440 {
    wait(16ms)
    (lean, now_marked) = (olives_lean(tab), marks(tab, "Olive").size)
    if now_marked > marked { expect now_marked == marked + 1 and lean < -9.8 }
    if lean == leans[1] { continue }
    if leans[1] < -9.8 and leans[1] < min(leans[0], lean) { pecks_seen += 1 }
    leans = [leans[1], lean]
    marked = now_marked
  }

  expect pecks_seen == 4 and marked - at_first == 4
  expect figures(tab, "Olive")[0] == "{marked}"
}

test "the figures agree with the spacing of the marks and with how far the bird is drawn to fall" {
  tab = open_tab("/")
  speed_up(tab, frame_rate: 60)
  wait(3s)
  before = depth(tab, "Olive")

  // Olive pecks every 218.5 ms, so this is ten pecks, and each is 43.7 units along the tape.
  wait(2185ms)
  expect (depth(tab, "Olive") - before).is_near(101.9, 2.0)
  drawn = marks(tab, "Olive")
  expect drawn.size == 18 or drawn.size == 19
  for i in 1..drawn.size { expect (drawn[i] - drawn[i - 1]).is_near(43.7, 0.2) }
  expect figures(tab, "Olive")[1..] == ["4.6", "10.2"]
}

test "a bird that hasn't pecked has a blank lane" {
  tab = open_tab("/")
  expect tab.is_disabled("Wind back")
  wait(3s)
  for name in ["Ruby", "Hush"] {
    expect marks(tab, name).is_empty() and figures(tab, name) == ["0", "–", "–"]
  }
}

test "a bird keeps its marks when it's put away, and gains none" {
  tab = open_tab("/")
  wait(2s)
  tab.click("Inspect Olive")
  tab.click("Put in the box")
  wait(2s)
  expect marks(tab, "Olive").size == 3 and figures(tab, "Olive") == ["3", "–", "–"]
}

test "a bird keeps its marks when it's flicked, tuned, moved, refinished or turned over" {
  tab = open_tab("/")
  wait(2s)
  tab.click("Pause")
  tab.click("Inspect Olive")
  marked = marks(tab, "Olive")
  expect marked.size == 3

  tab.type("Spring", "90")
  tab.type("Finish of pole 4", "Waxed")
  for button in ["Hang on pole 1", "Put in the box", "Hang on pole 4", "Flick", "Turn all"] {
    tab.click(button)
    expect marks(tab, "Olive") == marked and figures(tab, "Olive")[0] == "3"
  }
}

test "winding back pauses the toy and shows the tape as it was, until Play" {
  tab = open_tab("/")
  speed_up(tab, frame_rate: 60)
  wait(7s)
  now = figures(tab, "Olive")[0].to_int() else 0
  tab.type("Wind back", "-4400")
  wait(1s)
  expect tab.texts(css(".ruler span")) == ["1 s", "2 s", "3 s", "4 s"]
  expect figures(tab, "Olive") == ["{now - 10}", "4.6", "10.2"]

  tab.click("Play")
  wait(200ms)
  expect tab.value("Wind back") == "0" and tab.texts(css(".ruler span")).last() == "7 s"
}

test "the last marks stay in view when every bird is down, and winding back finds their rhythm" {
  tab = open_tab("/")
  speed_up(tab)
  wait(25s)
  expect depth(tab, "Tock") > 439.0 and marks(tab, "Tock").size > 10
  expect figures(tab, "Tock")[1] == "–"
  tab.type("Wind back", "-6000")
  expect figures(tab, "Tock")[1] == "6.7"
}

test "the sound is off until it's asked for, and the toy runs on while it plays" {
  tab = open_tab("/")
  expect tab.attribute("Sound", "aria-pressed") == "false"
  tab.click("Sound")
  wait(2s)
  expect tab.attribute("Sound", "aria-pressed") == "true" and figures(tab, "Olive")[0] == "3"
  expect tab.browser_messages().is_empty()
}
