import test_tabs { BrowserTab, css, open_tab, wait }
import ./helpers/readings { depth, lit_lamp, number, places_in }
import ./helpers/steps { play }

with test_tabs

// Ruby and her collar weigh 14 g, which is 0.137 N. Her moment of 0.37 g·m presses each rim on with
// 0.363 N, so the two give 0.508 N of friction on bare wood, and 0.109 N on oil.
test "a hanging bird's collar shows the grip and the load that statics gives" {
  tab = open_tab("/")
  tab.click("Choose Ruby")
  wait(1s)
  expect lit_lamp(tab) == "Jammed" and tab.texts(css(".force")) == ["0.51 N", "0.14 N"]
  expect tab.attribute(css(".walls"), "transform") == "rotate(4.58)"
  expect tab.attribute(css("#pole-1 .collar"), "transform") == "rotate(4.58)"
  expect number(tab, css(".bore"), "width").is_near(8.8, 1e-9)

  // With the bird's weight on the right, the upper left rim and the lower right one bite.
  expect tab.count(css(".bite[cx='-4'][cy='-5'], .bite[cx='4'][cy='5']")) == 2
}

test "the magnifier follows a change that's made during a pause" {
  tab = open_tab("/")
  tab.click("Choose Ruby")
  tab.click("Pause")
  tab.type("Finish of pole 1", "Oiled")
  expect lit_lamp(tab) == "Scraping" and tab.texts(css(".force")) == ["0.11 N", "0.14 N"]
}

// The right rim bites at the bottom when the collar is tilted clockwise, and otherwise at the top.
fn bites_match_tilt(tab: BrowserTab) -> Bool {
  is_clockwise = not (tab.attribute(css(".walls"), "transform") else "").has('-')
  number(tab, css(".bite[cx='4']"), "cy") == if is_clockwise { 5.0 } else { -5.0 }
}

test "the grain in the lens goes up by as much as the collar has come down" {
  tab = open_tab("/")
  tab.click("Flick Ruby")
  wait(600ms)
  fallen = depth(tab, "Ruby")
  expect 5.0 < fallen < 24.0
  expect tab.attribute(css(".grain"), "transform") == "translate(0 -{fallen.to_fixed(2)})"
}

test "in slow motion, the bird keeps still while it's called jammed, and bites unless it's loose" {
  set_time_limit(120s)
  tab = open_tab("/")
  tab.click("Choose Olive")
  wait(1s)
  tab.click("Very slow motion")
  var seen = Set<Text>()
  for _ in 0..160 {
    (lamp, before) = (lit_lamp(tab), depth(tab, "Olive"))
    wait(50ms)
    if lit_lamp(tab) != lamp { continue }
    seen.add(lamp)
    expect tab.count(css(".bite")) == if lamp == "Loose" { 0 } else { 2 }
    if lamp == "Jammed" {
      expect depth(tab, "Olive") == before and bites_match_tilt(tab)
    }
  }

  expect seen.has("Jammed") and seen.has("Scraping") and seen.has("Loose")
}

// She leans 0.08 + 0.0907 radians, which is 0.3487 of the 0.878 that the chart's 60 units cover.
test "the chart of a hanging bird is a level line, which ends at the right" {
  tab = open_tab("/")
  tab.click("Choose Ruby")
  wait(2s)
  expect tab.count(css(".swings polyline")) == 1
  points = tab.attribute(css(".swings .hold-jammed"), "points") else ""
  expect points.starts_with("0,23.8 1,23.8 ") and points.ends_with(" 199,23.8 ")
}

test "a bird in the box has a collar to see, but no pole and no forces" {
  tab = open_tab("/")
  expect tab.count(css(".magnifier .wood")) == 1
  tab.click("Choose Hush")
  expect tab.count(css(".magnifier .wood, .force, .bite")) == 0 and tab.count(css(".walls")) == 1
  expect tab.has_text(css(".magnifier"), "Hush is in the box.")
}

// Olive pecks every 218.5 ms, which is 87.4 of the chart's 200 units.
test "the chart has a dot for each peck, and none for Hush's near misses" {
  tab = open_tab("/")
  tab.click("Choose Olive")
  wait(3s)
  dots = places_in(tab.attribute(css(".swings .pecks"), "d") else "")
  expect dots.size >= 2 and (dots[1] - dots[0]).is_near(87.4, 1.0)
  tab.click("Traffic jam")
  tab.click("Choose Hush")
  wait(2s)
  expect tab.count(css(".swings polyline")) > 8 and tab.attribute(css(".swings .pecks"), "d") == ""
}

test "a bird that oil has let slide to the stand is said to be resting there" {
  tab = open_tab("/")
  play(tab, "Wood, wax, oil")
  tab.click("Choose Olive")
  wait(8s)
  expect depth(tab, "Olive") == 440.0 and lit_lamp(tab) == "Resting"
}

test "the gauges say what they measure, without a pointer to rest on them" {
  tab = open_tab("/")
  expect tab.texts(css(".gauge small"))
    == ["the most friction can bear", "what it takes to stop it"]
}
