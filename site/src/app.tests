import test_tabs { becomes_true, css, open_blank_tab, open_tab, wait }
import ./helpers/readings { depth, figures }
import ./helpers/steps { move_birds, play, speed_up, touch_tab }

with test_tabs

test "Ruby hangs still until she's flicked, and then comes down" {
  tab = open_tab("/")
  wait(1s)
  expect depth(tab, "Ruby") == 0.0
  tab.click("Flick Ruby")
  wait(4s)
  expect 80.0 < depth(tab, "Ruby") < 100.0
}

test "a bird can be flicked from the keyboard" {
  key = each("enter", "space")
  tab = open_tab("/")
  tab.press_in("Flick Ruby", key)
  wait(1s)
  expect depth(tab, "Ruby") > 10.0
}

// Ruby comes down 44 mm in each of the toy's seconds.
test "each pace runs the toy at the rate that it says" {
  set_time_limit(120s)
  (pace, time) =
    each(("Full speed", 1s), ("Half speed", 2s), ("Slow motion", 8s), ("Very slow motion", 32s))
  tab = open_tab("/")
  tab.set_frame_rate(25)
  tab.click(pace)
  expect tab.attribute(pace, "aria-pressed") == "true"
  tab.click("Flick Ruby")
  wait(time)
  expect 40.0 < depth(tab, "Ruby") < 48.0
}

test "a pause holds everything, until Play or a flick" {
  tab = open_tab("/")
  for resume in ["Play", "Flick Ruby"] {
    tab.click("Pause")
    paused_at = depth(tab, "Olive")
    wait(1s)
    expect depth(tab, "Olive") == paused_at
    tab.click(resume)
    wait(1s)
    expect 10.0 < depth(tab, "Olive") - paused_at < 35.0
  }
}

test "the toy waits for someone who has asked for less motion" {
  tab = open_blank_tab()
  tab.set_reduced_motion(true)
  tab.visit("/")
  wait(1s)
  expect depth(tab, "Dash") == 0.0 and tab.is_visible("Play")
  tab.click("Flick all")
  wait(1s)
  expect depth(tab, "Dash") > 10.0 and depth(tab, "Ruby") > 10.0
}

test "turning a pole over swaps its birds end for end, and leaves the other poles" {
  tab = open_tab("/")
  tab.click("Turn pole 2 over")
  expect (depth(tab, "Bruno"), depth(tab, "Dash"), depth(tab, "Tock")) == (280.0, 440.0, 140.0)
  wait(2s)
  expect depth(tab, "Bruno") > 300.0
  tab.click("Turn all")
  expect depth(tab, "Ruby") == 440.0 and depth(tab, "Dash") < 1.0
}

test "a turned pole's birds end up on its other side, head up" {
  tab = open_tab("/")
  tab.click("Turn pole 1 over")
  wait(1s)
  wood = tab.bounding_box(css("#pole-1 .wood"))
  crest = tab.bounding_box(css("#pole-1 .crest"))
  expect crest.x < wood.x and crest.y > wood.y + wood.height / 2.0
  expect crest.y < tab.bounding_box(css("#pole-1 .tail")).y
}

test "oil lets a hanging bird slide without a flick, and wax doesn't" {
  tab = open_tab("/")
  tab.type("Finish of pole 1", "Waxed")
  wait(1s)
  expect depth(tab, "Ruby") == 0.0
  tab.type("Finish of pole 1", "Oiled")
  wait(3s)
  expect depth(tab, "Ruby") > 439.0
}

test "Keep turning turns a pole once its birds are down, and no other" {
  tab = open_tab("/")
  tab.type("Finish of pole 1", "Oiled")
  wait(3s)
  tab.type("Finish of pole 1", "Bare")
  expect tab.count(css(".turned")) == 0
  tab.click("Keep turning")
  wait(2s)
  expect tab.count(css(".turned")) == 1 and depth(tab, "Ruby") < 50.0
}

test "Line up works from the keyboard, and comes after Turn all" {
  tab = open_tab("/")
  wait(1s)
  tab.focus("Turn all")
  tab.press("tab")
  tab.press(each("enter", "space"))
  wait(1s)
  expect (depth(tab, "Dash"), depth(tab, "Bruno")) == (0.0, 88.0) and tab.is_focused("Line up")
}

test "a scene sets out its own birds and poles, on a fresh tape" {
  tab = open_tab("/")
  speed_up(tab, frame_rate: 60)
  wait(5s)
  tab.type("Wind back", "-1000")
  tab.click("Wood, wax, oil")
  expect tab.has_text(css(".story"), "These three are tuned alike.")
  expect [1, 2, 3].map(which => tab.value("Finish of pole {which}")) == ["bare", "waxed", "oiled"]
  expect tab.count(css(".rider")) == 3 and figures(tab, "Dash")[0] == "0"
  expect tab.is_visible("Pause") and not tab.is_visible("Undo")
}

test "each peck leaves a dent that stays put on the pole, until the pole is turned" {
  tab = open_tab("/")
  wait(2s)
  dents = tab.bounding_boxes(css("#pole-4 .dent"))
  expect "{dents.size}" == figures(tab, "Olive")[0] and dents.size == 3
  wait(500ms)
  expect tab.bounding_boxes(css("#pole-4 .dent"))[0].y.is_near(dents[0].y, 0.1)
  tab.click("Turn pole 4 over")
  expect tab.count(css("#pole-4 .dent")) == 0
}

test "a new dent is level with the beak, whichever way up the pole is" {
  set_time_limit(120s)
  tab = open_tab("/")
  tab.click("A race")
  wait(2s)
  if each(false, true) { tab.click("Turn pole 2 over") }
  wait(1s)
  expect becomes_true(1s, () => tab.count(css("#pole-2 .burst")) == 1)
  beak = tab.bounding_box(css("#pole-2 .beak"))
  dent = tab.bounding_boxes(css("#pole-2 .dent")).last() else panic("there's no dent")
  expect (dent.y - beak.y).abs() < 10.0 and (dent.x - beak.x).abs() < 25.0
}

test "the sound is off until it's asked for, and the toy runs on while it plays" {
  tab = open_tab("/")
  expect tab.attribute("Sound", "aria-pressed") == "false"
  tab.click("Sound")
  wait(2s)
  expect tab.attribute("Sound", "aria-pressed") == "true" and figures(tab, "Olive")[0] == "3"
  expect tab.browser_messages().is_empty()
}

test "a sleeping bird asks for a flick, but not once it has nowhere to go" {
  tab = open_tab("/")
  expect tab.texts(css(".invitation")) == ["Flick me"] and tab.count(css("#pole-1 .eyelid")) == 1
  tab.click("Flick Ruby")
  expect tab.count(css(".invitation, .eyelid")) == 0
  speed_up(tab)
  wait(25s)
  expect tab.count(css(".invitation")) == 0 and tab.count(css("#pole-1 .eyelid")) == 1
}

test "the stage says what to do when every bird is down, or when there are none" {
  tab = open_tab("/")
  play(tab, "Wood, wax, oil", 5s)
  expect not tab.has_text(css(".stage"), "All down.")
  wait(7s)
  expect tab.has_text(css(".stage"), "All down.")
  move_birds(tab, ["Ruby", "Pip", "Olive"], "Put in the box")
  expect tab.is_visible("Drag a bird from the box onto a pole.")
  tab.click("Flick all")
  tab.click("Turn all")
  expect tab.count(css(".rider")) == 0
}

test "a hint that needs a pointer only ever names a button" {
  tab = open_tab("/")
  expect tab.count(css("button[title]")) > 0 and tab.count(css("[title]:not(button)")) == 0
}

test "the page fits a phone, a tablet and a small laptop" {
  tab = open_tab("/")
  for width in [340, 390, 768, 1030, 1070, 1280] {
    tab.resize(width, 800)
    expect not tab.overflows_horizontally(css("html"))
  }
}

test "Line up is beside Flick all on any screen, and a laptop's toolbar is one row" {
  set_time_limit(120s)
  has_touch = each(false, true)
  tab = if has_touch { touch_tab() } else { open_tab("/") }
  for (width, height) in [(340, 700), (390, 800), (768, 800), (1366, 768), (1440, 880)] {
    tab.resize(width, height)
    row = tab.bounding_box("Flick all").y
    expect tab.bounding_box("Line up").y == row and not tab.overflows_horizontally(css(".toolbar"))
    if width > 620 and not has_touch { expect tab.bounding_box("Pause").y == row }
  }
}

test "random use breaks nothing" {
  set_time_limit(120s)
  tab = open_tab("/")
  tab.set_frame_rate(10)
  tab.run_random_steps(120)
}
