// What the birds and poles do on the page, when they're flicked, turned over or refinished.
import test_tabs { becomes_true, css, open_tab, wait }
import ./helpers/readings { depth, figures }
import ./helpers/steps { move_birds, play, speed_up }

with test_tabs

test "Ruby hangs still until she's flicked, and then comes down" {
  tab = open_tab("/")
  wait(1s)
  expect depth(tab, "Ruby") == 0.0
  tab.click("Flick Ruby")
  wait(4s)
  expect 80.0 < depth(tab, "Ruby") < 100.0
}

test "a bird can be flicked from the keyboard" {
  key = each("enter", "space")
  tab = open_tab("/")
  tab.press_in("Flick Ruby", key)
  wait(1s)
  expect depth(tab, "Ruby") > 10.0
}

test "a sleeping bird asks for a flick, but not once it has nowhere to go" {
  tab = open_tab("/")
  expect tab.texts(css(".invitation")) == ["Flick me"] and tab.count(css("#pole-1 .eyelid")) == 1
  tab.click("Flick Ruby")
  expect tab.count(css(".invitation, .eyelid")) == 0
  speed_up(tab)
  wait(25s)
  expect tab.count(css(".invitation")) == 0 and tab.count(css("#pole-1 .eyelid")) == 1
}

test "turning a pole over swaps its birds end for end, and leaves the other poles" {
  tab = open_tab("/")
  tab.click("Turn pole 2 over")
  expect (depth(tab, "Bruno"), depth(tab, "Dash"), depth(tab, "Tock")) == (280.0, 440.0, 140.0)
  wait(2s)
  expect depth(tab, "Bruno") > 300.0
  tab.click("Turn all")
  expect depth(tab, "Ruby") == 440.0 and depth(tab, "Dash") < 1.0
}

test "a turned pole's birds end up on its other side, head up" {
  tab = open_tab("/")
  tab.click("Turn pole 1 over")
  wait(1s)
  wood = tab.bounding_box(css("#pole-1 .wood"))
  crest = tab.bounding_box(css("#pole-1 .crest"))
  expect crest.x < wood.x and crest.y > wood.y + wood.height / 2.0
  expect crest.y < tab.bounding_box(css("#pole-1 .tail")).y
}

test "Keep turning turns a pole once its birds are down, and no other" {
  tab = open_tab("/")
  tab.type("Finish of pole 1", "Oiled")
  wait(3s)
  tab.type("Finish of pole 1", "Bare")
  expect tab.count(css(".turned")) == 0
  tab.click("Keep turning")
  wait(2s)
  expect tab.count(css(".turned")) == 1 and depth(tab, "Ruby") < 50.0
}

test "oil lets a hanging bird slide without a flick, and wax doesn't" {
  tab = open_tab("/")
  tab.type("Finish of pole 1", "Waxed")
  wait(1s)
  expect depth(tab, "Ruby") == 0.0
  tab.type("Finish of pole 1", "Oiled")
  wait(3s)
  expect depth(tab, "Ruby") > 439.0
}

test "each peck leaves a dent that stays put on the pole, until the pole is turned" {
  tab = open_tab("/")
  wait(2s)
  dents = tab.bounding_boxes(css("#pole-4 .dent"))
  expect "{dents.size}" == figures(tab, "Olive")[0] and dents.size == 3
  wait(500ms)
  expect tab.bounding_boxes(css("#pole-4 .dent"))[0].y.is_near(dents[0].y, 0.1)
  tab.click("Turn pole 4 over")
  expect tab.count(css("#pole-4 .dent")) == 0
}

test "a new dent is level with the beak, whichever way up the pole is" {
  set_time_limit(120s)
  tab = open_tab("/")
  tab.click("A race")
  wait(2s)
  if each(false, true) { tab.click("Turn pole 2 over") }
  wait(1s)
  expect becomes_true(1s, () => tab.count(css("#pole-2 .burst")) == 1)
  beak = tab.bounding_box(css("#pole-2 .beak"))
  dent = tab.bounding_boxes(css("#pole-2 .dent")).last() else panic("there's no dent")
  expect (dent.y - beak.y).abs() < 10.0 and (dent.x - beak.x).abs() < 25.0
}

test "the stage says what to do when every bird is down, or when there are none" {
  tab = open_tab("/")
  play(tab, "Wood, wax, oil", 5s)
  expect not tab.has_text(css(".stage"), "All down.")
  wait(7s)
  expect tab.has_text(css(".stage"), "All down.")
  move_birds(tab, ["Ruby", "Pip", "Olive"], "Put in the box")
  expect tab.is_visible("Drag a bird from the box onto a pole.")
  tab.click("Flick all")
  tab.click("Turn all")
  expect tab.count(css(".rider")) == 0
}
