// Dragging a bird, and what happens while it's held. Scrolling by touch is in swiping.tests.
import test_tabs { BrowserTab, css, open_tab, wait }
import ./bird { Name }
import ./helpers/readings { depth, figures }
import ./helpers/steps { carry, move_birds, paused_tab, play, point, speed_up, touch_tab }
import ./scenes { Scene }

with test_tabs

const stage = "#poles"

test "a bird that's dragged from the box hangs where it's dropped, and waits for a flick" {
  tab = open_tab("/")
  carry(tab, "Choose Ziggy", 1, 300.0)
  expect tab.count(css(".carried")) == 1 and tab.count(css(".landing")) == 1
  tab.pointer_up()
  wait(1s)
  expect depth(tab, "Ziggy").is_near(300.0, 1.5) and tab.has_text("Choose Ziggy", "Pole 1")
  expect tab.count(css(".carried, .landing")) == 0 and tab.texts(css(".workshop h2")) == ["Ziggy"]
}

test "moving a bird on its own pole doesn't flick it, but the next click does" {
  tab = open_tab("/")
  carry(tab, "Flick Ruby", 1, 40.0)
  tab.pointer_up()
  wait(1s)
  expect depth(tab, "Ruby").is_near(40.0, 1.5)
  tab.click("Flick Ruby")
  wait(1s)
  expect depth(tab, "Ruby") > 55.0
}

test "a bird that's dropped on another is stacked against it, where the outline showed" {
  tab = paused_tab()
  carry(tab, "Flick Olive", 2, 170.0)
  expect tab.attribute(css(".landing"), "transform") == "translate(225 326)"
  tab.pointer_up()
  expect depth(tab, "Olive") == 248.0 and depth(tab, "Bruno") == 160.0
}

test "a bird that's dropped in the box is put away, and one that's dropped elsewhere stays" {
  tab = paused_tab()
  tab.drag("Flick Ruby", "Choose Hush")
  tab.drag("Flick Olive", css("h1"))
  expect tab.has_text("Choose Ruby", "In the box") and tab.has_text("Choose Olive", "Pole 4")
}

test "Escape ends a carry, and letting go then does nothing" {
  tab = open_tab("/")
  carry(tab, "Flick Ruby", 4, 300.0)
  tab.press("escape")
  expect tab.count(css(".carried, .landing")) == 0
  tab.pointer_up()
  wait(1s)
  expect depth(tab, "Ruby") == 0.0 and tab.has_text("Choose Ruby", "Pole 1")
}

test "a finger carries a bird too, and a touch that's interrupted leaves it where it was" {
  is_interrupted = each(false, true)
  tab = touch_tab()
  tab.finger_down("Choose Hush", 30.0, 30.0)
  (x, y) = point(1, 300.0)
  tab.finger_move(css(stage), x, y)
  if is_interrupted { tab.cancel_touch() } else { tab.finger_up() }
  expect tab.count(css(".carried")) == 0
  expect tab.has_text("Choose Hush", if is_interrupted { "In the box" } else { "Pole 1" })
}

test "a second finger doesn't steal or drop the bird that the first is carrying" {
  tab = touch_tab()
  tab.finger_down("Choose Hush", 30.0, 30.0)
  (x, y) = point(1, 300.0)
  tab.finger_move(css(stage), x, y)
  tab.finger_down("Choose Ziggy", 30.0, 30.0, finger: 2)
  tab.finger_up(finger: 2)
  expect tab.count(css(".carried .plumage-hush")) == 1
  tab.finger_up()
  expect tab.has_text("Choose Hush", "Pole 1") and tab.has_text("Choose Ziggy", "In the box")
}

test "a held bird is off its pole and makes no mark, while the others peck on" {
  tab = open_tab("/")
  speed_up(tab, frame_rate: 60)
  wait(500ms)
  expect tab.count(css("#pole-4 .dent")) == 1
  carry(tab, "Flick Olive", 1, 300.0)
  pecks_of_pip = figures(tab, "Pip")[0].to_int() else panic("a count is a number")
  wait(2s)
  expect figures(tab, "Olive")[0] == "1" and tab.count(css("#pole-4 .rider, #pole-4 .dent")) == 0
  expect figures(tab, "Pip")[0].to_int() is some(pecks) and pecks > pecks_of_pip
}

test "a held bird doesn't stop the one that was above it" {
  tab = open_tab("/")
  speed_up(tab, frame_rate: 60)
  tab.click("Sleepers")
  carry(tab, "Flick Tock", 2, 400.0)
  wait(5s)
  expect depth(tab, "Ruby").is_near(226.0, 2.0)
}

// What the keyboard can do to the toy while the pointer is busy.
type Meddling = nothing | flick_all | stiffen | turn_over | oil

fn meddle(tab: BrowserTab, meddling: Meddling) {
  match meddling {
    :nothing => {}
    :flick_all => tab.press_in("Flick all", "enter")
    :stiffen => tab.type("Spring", "100")
    :turn_over => tab.press_in("Turn all", "enter")
    :oil => for pole in 1..=4 { tab.type("Finish of pole {pole}", "Oiled") }
  }
}

// Which birds are on each pole and where, their dents, and all that the tape says.
fn goings_on(tab: BrowserTab) -> List<Text> {
  var seen = tab.texts(css(".lane .figure"))
  for pole in 1..=4 {
    seen.push("{tab.count(css("#pole-{pole} .dent"))} dents on pole {pole}")
    for name in tab.texts(css("#pole-{pole} .name")) { seen.push("{name} at {depth(tab, name)}") }
  }

  seen
}

// toy.tests tries this on drawn moves, which are too slow in a browser.
test "whatever is done while a bird is held, the page goes on as it does with that bird in the box" {
  set_time_limit(120s)
  name = Name.all[each(0..Name.all.size)]
  scene = Scene.all[Int(name) % Scene.all.size]
  (holding, boxing) = (open_tab("/"), open_tab("/"))
  for tab in [holding, boxing] {
    play(tab, scene.title)
    tab.click("Choose {name.label}")
  }

  wait(300ms)
  on_pole = "Flick {name.label}"
  handle = if holding.is_visible(on_pole) { on_pole } else { "Choose {name.label}" }
  carry(holding, handle, 1, 480.0)
  boxing.click("Put in the box")
  for meddling in Meddling.all {
    for tab in [holding, boxing] { meddle(tab, meddling) }
    wait(250ms)
    expect goings_on(holding) == goings_on(boxing)
    expect holding.count(css(".carried .plumage-{name.name}")) == 1
  }
}

test "the box and the magnifier say that a held bird is in your hand" {
  (name, handle, home) =
    each(("Olive", "Flick Olive", "Pole 4"), ("Hush", "Choose Hush", "In the box"))
  tab = paused_tab()
  carry(tab, handle, 1, 300.0)
  expect tab.has_text("Choose {name}", "In hand")
  expect tab.has_text(css(".magnifier"), "{name} is in your hand.")
  expect tab.count(css(".places [aria-pressed=true]")) == 0 and tab.is_disabled("Flick")
  tab.press("escape")
  expect tab.has_text("Choose {name}", home) and not tab.has_text(css(".magnifier"), "your hand")
  expect tab.count(css(".places [aria-pressed=true]")) == 1
}

test "a bird goes back to where it was, at rest, however its carry comes to nothing" {
  ending = each("escape", "blur", "elsewhere", "beyond the page")
  tab = paused_tab()
  carry(tab, "Flick Bruno", 4, 300.0)
  expect not tab.is_visible("Flick Bruno")
  match ending {
    "escape" => tab.press("escape")
    "blur" => tab.hide()
    "elsewhere" => {
      tab.hover(css("h1"))
      tab.pointer_up()
    }
    else => {
      tab.resize(1280, 2000)
      tab.point_at(css("main"), 100.0, tab.bounding_box(css("main")).height + 50.0)
      tab.pointer_up()
    }
  }

  expect tab.has_text("Choose Bruno", "Pole 2") and tab.count(css(".carried")) == 0
  expect (depth(tab, "Dash"), depth(tab, "Bruno")) == (0.0, 160.0)
  expect figures(tab, "Bruno")[0] == "0" and is_asleep(tab, "Bruno")
}

fn is_asleep(tab: BrowserTab, name: Str) -> Bool {
  tab.count(css("[aria-label='Flick {name}'] .eyelid")) == 1
}

test "a bird whose place has been taken goes back to the nearest free one" {
  tab = open_tab("/")
  speed_up(tab, frame_rate: 60)
  carry(tab, "Flick Bruno", 4, 300.0)
  while depth(tab, "Dash") < 150.0 { wait(50ms) }
  tab.press("escape")
  expect depth(tab, "Dash") < 156.0 and is_asleep(tab, "Bruno")
  expect (depth(tab, "Bruno") - depth(tab, "Dash")).is_near(88.0, 0.02)
}

// Ruby is at the top of pole 1 already, so Ziggy ends up lowest.
fn fill_first_pole(tab: BrowserTab) {
  move_birds(tab, ["Pip", "Bruno", "Dash", "Hush", "Ziggy"], "Hang on pole 1")
}

const gone_in_the_box = "Pole 1 has no free place now, so Ziggy has gone in the box."

test "a bird whose pole has no free place goes in the box, with a reason" {
  tab = open_tab("/")
  speed_up(tab, frame_rate: 60)
  fill_first_pole(tab)
  tab.type("Finish of pole 1", "Oiled")
  carry(tab, "Flick Ziggy", 4, 300.0)
  wait(130ms)
  expect 10.0 < depth(tab, "Ruby") < 70.0
  tab.press("escape")
  expect tab.has_text("Choose Ziggy", "In the box") and tab.is_visible(gone_in_the_box)
}

test "a bird goes back to the top of its pole once the others are piled on the stand" {
  tab = open_tab("/")
  speed_up(tab, frame_rate: 60)
  fill_first_pole(tab)
  tab.type("Finish of pole 1", "Oiled")
  carry(tab, "Flick Ziggy", 4, 300.0)
  wait(2s)
  tab.press("escape")
  expect (depth(tab, "Ziggy"), depth(tab, "Ruby")) == (0.0, 88.0)
  expect tab.has_text("Choose Ziggy", "Pole 1") and not tab.is_visible(gone_in_the_box)
}

test "a bird that's dropped on a full pole goes back to its own" {
  tab = paused_tab()
  fill_first_pole(tab)
  carry(tab, "Flick Tock", 1, 300.0)
  tab.pointer_up()
  expect tab.is_visible("Pole 1 has no gap that's big enough for Tock.")
  expect tab.has_text("Choose Tock", "Pole 3") and depth(tab, "Tock") == 140.0
}

test "a press that keeps still leaves the bird on its pole, and flicks it" {
  tab = open_tab("/")
  speed_up(tab, frame_rate: 60)
  tab.hover("Flick Ruby")
  tab.pointer_down()
  for _ in 0..4 {
    wait(250ms)
    expect tab.has_text("Choose Ruby", "Pole 1") and depth(tab, "Ruby") == 0.0
  }

  tab.pointer_up()
  wait(500ms)
  expect depth(tab, "Ruby") > 10.0
}

test "choosing a scene ends a carry, and letting go then does nothing" {
  tab = open_tab("/")
  speed_up(tab, frame_rate: 60)
  carry(tab, "Flick Olive", 3, 300.0)
  tab.press_in("A race", "enter")
  expect tab.count(css(".carried, .landing")) == 0
  (x, y) = point(1, 300.0)
  tab.point_at(css(stage), x, y)
  tab.pointer_up()
  expect tab.texts(css(".rider .name")) == ["Pip", "Bruno", "Dash", "Ziggy"]
  expect tab.has_text("Choose Olive", "In the box") and tab.texts(css(".workshop h2")) == ["Ziggy"]
}

test "a Pole button takes a bird out of the hand, and letting go then does nothing" {
  (button, place) = each(("Hang on pole 3", "Pole 3"), ("Put in the box", "In the box"))
  tab = paused_tab()
  carry(tab, "Flick Olive", 1, 300.0)
  tab.press_in(button, "enter")
  expect tab.count(css(".carried, .landing")) == 0
  tab.pointer_up()
  expect tab.has_text("Choose Olive", place)
}

test "a finger carries a bird off a pole, and a touch that's interrupted puts it back" {
  is_interrupted = each(false, true)
  tab = touch_tab()
  (from, to) = (point(1, 0.0), point(4, 300.0))
  tab.finger_down(css(stage), from.0, from.1)
  tab.finger_move(css(stage), to.0, to.1)
  expect tab.has_text("Choose Ruby", "In hand")
  if is_interrupted { tab.cancel_touch() } else { tab.finger_up() }
  expect tab.has_text("Choose Ruby", if is_interrupted { "Pole 1" } else { "Pole 4" })
  expect depth(tab, "Ruby").is_near(if is_interrupted { 0.0 } else { 300.0 }, 1.5)
}

// The carried bird is drawn centered on the pointer.
fn depth_under_pointer(tab: BrowserTab) -> F64 {
  (poles, bird) = (tab.bounding_box(css(stage)), tab.bounding_box(css(".carried")))
  pixels_a_millimeter = poles.width / 600.0
  (bird.y + bird.height / 2.0 - poles.y) / pixels_a_millimeter - 78.0
}

test "a bird is dropped under the pointer, though the page has scrolled since the pointer moved" {
  tab = paused_tab()
  tab.resize(1000, 600)
  carry(tab, "Flick Ruby", 1, 100.0)
  for _ in 0..4 {
    tab.press("down")
    wait(300ms)
  }

  under_pointer = depth_under_pointer(tab)
  expect 200.0 < under_pointer < 440.0
  tab.pointer_up()
  expect depth(tab, "Ruby").is_near(under_pointer, 1.5)
}

type Shift = scroll_down | scroll_up | narrow | widen

test "however the stage moves under a still pointer, the outline stays under it, and is the drop" {
  set_time_limit(120s)
  (first, second) = (each(Shift.all), each(Shift.scroll_down, Shift.widen))
  tab = paused_tab()
  tab.resize(640, 600)
  tab.scroll_by(css("h1"), 0.0, 100.0)
  carry(tab, "Flick Ruby", 1, 150.0)
  for shift in [first, second] {
    match shift {
      :scroll_down => tab.press("down")
      :scroll_up => tab.press("up")
      :narrow => tab.resize(560, 600)
      :widen => tab.resize(700, 600)
    }

    wait(300ms)
    (outline, bird) = (tab.bounding_box(css(".landing")), tab.bounding_box(css(".carried")))
    expect (outline.y + outline.height / 2.0).is_near(bird.y + bird.height / 2.0, 1.5)
  }

  under_pointer = depth_under_pointer(tab)
  tab.pointer_up()
  expect depth(tab, "Ruby").is_near(under_pointer, 1.5)
}

test "a stray touch that's interrupted doesn't drop the bird that the mouse is carrying" {
  tab = touch_tab()
  tab.click("Pause")
  carry(tab, "Flick Ruby", 4, 300.0)
  tab.finger_down(css("h1"), 5.0, 5.0)
  tab.cancel_touch()
  expect tab.has_text("Choose Ruby", "In hand")
}

test "a bird doesn't stick to the pointer after a release that the page didn't hear" {
  tab = paused_tab()
  tab.resize(1280, 2000)
  tab.hover("Flick Ruby")
  tab.pointer_down()
  tab.press_in("A race", "enter")
  tab.point_at(css("main"), 100.0, tab.bounding_box(css("main")).height + 50.0)
  tab.pointer_up()
  tab.hover(css("h1"))
  expect tab.has_text("Choose Ruby", "In the box")
}

type Distraction = none_at_all | stray_tap | stray_cancel | boxed_by_key

test "whatever else happens after a press, a bird is held only until its pointer is let go" {
  set_time_limit(120s)
  (distraction, is_moved_first) = (each(Distraction.all), each(false, true))
  tab = touch_tab()
  tab.click("Pause")
  tab.resize(1280, 2000)
  tab.click("Choose Ruby")
  tab.hover("Flick Ruby")
  tab.pointer_down()
  if is_moved_first { tab.hover(css("h1")) }
  match distraction {
    :none_at_all => {}
    :stray_tap => tab.tap(css(".how"))
    :stray_cancel => {
      tab.finger_down(css(".how"), 5.0, 5.0)
      tab.cancel_touch()
    }
    :boxed_by_key => tab.press_in("Put in the box", "enter")
  }

  is_boxed = distraction == :boxed_by_key
  expect tab.has_text("Choose Ruby", "In hand") == (is_moved_first and not is_boxed)
  tab.point_at(css("main"), 100.0, tab.bounding_box(css("main")).height + 50.0)
  tab.pointer_up()
  tab.hover(css("h1"))
  expect tab.has_text("Choose Ruby", if is_boxed { "In the box" } else { "Pole 1" })
}

test "wherever a drag can put a bird, the keyboard can too" {
  set_time_limit(120s)
  (dragging, typing) = (paused_tab(), paused_tab())
  drops = [("Hush", 1, 300), ("Ziggy", 2, 170), ("Ruby", 1, 440), ("Olive", 1, 290), ("Pip", 4, 5)]
  for (name, pole, millimeters) in drops {
    carry(dragging, "Choose {name}", pole, F64(millimeters))
    dragging.pointer_up()
    typing.press_in("Choose {name}", "enter")
    typing.type("Hang at", "{millimeters}")
    typing.press_in("Hang on pole {pole}", "enter")
    expect typing.texts(css(".compartment")) == dragging.texts(css(".compartment"))
    expect depth(typing, name).is_near(depth(dragging, name), 1.5)
  }
}
