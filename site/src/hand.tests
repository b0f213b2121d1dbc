import test_tabs { BrowserTab, css, open_blank_tab, open_tab, wait }
import ./bird { Name }
import ./readings { depth, figures }
import ./scenes { Scene }

with test_tabs

const stage = "#poles"

fn paused_tab() -> BrowserTab {
  tab = open_tab("/")
  tab.click("Pause")
  tab
}

fn full_speed_tab() -> BrowserTab {
  tab = open_tab("/")
  tab.click("Full speed")
  tab
}

// In the stage's own units, the poles are 150 apart and a depth of 0 is 78 from the top.
fn point(pole: Int, millimeters: F64) -> (F64, F64) {
  (150.0 * F64(pole) - 75.0, 78.0 + millimeters)
}

fn carry(tab: BrowserTab, from: Str, pole: Int, millimeters: F64) {
  tab.hover(from)
  tab.pointer_down()
  (x, y) = point(pole, millimeters)
  tab.point_at(css(stage), x, y)
}

test "a bird that's dragged from the box hangs where it's dropped, and waits for a flick" {
  tab = open_tab("/")
  carry(tab, "Choose Ziggy", 1, 300.0)
  expect tab.count(css(".carried")) == 1 and tab.count(css(".landing")) == 1
  tab.pointer_up()
  wait(1s)
  expect depth(tab, "Ziggy").is_near(300.0, 1.5) and tab.has_text("Choose Ziggy", "Pole 1")
  expect tab.count(css(".carried, .landing")) == 0 and tab.texts(css(".workshop h2")) == ["Ziggy"]
}

test "moving a bird on its own pole doesn't flick it, but the next click does" {
  tab = open_tab("/")
  carry(tab, "Flick Ruby", 1, 40.0)
  tab.pointer_up()
  wait(1s)
  expect depth(tab, "Ruby").is_near(40.0, 1.5)
  tab.click("Flick Ruby")
  wait(1s)
  expect depth(tab, "Ruby") > 55.0
}

test "a bird that's dropped on another is stacked against it, where the outline showed" {
  tab = paused_tab()
  carry(tab, "Flick Olive", 2, 170.0)
  expect tab.attribute(css(".landing"), "transform") == "translate(225 326)"
  tab.pointer_up()
  expect depth(tab, "Olive") == 248.0 and depth(tab, "Bruno") == 160.0
}

test "a bird that's dropped in the box is put away, and one that's dropped elsewhere stays" {
  tab = paused_tab()
  tab.drag("Flick Ruby", "Choose Hush")
  tab.drag("Flick Olive", css("h1"))
  expect tab.has_text("Choose Ruby", "In the box") and tab.has_text("Choose Olive", "Pole 4")
}

test "Escape ends a carry, and letting go then does nothing" {
  tab = open_tab("/")
  carry(tab, "Flick Ruby", 4, 300.0)
  tab.press("escape")
  expect tab.count(css(".carried, .landing")) == 0
  tab.pointer_up()
  wait(1s)
  expect depth(tab, "Ruby") == 0.0 and tab.has_text("Choose Ruby", "Pole 1")
}

test "a finger carries a bird too, and a touch that's interrupted leaves it where it was" {
  is_interrupted = each(false, true)
  tab = open_blank_tab()
  tab.add_touch_screen()
  tab.visit("/")
  tab.finger_down("Choose Hush", 30.0, 30.0)
  (x, y) = point(1, 300.0)
  tab.finger_move(css(stage), x, y)
  if is_interrupted { tab.cancel_touch() } else { tab.finger_up() }
  expect tab.count(css(".carried")) == 0
  expect tab.has_text("Choose Hush", if is_interrupted { "In the box" } else { "Pole 1" })
}

test "a second finger doesn't steal or drop the bird that the first is carrying" {
  tab = open_blank_tab()
  tab.add_touch_screen()
  tab.visit("/")
  tab.finger_down("Choose Hush", 30.0, 30.0)
  (x, y) = point(1, 300.0)
  tab.finger_move(css(stage), x, y)
  tab.finger_down("Choose Ziggy", 30.0, 30.0, finger: 2)
  tab.finger_up(finger: 2)
  expect tab.count(css(".carried .plumage-hush")) == 1
  tab.finger_up()
  expect tab.has_text("Choose Hush", "Pole 1") and tab.has_text("Choose Ziggy", "In the box")
}

test "a held bird is off its pole and makes no mark, while the others peck on" {
  tab = full_speed_tab()
  wait(500ms)
  expect tab.count(css("#pole-4 .dent")) == 1
  carry(tab, "Flick Olive", 1, 300.0)
  pecks_of_pip = figures(tab, "Pip")[0].to_int() else panic("a count is a number")
  wait(2s)
  expect figures(tab, "Olive")[0] == "1" and tab.count(css("#pole-4 .rider, #pole-4 .dent")) == 0
  expect figures(tab, "Pip")[0].to_int() is some(pecks) and pecks > pecks_of_pip
}

test "a held bird doesn't stop the one that was above it" {
  tab = full_speed_tab()
  tab.click("Sleepers")
  carry(tab, "Flick Tock", 2, 400.0)
  wait(5s)
  expect depth(tab, "Ruby").is_near(226.0, 2.0)
}

// A pole, as the page numbers them.
type Numeral = Int where 1 <= it <= 4

// What the keyboard can do to the toy while the pointer is busy.
type Meddling = nothing | flick_all | turn_over(Numeral) | oil(Numeral) | stiffen

fn meddle(tab: BrowserTab, meddling: Meddling) {
  match meddling {
    :nothing => {}
    :flick_all => tab.press_in("Flick all", "enter")
    :turn_over(pole) => tab.press_in("Turn pole {pole} over", "enter")
    :oil(pole) => tab.type("Finish of pole {pole}", "Oiled")
    :stiffen => tab.type("Spring", "100")
  }
}

// Which birds are on each pole and where, their dents, and all that the tape says.
fn goings_on(tab: BrowserTab) -> List<Text> {
  var seen = tab.texts(css(".lane .figure"))
  for pole in 1..=4 {
    seen.push("{tab.count(css("#pole-{pole} .dent"))} dents on pole {pole}")
    for name in tab.texts(css("#pole-{pole} .name")) { seen.push("{name} at {depth(tab, name)}") }
  }

  seen
}

test "whatever is done while a bird is held, the toy goes on as it does with that bird in the box" (
  scene: Scene,
  name: Name,
  meddlings: (Meddling, Meddling),
) {
  set_time_limit(120s)
  (holding, boxing) = (open_tab("/"), open_tab("/"))
  for tab in [holding, boxing] {
    tab.set_frame_rate(20)
    tab.click("Full speed")
    tab.click(scene.title)
    tab.click("Choose {name.label}")
  }

  wait(300ms)
  on_pole = "Flick {name.label}"
  carry(
    holding,
    if holding.is_visible(on_pole) { on_pole } else { "Choose {name.label}" },
    1,
    480.0,
  )
  boxing.click("Put in the box")
  for meddling in [meddlings.0, meddlings.1] {
    for tab in [holding, boxing] { meddle(tab, meddling) }
    wait(400ms)
    expect goings_on(holding) == goings_on(boxing)
    expect holding.count(css(".carried .plumage-{name.name}")) == 1
  }
}
