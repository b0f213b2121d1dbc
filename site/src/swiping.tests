// What a finger does on a phone: it scrolls the page, unless it begins on a bird.
import test_tabs { BrowserTab, css, open_blank_tab, wait }
import ./readings { depth, timer }

with test_tabs

const stage = css("#poles")

fn paused_phone(width: Int, height: Int, scene: Str) -> BrowserTab {
  tab = open_blank_tab()
  tab.add_touch_screen()
  tab.resize(width, height)
  tab.visit("/")
  tab.click(scene)
  tab.click("Pause")
  tab
}

// How many pixels the picture's top is below the window's.
fn stage_top(tab: BrowserTab) -> F64 { tab.bounding_box(stage).y }

// Scrolls until the picture's top is at that height.
fn bring_stage_to(tab: BrowserTab, top: F64) {
  tab.scroll_by(stage, 0.0, 0.0)
  tab.scroll_by(stage, 0.0, stage_top(tab) - top)
  expect stage_top(tab).is_near(top, 1.0)
}

// Slides a finger from a point of the picture, which is 600 units wide, by some pixels.
fn swipe(tab: BrowserTab, x: F64, y: F64, down: F64, right: F64 = 0.0) {
  units = 600.0 / tab.bounding_box(stage).width
  tab.finger_down(stage, x, y)
  tab.finger_move(stage, x + right * units, y + down * units)
  tab.finger_up()
}

// Where each bird is, and what its stopwatch says.
fn birds(tab: BrowserTab) -> List<Text> {
  tab.texts(css(".rider .name")).map(name => "{name}, {depth(tab, name)}, {timer(tab, name)}")
}

test "a swipe on an empty pole scrolls the page, and leaves the birds alone" {
  set_time_limit(120s)
  (width, height) = each((667, 375), (568, 320), (375, 667))
  tab = paused_phone(width, height, "Traffic jam")
  bring_stage_to(tab, 0.0)
  before = birds(tab)
  swipe(tab, 525.0, 250.0, -120.0)
  expect -121.0 < stage_top(tab) < -90.0
  swipe(tab, 525.0, 250.0, 120.0)
  expect stage_top(tab).is_near(0.0, 2.0)
  expect birds(tab) == before and tab.is_visible("Play")
}

test "a finger on a bird drags it without scrolling, and a tap then flicks it" {
  set_time_limit(120s)
  tab = paused_phone(667, 375, "Traffic jam")
  bring_stage_to(tab, 0.0)
  top = stage_top(tab)
  swipe(tab, 255.0, 78.0, 120.0, right: 300.0)
  expect stage_top(tab) == top and tab.texts(css("#pole-4 .name")) == ["Dash"]
  expect depth(tab, "Dash").is_near(111.6, 1.5) and timer(tab, "Dash") == "Scrapped by picking up"
  tab.tap("Flick Dash")
  wait(1s)
  expect depth(tab, "Dash") > 130.0 and timer(tab, "Dash").ends_with("running")
}
