// What a finger does on a phone: it scrolls the page, unless it begins on a bird.
import test_tabs { BoundingBox, BrowserTab, css, wait }
import ./helpers/readings { depth, timer }
import ./helpers/steps { touch_tab }

with test_tabs

const page = css("main")
const stage = css("#poles")

fn paused_phone(width: Int, height: Int, scene: Str) -> BrowserTab {
  tab = touch_tab(width: width, height: height)
  tab.click(scene)
  tab.click("Pause")
  tab
}

// How many pixels the picture's top is below the window's.
fn stage_top(tab: BrowserTab) -> F64 { tab.bounding_box(stage).y }

// Scrolls until the picture's top is at that height.
fn bring_stage_to(tab: BrowserTab, top: F64) {
  tab.scroll_by(stage, 0.0, 0.0)
  tab.scroll_by(stage, 0.0, stage_top(tab) - top)
  expect stage_top(tab).is_near(top, 1.0)
}

// Puts a finger on a point of the window, and slides it by some pixels. It aims by the whole page,
// since a test scrolls a smaller target into view before touching it.
fn slide(tab: BrowserTab, x: F64, y: F64, down: F64, right: F64 = 0.0) {
  whole = tab.bounding_box(page)
  tab.finger_down(page, x - whole.x, y - whole.y)
  tab.finger_move(page, x - whole.x + right, y - whole.y + down)
}

// Swipes from a point of the picture, which is 600 units wide.
fn swipe(tab: BrowserTab, x: F64, y: F64, down: F64, right: F64 = 0.0) {
  box = tab.bounding_box(stage)
  slide(tab, box.x + x * box.width / 600.0, box.y + y * box.width / 600.0, down, right: right)
  tab.finger_up()
}

// Where each bird is, and what its stopwatch says.
fn birds(tab: BrowserTab) -> List<Text> {
  tab.texts(css(".rider .name")).map(name => "{name}, {depth(tab, name)}, {timer(tab, name)}")
}

test "a swipe on an empty pole scrolls the page, and leaves the birds alone" {
  set_time_limit(120s)
  (width, height) = each((667, 375), (568, 320), (375, 667))
  tab = paused_phone(width, height, "Traffic jam")
  bring_stage_to(tab, 0.0)
  before = birds(tab)

  // Chromium leaves out a part of each swipe, which varies with how busy the machine is.
  for down in [-120.0, 120.0] {
    top = stage_top(tab)
    swipe(tab, 525.0, 250.0, down)
    expect 0.5 < (stage_top(tab) - top) / down < 1.1
  }

  expect birds(tab) == before and tab.is_visible("Play")
}

test "a finger on a bird drags it without scrolling, and a tap then flicks it" {
  set_time_limit(120s)
  tab = paused_phone(667, 375, "Traffic jam")
  bring_stage_to(tab, 0.0)
  top = stage_top(tab)
  swipe(tab, 255.0, 78.0, 120.0, right: 300.0)
  expect stage_top(tab) == top and tab.texts(css("#pole-4 .name")) == ["Dash"]
  expect depth(tab, "Dash").is_near(111.6, 1.5) and timer(tab, "Dash") == "Scrapped by picking up"
  tab.tap("Flick Dash")
  wait(1s)
  expect depth(tab, "Dash") > 130.0 and timer(tab, "Dash").ends_with("running")
}

// The browser may take a touch that's this near a bird as meant for it.
const near = 12.0

// Whether a point of the window is in a box, once that has grown by a margin.
fn is_within(box: BoundingBox, x: F64, y: F64, margin: F64) -> Bool {
  box.x - margin <= x <= box.x + box.width + margin
    and box.y - margin <= y <= box.y + box.height + margin
}

// It goes down the page by swipes alone, which begin at points all over the window.
test "a swipe scrolls just when it begins on no bird, so every control can be reached" {
  set_time_limit(120s)
  (width, height) = each((667, 375), (568, 320), (375, 667))
  tab = paused_phone(width, height, "Sleepers")
  controls = css("main :is(a, button, input, select), .reach")
  tab.scroll_by(page, 0.0, -1000.0)
  var unseen = List.filled_by(tab.bounding_boxes(controls).size, i => i)
  for turn in 0..100 {
    boxes = tab.bounding_boxes(controls)
    unseen.retain(i => boxes[i].y < 0.0 or boxes[i].y + boxes[i].height > F64(height))
    if unseen.is_empty() { break }

    x = F64(width) * (0.1 + F64(turn * 7 % 17) / 20.0)
    y = F64(height) * (0.1 + F64(turn * 5 % 9) / 10.0)
    held = tab.bounding_boxes(css(".reach, .compartment"))
    is_on_bird = held.any(box => is_within(box, x, y, -near))
    if not is_on_bird and held.any(box => is_within(box, x, y, near)) { continue }
    top = stage_top(tab)
    slide(tab, x, y, -min(y - 1.0, 120.0))
    expect tab.count(css(".carried")) == if is_on_bird { 1 } else { 0 }
    tab.cancel_touch()
    expect (stage_top(tab) < top) == not is_on_bird
  }

  expect unseen.is_empty() and not tab.overflows_horizontally(css("html"))
}
