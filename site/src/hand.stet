// Carrying a bird with the pointer. From the moment that a press becomes a carry, the bird is in
// the toy's hand, and a carry that comes to nothing puts it back.
import browser
import page
import ./bench
import ./bird { Name }
import ./layout { Aim }
import ./outline { Point }

// A press has to move this many pixels to become a carry. Until then it's a click.
const slack = 6.0

// The points are in the window's pixels.
pub data Grab { name: Name, pointer: Int, from: Point, at: Point }

var pressed: Grab? = none
var has_moved = false

// The toy says what's held, so a carry is over once a scene or a Pole button has emptied the hand.
pub live carried = if @pressed?.name == bench.toy.held() { @pressed } else { none }

// Where the carried bird is over the stage, and how many pixels a millimeter takes there.
pub var aim: Aim? = none
pub var zoom = 1.0

pub fn press(name: Name, event: PointerEvent) {
  if event.button != 0 { return }
  if @carried is some(grab) and grab.pointer != event.id { return }

  // This pointer's last release may never have been reported.
  cancel()
  at = Point { x: event.client_x, y: event.client_y }
  @pressed = Grab { name, pointer: event.id, from: at, at }
  @has_moved = false
}

pub fn move(event: PointerEvent) {
  grab = @pressed else return
  if grab.pointer != event.id { return }

  // A release beyond the page goes unheard if the element that was pressed has gone.
  if browser.event_of(event.handle)?.as<MouseEvent>()?.buttons == 0 { return cancel() }

  at = Point { x: event.client_x, y: event.client_y }
  @pressed = Grab { ..grab, at }
  if not @has_moved and (at.x - grab.from.x).hypot(at.y - grab.from.y) > slack { pick_up(grab) }
  take_aim()
}

fn take_aim() {
  grab = @carried else return
  stage = page.rect("#poles") else return
  @zoom = stage.width / layout.width
  @aim = layout.aim((grab.at.x - stage.x) / @zoom, (grab.at.y - stage.y) / @zoom)
}

// The stage can move under a pointer that's still, as when the page is scrolled.
task keep_aiming {
  run while @carried is not none

  loop {
    _ = await Window.next_frame()
    take_aim()
  }
}

fn pick_up(grab: Grab) {
  @has_moved = true
  bench.pick_up(grab.name)

  // The bird's element is about to go, so the stage takes over following the pointer. Otherwise a
  // release beyond the page's edge would go unheard.
  if document.query_selector("#poles") is some(stage) { stage.set_pointer_capture(grab.pointer) }
}

pub fn release(event: PointerEvent) {
  if @pressed?.pointer != event.id { return }
  if @carried is some(grab) { set_down(grab) }
  cancel()
}

fn set_down(grab: Grab) {
  bench.choose(grab.name)
  if @aim is some(aimed) {
    bench.hang(grab.name, aimed.pole, aimed.depth)
  } else if is_over_box(grab.at) {
    bench.put_away(grab.name)
  }
}

fn is_over_box(at: Point) -> Bool {
  box = page.rect("#box") else return false
  box.x <= at.x <= box.x + box.width and box.y <= at.y <= box.y + box.height
}

pub fn interrupt(event: PointerEvent) {
  if @pressed?.pointer == event.id { cancel() }
}

pub fn cancel() {
  bench.put_back()
  @pressed = none
  @aim = none
}

// The browser sends a click at the end of a carry too. One from the keyboard has no count.
pub fn is_true_click(event: PointerEvent) -> Bool { event.click_count == 0 or not @has_moved }

// A button that's let go in another window is never reported.
task cancel_on_leaving {
  loop {
    await Window.wait_for(["blur"])
    cancel()
  }
}
