// The page's state: the toy, the clock that drives it, and the things that a person can do to it.
import ./bird { Name }
import ./body { ticks_a_second }
import ./scenes { Scene }

pub var toy = Scene.chase.set_up()

task run {
  run while not @toy.is_still()

  var last_frame = await Window.next_frame(), owed = 0.0
  loop {
    now = await Window.next_frame()

    // A hidden tab gets no frames, so a long gap counts as a short one.
    owed += min(now - last_frame, 50.0) / 1000.0 * F64(ticks_a_second)
    last_frame = now
    for _ in 0..owed.floor().to_int_clamped() { @toy.step() }
    owed -= owed.floor()
  }
}

pub fn flick(name: Name) { @toy.flick(name) }
