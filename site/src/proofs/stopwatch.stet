// What the claims in stopwatch.stet are written with.
part of stopwatch

// The rule of a run, from one sighting to the next. It's complete once the bird is down. Otherwise
// it has stalled if the toy is still, or 4,000 ticks have passed since the bird's last millimeter.
pub spec fn is_followed(
  before: Stopwatch,
  after: Stopwatch,
  name: Name,
  now: Sighting,
  is_toy_still: Bool,
) -> Bool {
  :running(was) = before else return after == before
  has_gained = now.depth - was.gained_depth >= 1_000_000
  is_over = now.is_down or is_toy_still or (not has_gained and now.tick - was.gained_tick >= 4000)
  is_shared = was.is_shared or not now.is_alone
  match after {
    :running(going) => not is_over
      and going == Descent {
        ..was,
        is_shared,
        gained_depth: if has_gained { now.depth } else { was.gained_depth },
        gained_tick: if has_gained { now.tick } else { was.gained_tick },
      }
    :stopped(ended) => is_over
      and ended.bird == name
      and ended.is_shared == is_shared
      and is_read_truly(ended, was.start, now)
    else => false
  }
}

// An entry has the tuning and the finish that its run began with, and what the clock and the lane
// have gained since. A hundredth of a second is 20 ticks.
spec fn is_read_truly(ended: Run, start: Sighting, end: Sighting) -> Bool {
  ended.tuning == start.tuning
    and ended.finish == start.finish
    and ended.from == start.depth / 1_000_000
    and match ended.ending {
      :completed(how) => end.is_down
        and how.hundredths == (end.tick - start.tick) / 20
        and how.pecks == end.pecks - start.pecks
      :stalled(height) => not end.is_down and height == end.depth / 1_000_000
    }
}
