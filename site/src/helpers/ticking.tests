// How tests that open no page move the toy's clock on.
import ../run { Run }
import ../timed { Timed }
import ../toy { Toy }

pub fn step_ticks(edit toy: Toy, ticks: Int) {
  for _ in 0..ticks { toy.step() }
}

// Steps until the toy is still, and returns the runs that have ended.
pub fn run_out(edit timed: Timed) -> List<Run> {
  while not timed.toy.is_still() { timed.step() }
  timed.take_ended()
}
