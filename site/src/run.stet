// A run that has been completed or has stalled. It holds just what its entry in the logbook shows,
// so two runs are equal just when they read alike.
import json { Json }
import ./bird { Name }
import ./collar { Finish }
import ./pole { is_at_top }
import ./tuning { Tuning }

pub data Completion { hundredths: Int, pecks: Int, place: Int? = none }

// Heights are whole millimeters below the top of the pole.
pub type Ending = completed(Completion) | stalled(height: Int)

pub data Run {
  bird: Name,
  tuning: Tuning,
  finish: Finish,
  from: Int,
  is_shared: Bool,
  ending: Ending,
}

pub Run is Json

pub data Placing { place: Int, hundredths: Int }

// It's none for a run that earned no place in a race.
pub fn Run.placing(self) -> Placing? {
  :completed(done) = @ending else return none
  Placing { place: try done.place, hundredths: done.hundredths }
}

// A bird that just drops is no woodpecker.
const fewest_pecks = 10

// Its time in hundredths of a second, if it's a run that could hold a record.
pub fn Run.record_time(self) -> Int? {
  claim if @ending is :completed(done) and @from == 0 and not @is_shared and done.pecks >= 10 {
    result == done.hundredths
  } else {
    result is none
  }

  :completed(done) = @ending else return none
  is_full = is_at_top(@from) and not @is_shared
  if is_full and done.pecks >= fewest_pecks { done.hundredths } else { none }
}
