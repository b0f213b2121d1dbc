// How runs, times and places are put into words.
import ./run { Ending, Run }
import ./stopwatch { Handling }
import ./tuning { Tuning }

pub fn time(hundredths: Int) -> Text { "{hundredths / 100}.{(hundredths % 100).zero_pad(2)} s" }

// There are four poles, so no race has more places than that.
pub fn place(number: Int) -> Text {
  match number {
    1 => "1st"
    2 => "2nd"
    3 => "3rd"
    else => "{number}th"
  }
}

pub fn ending(how: Ending) -> Text {
  match how {
    :completed(done) => "{time(done.hundredths)}, {done.pecks.with_noun("peck", "pecks")}"
    :stalled(height) => "Stalled at {height} mm"
  }
}

pub fn outcome(ended: Run) -> Text {
  placed = ended.placing() else return ending(ended.ending)
  "{ending(ended.ending)}, {place(placed.place)}"
}

pub fn settings(tuned: Tuning) -> Text {
  "spring {tuned.spring}, +{tuned.weight} g, gap {tuned.gap / 10}.{tuned.gap % 10} mm"
}

pub fn course(ended: Run) -> Text {
  "{ended.finish.label}, from {ended.from} mm, {if ended.is_shared { "shared" } else { "alone" }}"
}

pub table cause(handling: Handling) -> Str {
  :picked_up  => "by picking up"
  :moved      => "by moving"
  :boxed      => "by boxing"
  :retuned    => "by retuning"
  :refinished => "by refinishing"
  :flicked    => "by a flick"
  :turned     => "by a turn"
}

expect [0, 62, 907, 1500].map(time) == ["0.00 s", "0.62 s", "9.07 s", "15.00 s"]
expect [1, 2, 3, 4].map(place) == ["1st", "2nd", "3rd", "4th"]
