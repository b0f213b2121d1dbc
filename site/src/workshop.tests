// Choosing a bird, tuning it and hanging it by the buttons, and whether the dials' hints are true.
import test_tabs { css, open_tab, wait }
import ./bird { Name }
import ./body { ticks_a_second }
import ./helpers/readings { depth }
import ./helpers/steps { move_birds, paused_tab }
import ./helpers/ticking { step_ticks }
import ./run { Completion }
import ./timed { Timed }
import ./toy { Toy }

with test_tabs

test "the box says where each bird is" {
  tab = open_tab("/")
  expect tab.texts(css(".compartment small"))
    == ["Pole 1", "Pole 3", "Pole 2", "Pole 2", "Pole 4", "Pole 3", "In the box", "In the box"]
}

test "choosing a bird shows its tuning without flicking it, and flicking one chooses it" {
  tab = open_tab("/")
  tab.click("Choose Ruby")
  expect tab.texts(css(".dial output")) == ["40 mN·m/rad", "+3 g", "0.8 mm"]
  wait(1s)
  expect depth(tab, "Ruby") == 0.0
  tab.click("Flick Bruno")
  expect tab.texts(css(".workshop h2")) == ["Bruno"]
  expect ["Spring", "Weight", "Collar gap"].map(dial => tab.value(dial)) == ["25", "6", "6"]
}

test "a dial changes just the chosen bird, and As made changes it back" {
  tab = open_tab("/")
  tab.click("Choose Ruby")
  expect tab.is_disabled("As made")
  tab.type("Spring", "100")
  tab.type("Weight", "8")
  tab.type("Collar gap", "2")
  expect tab.texts(css(".dial output")) == ["100 mN·m/rad", "+8 g", "0.2 mm"]
  expect tab.count(css("#pole-1 .washer")) == 8

  tab.click("Choose Dash")
  expect tab.texts(css(".dial output")) == ["45 mN·m/rad", "+0 g", "1.0 mm"]
  tab.click("Choose Ruby")
  tab.click("As made")
  expect tab.value("Spring") == "40" and tab.count(css("#pole-1 .washer")) == 3
}

test "a bird from the box hangs as high as there's room, and can be put back" {
  tab = open_tab("/")
  tab.click("Choose Ziggy")
  expect tab.is_disabled("Flick")
  tab.click("Hang on pole 1")
  expect depth(tab, "Ziggy") == 88.0 and tab.attribute("Hang on pole 1", "aria-pressed") == "true"
  tab.click("Flick")
  wait(1s)
  expect depth(tab, "Ziggy") > 100.0
  tab.click("Put in the box")
  tab.click("Put in the box")
  expect not tab.is_visible("Flick Ziggy") and tab.has_text("Choose Ziggy", "In the box")
}

test "a seventh bird is refused with a reason, and stays where it was" {
  tab = open_tab("/")
  move_birds(tab, ["Pip", "Bruno", "Dash", "Hush", "Ziggy", "Olive"], "Hang on pole 1")
  expect tab.is_visible("Pole 1 has no gap that's big enough for Olive.")
  expect tab.count(css("#pole-1 .rider")) == 6 and tab.has_text("Choose Olive", "Pole 4")
}

test "the keyboard can hang a bird partway down a pole" {
  tab = paused_tab()
  tab.press_in("Choose Hush", "enter")
  tab.press_in("Hang on pole 4", "enter")
  tab.press_in("Choose Ziggy", "enter")
  tab.type("Hang at", "300")
  tab.press_in("Hang on pole 4", "enter")
  expect (depth(tab, "Hush"), depth(tab, "Ziggy")) == (88.0, 300.0)
}

test "the hints for Spring and Weight speak of pecking, and fit a phone and a laptop" {
  tab = open_tab("/")
  tab.type("Spring", "100")
  expect tab.texts(css(".dial small"))[..2].all(hint => hint.contains("peck"))
  for (width, height) in [(320, 568), (1366, 768)] {
    tab.resize(width, height)
    (hints, readings) =
      (tab.bounding_boxes(css(".dial small")), tab.bounding_boxes(css(".dial output")))
    for i, hint in hints { expect hint.x + hint.width <= readings[i].x }
    expect not tab.overflows_horizontally(css(".workshop, .dial span, .dial small, html"))
  }
}

fn run_with(tuning: Tuning) -> Completion {
  var alone = Timed(Toy())
  alone.retune(:ruby, tuning)
  _ = alone.hang(:ruby, 0, 0)
  alone.flick(:ruby)
  while alone.stopwatch_of(:ruby) is :running(_) { alone.step() }
  if alone.take_ended()[0].ending is :completed(done) { done } else { panic("it stalled") }
}

// A hint that doesn't mention pecks will be taken to mean the time down the pole.
fn bears_out(hint: Str, lower: Completion, higher: Completion) -> Bool {
  is_faster = if hint.contains("peck") {
    higher.pecks * lower.hundredths > lower.pecks * higher.hundredths
  } else {
    higher.hundredths < lower.hundredths
  }

  is_faster == (hint.contains("faster") or hint.contains("quicker"))
}

test "what a hint says of speed is true of each bird, as its dial is turned up" {
  set_time_limit(120s)
  hints = open_tab("/").texts(css(".dial small"))

  // Hush comes down without pecking.
  for name in Name.all.filter(each => each != :hush) {
    made = name.as_made
    turns = [
      (Tuning { ..made, spring: 25 }, Tuning { ..made, spring: 50 }),
      (Tuning { ..made, weight: 1 }, Tuning { ..made, weight: 5 }),
    ]
    for i, (lower, higher) in turns {
      expect bears_out(hints[i], run_with(lower), run_with(higher))
    }
  }
}

// The rhythm that a bird settles into, on a bare pole of its own.
fn rhythm(tuning: Tuning) -> (F64, F64) {
  var made = Toy()
  made.retune(:ruby, tuning)
  _ = made.hang(:ruby, 0, 0)
  made.flick(:ruby)
  step_ticks(edit made, 3 * ticks_a_second)
  read = made.bird(:ruby).tape.rhythm_at(made.tick) else panic("it isn't pecking")
  (read.pecks_a_second, read.millimeters_a_peck)
}

test "stiffer pecks faster, heavier pecks slower, and wider slips more at first" {
  plain = Name.ruby.as_made
  for spring in 25..=100 by 5 {
    expect rhythm(Tuning { ..plain, spring }).0 > rhythm(Tuning { ..plain, spring: spring - 5 }).0
  }

  for weight in 1..=8 {
    expect rhythm(Tuning { ..plain, weight }).0 < rhythm(Tuning { ..plain, weight: weight - 1 }).0
  }

  longest = rhythm(Tuning { ..plain, gap: 11 }).1
  for gap in 6..=16 {
    stride = rhythm(Tuning { ..plain, gap }).1
    expect if gap <= 11 {
      stride > rhythm(Tuning { ..plain, gap: gap - 1 }).1
    } else {
      stride < longest
    }
  }
}
