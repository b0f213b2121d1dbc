// Each scene has to do what its story says. Undoing one is in undo.tests.
import test_tabs { css, open_tab, wait }
import ./body { ticks_a_second }
import ./helpers/readings { figures }
import ./helpers/steps { speed_up }
import ./helpers/ticking { run_out, step_ticks }
import ./run { Run }
import ./scope

fn after(scene: Scene, seconds: Int) -> Toy {
  var made = scene.set_up().toy
  step_ticks(edit made, seconds * ticks_a_second)
  made
}

fn depth(made: Toy, name: Name) -> Int {
  found = made.riding(name) else panic("{name.label} is in the box")
  found.rider.depth / millimeter
}

fn pecks(made: Toy, name: Name) -> Int { made.bird(name).tape.total }

test "every scene's star is on a pole, and every scene comes to rest" {
  for scene in Scene.all {
    var made = scene.set_up().toy
    expect made.place_of(scene.star) is not none
    while not made.is_still() and made.tick < 30 * ticks_a_second { made.step() }
    expect made.is_still()

    // The clock stops here, so no collar may be left with nothing to hold it.
    for each in made.poles {
      expected = if each.finish == :oiled { scope.Hold.resting } else { scope.Hold.jammed }
      for i in 0..each.riders.size { expect scope.hold_of(each, i) == expected }
    }
  }
}

test "Dash catches Bruno, and hurries him along" {
  var alone = Scene.chase.set_up().toy
  alone.put_away(:dash)
  step_ticks(edit alone, 6 * ticks_a_second)
  chased = after(:chase, 6)
  expect depth(chased, :bruno) - depth(chased, :dash) < 100
  expect depth(chased, :bruno) > depth(alone, :bruno) + 30
}

test "in the race Pip pecks fastest, Dash wins and Ziggy limps" {
  raced = after(:race, 5)
  runners = [Name.pip, Name.bruno, Name.dash, Name.ziggy]
  expect runners.max_by(name => pecks(raced, name)) == :pip
  expect runners.max_by(name => depth(raced, name)) == :dash
  strengths = raced.bird(:ziggy).tape.marks.map(mark => mark.strength)
  for i in 6..strengths.size { expect (strengths[i] > 500) != (strengths[i - 1] > 500) }
}

test "sleepers block the way on bare wood, and wake on wax" {
  slept = after(:sleepers, 14)
  expect depth(slept, :tock) < 165 and depth(slept, :bruno) < 245
  expect depth(slept, :ruby) == depth(slept, :tock) - 88
  expect depth(slept, :hush) >= 439 and depth(slept, :pip) >= 439
}

test "the queue behind Hush loses its beat, and finds it when the pole is turned" {
  var queued = after(:queue, 3)
  (hush_before, pip_before) = (pecks(queued, :hush), pecks(queued, :pip))
  step_ticks(edit queued, 3 * ticks_a_second)
  expect pecks(queued, :hush) == hush_before and depth(queued, :hush) > 360
  expect pecks(queued, :pip) - pip_before < 12

  queued.turn_over(1)
  pip_at_turn = pecks(queued, :pip)
  step_ticks(edit queued, 2 * ticks_a_second)
  expect pecks(queued, :pip) - pip_at_turn >= 14
}

test "wax lengthens the slip, and oil drops a bird that nobody flicked" {
  compared = after(:finishes, 3)
  strides = [Name.ruby, Name.pip].filter_map(
    name => compared.bird(name).tape.rhythm_at(compared.tick)?.millimeters_a_peck
  )
  expect strides[1] > 1.3 * strides[0] and depth(compared, :olive) >= 439
}

// Each bird's name, hundredths of a second, pecks and place.
fn completed(runs: [Run]) -> List<(Name, Int, Int, Int?)> {
  runs.filter_map(done => if done.ending is :completed(how) {
    some((done.bird, how.hundredths, how.pecks, how.place))
  } else {
    none
  })
}

test "the race has the same results when the poles are turned over" {
  var timed = Scene.race.set_up()
  first = run_out(edit timed)
  expect completed(first)
    == [(:dash, 547, 32, 1), (:ziggy, 719, 39, 2), (:pip, 907, 68, 3), (:bruno, 1500, 68, 4)]
  for which in 0..4 { timed.turn_over(which) }
  expect run_out(edit timed) == first
}

test "in Catching up, only Olive has a full run, and nobody is racing" {
  var timed = Scene.chase.set_up()
  ended = run_out(edit timed)
  expect completed(ended).map(done => (done.0, done.1))
    == [(:bruno, 780), (:dash, 784), (:olive, 940), (:tock, 1041), (:pip, 1043)]
  expect ended.map(done => (done.from, done.is_shared))
    == [(160, true), (0, true), (0, false), (140, true), (0, true)]
  expect ended.all(done => done.placing() is none)
}

test "a scene sets out its own birds and poles, on a fresh tape" with test_tabs {
  tab = open_tab("/")
  speed_up(tab, frame_rate: 60)
  wait(5s)
  tab.type("Wind back", "-1000")
  tab.click("Wood, wax, oil")
  expect tab.has_text(css(".story"), "These three are tuned alike.")
  expect [1, 2, 3].map(which => tab.value("Finish of pole {which}")) == ["bare", "waxed", "oiled"]
  expect tab.count(css(".rider")) == 3 and figures(tab, "Dash")[0] == "0"
  expect tab.is_visible("Pause") and not tab.is_visible("Undo")
}
