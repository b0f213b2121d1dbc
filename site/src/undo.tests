// When a scene offers an Undo, and what that brings back.
import test_tabs { BrowserTab, css, open_tab, wait }
import ./bird { Name }
import ./helpers/expected { race_entries }
import ./helpers/readings { depth, depths, entries }
import ./helpers/steps { carry, paused_tab, play }

with test_tabs

test "a scene offers back the tuning that it reset" {
  tab = open_tab("/")
  tab.type("Spring", "90")
  tab.click("A race")
  tab.click("Choose Dash")
  expect tab.value("Spring") == "45"
  tab.click("Undo")
  expect tab.value("Spring") == "90" and tab.attribute("Catching up", "aria-pressed") == "true"
}

test "a scene offers back a stack of birds and a waxed pole, though no bird was tuned" {
  tab = paused_tab()
  tab.type("Finish of pole 1", "Waxed")
  tab.click("Choose Ziggy")
  tab.click("Hang on pole 1")
  tab.click("A race")
  tab.click("Undo")
  expect tab.value("Finish of pole 1") == "waxed" and depth(tab, "Ziggy") == 88.0
}

test "the offer lasts ten seconds" {
  set_time_limit(120s)
  tab = open_tab("/")
  play(tab, "A race")
  tab.type("Spring", "90")
  tab.click("Sleepers")
  wait(9s)
  expect tab.is_visible("Undo")
  wait(2s)
  expect not tab.is_visible("Undo")
}

test "the offer stands while someone looks through other scenes" {
  tab = open_tab("/")
  tab.type("Spring", "90")
  tab.click("A race")
  tab.click("Sleepers")
  tab.click("Undo")
  expect tab.value("Spring") == "90"
}

// Each way to set the toy up. They all change it, in any scene and whichever bird is chosen.
type Change = tune | refinish | hang | put_away | line_up

fn make(tab: BrowserTab, change: Change) {
  tab.click("Choose Pip")
  match change {
    :tune => tab.type("Spring", "100")
    :refinish => tab.type("Finish of pole 4", "Oiled")
    :hang => tab.click("Hang on pole 4")
    :put_away => tab.click("Put in the box")
    :line_up => tab.click("Line up")
  }
}

// The scene, the poles' finishes, where each bird is and how it's tuned.
fn set_up(tab: BrowserTab) -> List<Text> {
  var seen = tab.texts(css(".story")) + tab.texts(css(".compartment"))
  for which in 1..=4 { seen.push(tab.value("Finish of pole {which}")) }
  for name in tab.texts(css(".rider .name")) { seen.push("{name} at {depth(tab, name)}") }
  for name in Name.all {
    tab.click("Choose {name.label}")
    seen.append(tab.texts(css(".dial output")))
  }

  seen
}

test "whatever a scene or an Undo clears away is offered back, if someone had set it up" {
  set_time_limit(120s)
  (first, second) = (each(Change.all), each(Change.all))
  tab = open_tab("/")
  make(tab, first)
  earlier = set_up(tab)
  tab.click("A race")
  make(tab, second)
  later = set_up(tab)
  for expected in [earlier, later, earlier] {
    tab.click("Undo")
    expect set_up(tab) == expected
  }
}

test "a scene that has only been played with is cleared away without an offer" {
  tab = open_tab("/")
  for button in ["Flick all", "Turn all", "Choose Hush", "A race"] { tab.click(button) }
  expect not tab.is_visible("Undo")
  make(tab, :refinish)
  tab.click("Sleepers")
  tab.click("Undo")
  expect not tab.is_visible("Undo")
}

test "an Undo brings back birds as they were lined up, on the finishes that they had" {
  set_time_limit(120s)
  tab = open_tab("/")
  play(tab, "Sleepers", 15s)
  tab.click("Line up")
  for _ in 0..2 {
    wait(2s)
    expect depths(tab, ["Ruby", "Ziggy", "Olive", "Dash"]) == [0.0; 4]
    expect depths(tab, ["Tock", "Bruno", "Hush", "Pip"]) == [88.0; 4]
    expect [3, 4].all(which => tab.value("Finish of pole {which}") == "waxed")
    tab.click("A race")
    tab.click("Undo")
  }
}

test "an Undo ends a pause" {
  tab = open_tab("/")
  play(tab, "A race")
  for button in ["Pause", "Line up", "Sleepers", "Pause", "Undo"] { tab.click(button) }
  expect tab.is_visible("Pause") and tab.attribute("A race", "aria-pressed") == "true"
}

test "an Undo resumes the runs of the set-up that it brings back" {
  set_time_limit(120s)
  tab = open_tab("/")
  play(tab, "A race")
  tab.click("Choose Ruby")
  tab.type("Weight", "4")
  wait(2s)
  tab.click("Traffic jam")
  tab.click("Undo")
  wait(15s)
  expect entries(tab) == race_entries
}

test "undoing a scene that ended a carry puts the bird back, with the tuning that it got in the hand" {
  tab = paused_tab()
  carry(tab, "Flick Bruno", 4, 300.0)
  tab.type("Spring", "90")
  tab.press_in("A race", "enter")
  tab.pointer_up()
  tab.click("Undo")
  tab.click("Choose Bruno")
  expect tab.has_text("Choose Bruno", "Pole 2") and depth(tab, "Bruno") == 160.0
  expect tab.value("Spring") == "90"
}
