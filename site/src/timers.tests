// Runs and races, as the stopwatches and the poles show them.
import test_tabs { becomes_true, css, open_tab, wait }
import ./helpers/expected { no_records, race_without_dash }
import ./helpers/readings { courses, entries, placings, records, timer }
import ./helpers/steps { carry, move_birds, play }

with test_tabs

test "a stopwatch counts the toy's seconds, and stands still in a pause" {
  tab = open_tab("/")
  play(tab, "A race")
  tab.click("Half speed")
  wait(2s)
  tab.click("Pause")
  shown = timer(tab, "Dash")
  expect shown.strip_suffix(" s running")?.to_float() is some(seconds) and 0.94 <= seconds <= 1.0
  wait(1s)
  expect timer(tab, "Dash") == shown and tab.count(css(".timer")) == 4
}

test "retuning scraps a run, and the other racers move up" {
  set_time_limit(120s)
  tab = open_tab("/")
  play(tab, "A race", 2s)
  tab.click("Choose Dash")
  tab.type("Weight", "1")
  expect timer(tab, "Dash") == "Scrapped by retuning" and placings(tab).is_empty()
  wait(6s)
  expect placings(tab) == ["Pole 4: 1st 7.19 s"] and timer(tab, "Ziggy") == "7.19 s 39 pecks"
  wait(8s)
  expect placings(tab) == ["Pole 1: 2nd 9.07 s", "Pole 2: 3rd 15.00 s", "Pole 4: 1st 7.19 s"]
  expect timer(tab, "Dash") == "Scrapped by retuning"
  tab.click("Turn all")
  expect placings(tab).is_empty() and timer(tab, "Dash") == "0.00 s running"
}

test "picking a racer up scraps its run, though Escape puts it back" {
  set_time_limit(120s)
  tab = open_tab("/")
  play(tab, "A race", 2s)
  carry(tab, "Flick Dash", 1, 322.0)
  tab.press("escape")
  tab.pointer_up()
  wait(14s)
  expect timer(tab, "Dash") == "Scrapped by picking up"
  expect placings(tab) == ["Pole 1: 2nd 9.07 s", "Pole 2: 3rd 15.00 s", "Pole 4: 1st 7.19 s"]
}

test "the page says what scrapped a run" {
  (control, said) = each(
    ("Hang on pole 4", "Scrapped by moving"),
    ("Put in the box", "Scrapped by boxing"),
    ("Finish of pole 4", "Scrapped by refinishing"),
    ("Flick", "0.00 s restarted by a flick"),
    ("Turn pole 4 over", "0.00 s restarted by a turn"),
  )
  tab = open_tab("/")
  play(tab, "A race", 500ms)
  if control == "Finish of pole 4" { tab.type(control, "Waxed") } else { tab.click(control) }
  expect timer(tab, "Ziggy") == said and timer(tab, "Dash").ends_with("running")
}

test "a bird that only creeps doesn't stall, and alone it has no place" {
  set_time_limit(120s)
  tab = open_tab("/")
  play(tab, "Traffic jam")
  move_birds(tab, ["Hush"], "Hang on pole 4")
  move_birds(tab, ["Dash", "Pip", "Ruby"], "Put in the box")
  tab.click("Flick Hush")
  wait(28s)
  expect entries(tab) == ["Hush: 26.85 s, 1 peck"]
  expect placings(tab).is_empty() and records(tab) == no_records
}

test "a bird that starts 5 mm down is timed, but isn't racing and sets no record" {
  set_time_limit(120s)
  tab = open_tab("/")
  play(tab, "A race")
  tab.type("Hang at", "5")
  move_birds(tab, ["Dash"], "Hang on pole 3")
  tab.click("Flick all")
  wait(16s)
  expect entries(tab) == race_without_dash + ["Dash: 5.41 s, 31 pecks"]
  expect courses(tab)[3] == "Bare, from 5 mm, alone"
    and records(tab)[0] == "Ziggy, 7.19 s, 39 pecks"
}

test "a racer that's flicked again is timed from there, and drops out of the race" {
  set_time_limit(120s)
  tab = open_tab("/")
  play(tab, "A race")
  expect becomes_true(3s, () => timer(tab, "Dash") == "2.00 s running")
  tab.click("Flick Dash")
  expect timer(tab, "Dash") == "0.00 s restarted by a flick"
  wait(14s)
  expect entries(tab) == race_without_dash + ["Dash: 3.60 s, 21 pecks"]
  expect courses(tab)[3] == "Bare, from 156 mm, alone"
    and records(tab)[0] == "Ziggy, 7.19 s, 39 pecks"
}

test "Keep turning starts a run" {
  tab = open_tab("/")
  play(tab, "A race")
  tab.click("Choose Dash")
  tab.type("Hang at", "440")
  tab.click("Hang on pole 3")
  tab.click("Keep turning")
  wait(1500ms)
  expect timer(tab, "Dash").ends_with("running")
}

test "on a phone or a laptop, a stopwatch stays within its compartment" {
  tab = open_tab("/")
  play(tab, "A race")
  tab.type("Finish of pole 1", "Waxed")
  tab.click("Flick")
  for width in [340, 390, 768, 1070, 1280] {
    tab.resize(width, 800)
    for name in ["Pip", "Ziggy"] {
      face = css(`.timer[aria-label^="` + name + `"]`)
      expect not tab.overflows_horizontally(face)
      expect tab.bounding_box(face).y >= tab.bounding_box("Choose {name}").y
    }
  }
}
