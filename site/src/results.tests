// What the logbook shows, and what its buttons do. How it's saved is in saving.tests.
import test_tabs { BrowserTab, css, open_tab, wait }
import ./bird { Name }
import ./helpers/expected {
  finishes_entries, finishes_records, no_records, race_entries, race_records, sleepers_entries,
  twice,
}
import ./helpers/readings { entries, records }
import ./helpers/steps { move_birds, play, speed_up, tab_with_old_logbook }
import ./logbook { Logbook }
import ./run { Completion }

with test_tabs

test "a race is logged, and counted again when the poles are turned" {
  set_time_limit(120s)
  tab = open_tab("/")
  expect entries(tab).is_empty() and records(tab) == no_records
  expect tab.has_text(css("#logbook"), "No runs yet.")
  play(tab, "A race", 3s)
  tab.click("Pause")
  wait(1s)
  tab.click("Play")
  wait(17s)
  expect entries(tab) == race_entries and records(tab) == race_records
  tab.click("Turn all")
  wait(16s)
  expect entries(tab) == twice(race_entries)
}

test "an entry gives the tuning, the finish, the starting height and any company" {
  set_time_limit(120s)
  tab = open_tab("/")
  play(tab, "Catching up", 11s)
  expect tab.texts(css("#logbook tbody tr:nth-child(-n+3) td > span")) == [
    "Pip", "10.43 s, 78 pecks", "spring 85, +1 g, gap 0.9 mm", "Bare, from 0 mm, shared",
    "Tock", "10.41 s, 70 pecks", "spring 70, +8 g, gap 0.7 mm", "Bare, from 140 mm, shared",
    "Olive", "9.40 s, 42 pecks", "spring 20, +0 g, gap 0.7 mm", "Bare, from 0 mm, alone",
  ]
  expect entries(tab).size == 5 and records(tab)[0] == "Olive, 9.40 s, 42 pecks"
}

test "sleepers get no entries, and the birds that they stop have stalled" {
  set_time_limit(120s)
  tab = open_tab("/")
  play(tab, "Sleepers", 15s)
  expect entries(tab) == sleepers_entries
  expect tab.count(css("td", text: "Waxed, from 0 mm, shared")) == 2
  expect records(tab) == no_records
}

fn chosen(tab: BrowserTab) -> List<Text> { tab.texts(css(".workshop h2, .dial output")) }

test "Tune like this chooses the bird and sets its dials, from an entry or a record" {
  set_time_limit(120s)
  tab = open_tab("/")
  play(tab, "Wood, wax, oil", 7s)
  tab.reload()
  tab.press_in(
    each("Tune like this: Pip, 6.46 s, 36 pecks, 1st", "Tune like this: the waxed record"),
    "enter",
  )
  expect chosen(tab) == ["Pip", "40 mN·m/rad", "+3 g", "0.8 mm"]
  expect tab.texts(css(".timer[aria-label^='Pip']")) == ["Scrapped by retuning"]
  tab.click("A race")
  expect tab.is_visible("Undo")
}

test "Tune like this leaves a bird running if it's tuned so already" {
  set_time_limit(120s)
  tab = open_tab("/")
  play(tab, "A race", 6s)
  tab.click("A race")
  tab.click("Tune like this: the bare record")
  wait(6s)
  expect chosen(tab)[0] == "Dash" and tab.texts(css(".runner")) == ["Dash ×2"]
}

test "Tune like this leaves a bird in the box, and says what its tuning now is" {
  set_time_limit(120s)
  tab = open_tab("/")
  play(tab, "A race", 6s)
  tab.click("Traffic jam")
  move_birds(tab, ["Dash"], "Put in the box")
  tab.type("Weight", "5")
  tab.click("Choose Pip")
  tab.click("Tune like this: the bare record")
  expect chosen(tab) == ["Dash", "45 mN·m/rad", "+0 g", "1.0 mm"]
  expect tab.has_text("Choose Dash", "In the box")
    and tab.is_visible("Dash has spring 45, +0 g, gap 1.0 mm.")
}

test "an entry's button keeps the focus when the entry moves to the top" {
  set_time_limit(120s)
  tab = open_tab("/")
  play(tab, "Wood, wax, oil", 11s)
  tab.click("Wood, wax, oil")
  button = "Tune like this: Pip, 6.46 s, 36 pecks, 1st"
  tab.focus(button)
  wait(7s)
  expect tab.texts(css(".runner")) == ["Pip ×2", "Ruby"] and tab.is_focused(button)
}

test "Clear asks first, and then empties entries and records for good" {
  set_time_limit(120s)
  tab = open_tab("/")
  play(tab, "Wood, wax, oil", 7s)
  tab.press_in("Clear", "enter")
  expect tab.is_visible("Clear the logbook?")
  tab.press("escape")
  expect entries(tab) == finishes_entries[1..] and records(tab)[1] == finishes_records[1]
  tab.press_in("Clear", "enter")
  tab.press_in("Clear it", "enter")
  expect entries(tab).is_empty() and records(tab) == no_records and tab.is_focused("Clear")

  // Ruby was still running.
  wait(4s)
  tab.reload()
  expect entries(tab) == finishes_entries[..1]
  expect records(tab) == [finishes_records[0], "None yet", "None yet"]
}

// Ruby is left as the chosen bird.
fn empty_poles() -> BrowserTab {
  tab = open_tab("/")
  speed_up(tab)
  move_birds(tab, ["Pip", "Bruno", "Dash", "Olive", "Tock", "Ruby"], "Put in the box")
  tab
}

fn set_dials(tab: BrowserTab, spring: Int, weight: Int, gap: Int) {
  tab.type("Spring", "{spring}")
  tab.type("Weight", "{weight}")
  tab.type("Collar gap", "{gap}")
}

test "a bird that just drops sets no record, and one that sticks has stalled" {
  tab = empty_poles()
  for (spring, gap) in [(100, 15), (70, 13)] {
    set_dials(tab, spring, 8, gap)
    tab.click("Hang on pole 1")
    tab.click("Flick")
    wait(4s)
  }

  expect entries(tab) == ["Ruby: Stalled at 80 mm", "Ruby: 0.62 s, 2 pecks"]
  expect records(tab) == no_records
    and tab.texts(css(".timer[aria-label^='Ruby']")) == ["Stalled at 80 mm"]
}

test "a dead heat shares first place, and the record goes to the first pole" {
  set_time_limit(120s)
  tab = empty_poles()
  tab.click("Choose Pip")
  set_dials(tab, 40, 3, 8)
  for i, name in ["Ruby", "Pip", "Bruno"] {
    tab.click("Choose {name}")
    tab.click("Hang on pole {i + 1}")
  }

  tab.click("Flick all")
  wait(16s)
  expect entries(tab) == [
    "Bruno: 15.00 s, 68 pecks, 3rd",
    "Pip: 9.73 s, 55 pecks, 1st",
    "Ruby: 9.73 s, 55 pecks, 1st",
  ]
  expect records(tab)[0] == "Ruby, 9.73 s, 55 pecks"
}

test "a run that's ended by a bird hung beneath it is logged, even in a pause" {
  tab = empty_poles()
  tab.type("Hang at", "440")
  move_birds(tab, ["Tock", "Ruby"], "Hang on pole 1")
  tab.click("Choose Tock")
  tab.click("Put in the box")
  tab.click("Flick all")
  tab.click("Pause")
  tab.click("Hang on pole 1")
  expect entries(tab) == ["Ruby: 0.00 s, 0 pecks"]
}

fn tab_with_full_logbook() -> BrowserTab {
  var book = Logbook()
  for i in 0..60 {
    bird = Name.all[i % 8]
    ending = run.Ending.completed(Completion { hundredths: 10_000 + i, pecks: 100, place: 2 })
    book.add(Run {
      bird,
      tuning: bird.as_made,
      finish: Finish.all[i % 3],
      from: 0,
      is_shared: false,
      ending,
    })
  }

  tab = tab_with_old_logbook(json.encode(book))
  tab.click("Pause")
  tab
}

test "all 50 entries are listed, and fit a phone, a tablet and a laptop" {
  set_time_limit(120s)
  tab = tab_with_full_logbook()
  listed = entries(tab)
  expect listed.size == 50 and listed[49] == "Bruno: 100.10 s, 100 pecks, 2nd"
  for width in [340, 390, 768, 1070] {
    tab.resize(width, 800)
    panel = tab.bounding_box(css("#logbook"))
    for box in tab.bounding_boxes(css("#logbook .phrase, #logbook button")) {
      expect panel.x <= box.x and box.x + box.width <= panel.x + panel.width
    }

    expect not tab.overflows_horizontally(css("html"))
  }
}

test "a laptop shows the poles, the magnifier and the tape together" {
  set_time_limit(120s)
  tab = tab_with_full_logbook()
  tab.click("Flick all")
  for (width, height) in [(1366, 768), (1440, 800)] {
    tab.resize(width, height)
    for part in [css("#poles"), css(".magnifier"), css(".ticker")] {
      box = tab.bounding_box(part)
      expect box.y >= 0.0 and box.y + box.height <= F64(height)
    }
  }
}
