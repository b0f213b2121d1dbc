import test_tabs { BrowserTab, css, open_blank_tab, open_tab, wait }

with test_tabs

fn play(tab: BrowserTab, scene: Str, time: Duration) {
  tab.set_frame_rate(20)
  tab.click("Full speed")
  tab.click(scene)
  wait(time)
}

// Each entry's bird and result, from the top.
fn entries(tab: BrowserTab) -> List<Text> {
  results = tab.texts(css(".result"))
  var lines = tab.texts(css(".runner"))
  for i in 0..lines.size { lines[i].add(": {results[i]}") }
  lines
}

// The bare, waxed and oiled records.
fn records(tab: BrowserTab) -> List<Text> { tab.texts(css(".record h3 + p")) }

const no_records: List<Text> = ["None yet", "None yet", "None yet"]

const finishes_entries: List<Text> = ["Ruby: 9.73 s, 55 pecks, 2nd", "Pip: 6.46 s, 36 pecks, 1st"]
const finishes_records: List<Text> = ["Ruby, 9.73 s, 55 pecks", "Pip, 6.46 s, 36 pecks", "None yet"]

test "a race is logged, and counted again when the poles are turned" {
  set_time_limit(120s)
  tab = open_tab("/")
  expect entries(tab).is_empty() and records(tab) == no_records
  expect tab.has_text(css("#logbook"), "No runs yet.")
  play(tab, "A race", 3s)
  tab.click("Pause")
  wait(1s)
  tab.click("Play")
  wait(17s)
  results: List<Text> = [
    "15.00 s, 68 pecks, 4th",
    "9.07 s, 68 pecks, 3rd",
    "7.19 s, 39 pecks, 2nd",
    "5.47 s, 32 pecks, 1st",
  ]
  expect tab.texts(css(".runner")) == ["Bruno", "Pip", "Ziggy", "Dash"]
    and tab.texts(css(".result")) == results
  expect records(tab) == ["Dash, 5.47 s, 32 pecks", "None yet", "None yet"]
  tab.click("Turn all")
  wait(16s)
  expect tab.texts(css(".runner")) == ["Bruno ×2", "Pip ×2", "Ziggy ×2", "Dash ×2"]
  expect tab.texts(css(".result")) == results
}

test "an entry gives the tuning, the finish, the starting height and any company" {
  set_time_limit(120s)
  tab = open_tab("/")
  play(tab, "Catching up", 11s)
  expect tab.texts(css("#logbook tbody tr:nth-child(-n+3) td > span")) == [
    "Pip", "10.43 s, 78 pecks", "spring 85, +1 g, gap 0.9 mm", "Bare, from 0 mm, shared",
    "Tock", "10.41 s, 70 pecks", "spring 70, +8 g, gap 0.7 mm", "Bare, from 140 mm, shared",
    "Olive", "9.40 s, 42 pecks", "spring 20, +0 g, gap 0.7 mm", "Bare, from 0 mm, alone",
  ]
  expect entries(tab).size == 5 and records(tab)[0] == "Olive, 9.40 s, 42 pecks"
}

test "sleepers get no entries, and the birds that they stop have stalled" {
  set_time_limit(120s)
  tab = open_tab("/")
  play(tab, "Sleepers", 15s)
  expect entries(tab) == [
    "Olive: 10.81 s, 49 pecks",
    "Ziggy: Stalled at 153 mm",
    "Dash: 4.13 s, 25 pecks",
    "Ruby: Stalled at 72 mm",
  ]
  expect tab.count(css("td", text: "Waxed, from 0 mm, shared")) == 2
  expect records(tab) == no_records
}

test "entries and records outlast a scene and a reload" {
  set_time_limit(120s)
  tab = open_tab("/")
  play(tab, "Wood, wax, oil", 11s)
  tab.click("A race")
  expect entries(tab) == finishes_entries and records(tab) == finishes_records
  tab.reload()
  expect entries(tab) == finishes_entries and records(tab) == finishes_records
  expect tab.count(css(".toast")) == 0
}

test "an Undo resumes the runs of the set-up that it brings back" {
  set_time_limit(120s)
  tab = open_tab("/")
  play(tab, "A race", 0s)
  tab.click("Choose Ruby")
  tab.type("Weight", "4")
  wait(2s)
  tab.click("Traffic jam")
  tab.click("Undo")
  wait(15s)
  expect entries(tab) == [
    "Bruno: 15.00 s, 68 pecks, 4th",
    "Pip: 9.07 s, 68 pecks, 3rd",
    "Ziggy: 7.19 s, 39 pecks, 2nd",
    "Dash: 5.47 s, 32 pecks, 1st",
  ]
}

test "two tabs that run at once lose none of each other's runs" {
  set_time_limit(120s)
  tabs = [open_tab("/"), open_tab("/")]
  for tab in tabs { play(tab, "Wood, wax, oil", 0s) }
  wait(11s)
  for tab in tabs { expect tab.texts(css(".runner")) == ["Ruby ×2", "Pip ×2"] }
}

test "a logbook that can't be saved says so once, and works on" {
  set_time_limit(120s)
  tab = open_tab("/")
  tab.set_storage_full(true)
  play(tab, "Wood, wax, oil", 7s)
  expect tab.texts(css(".toast")).size == 1 and tab.has_text(css(".toast"), "can't be saved")
  wait(11s)
  expect entries(tab) == finishes_entries and records(tab) == finishes_records
  tab.click("Wood, wax, oil")
  wait(7s)
  expect tab.texts(css(".runner")) == ["Pip ×2", "Ruby"] and tab.count(css(".toast")) == 0

  tab.set_storage_full(false)
  wait(4s)
  tab.reload()
  expect tab.texts(css(".runner")) == ["Ruby ×2", "Pip ×2"]
}

test "a logbook that can't be read back says so once, and works on" {
  set_time_limit(120s)
  tab = open_blank_tab()
  tab.store(:local, "logbook", each("not json", `{"entries":[{"count":1}]}`))
  tab.visit("/")
  expect tab.texts(css(".toast")).size == 1 and tab.has_text(css(".toast"), "couldn't be read")
  play(tab, "Wood, wax, oil", 11s)
  expect entries(tab) == finishes_entries and tab.count(css(".toast")) == 0
  tab.reload()
  expect entries(tab) == finishes_entries and tab.count(css(".toast")) == 0
}

fn chosen(tab: BrowserTab) -> List<Text> { tab.texts(css(".workshop h2, .dial output")) }

test "Tune like this chooses the bird and sets its dials, from an entry or a record" {
  set_time_limit(120s)
  tab = open_tab("/")
  play(tab, "Wood, wax, oil", 7s)
  tab.reload()
  tab.press_in(
    each("Tune like this: Pip, 6.46 s, 36 pecks, 1st", "Tune like this: the waxed record"),
    "enter",
  )
  expect chosen(tab) == ["Pip", "40 mN·m/rad", "+3 g", "0.8 mm"]
  expect tab.texts(css(".timer[aria-label^='Pip']")) == ["Scrapped by retuning"]
  tab.click("A race")
  expect tab.is_visible("Undo")
}

test "Tune like this leaves a bird running if it's tuned so already" {
  set_time_limit(120s)
  tab = open_tab("/")
  play(tab, "A race", 6s)
  tab.click("A race")
  tab.click("Tune like this: the bare record")
  wait(6s)
  expect chosen(tab)[0] == "Dash" and tab.texts(css(".runner")) == ["Dash ×2"]
}

test "an entry's button keeps the focus when the entry moves to the top" {
  set_time_limit(120s)
  tab = open_tab("/")
  play(tab, "Wood, wax, oil", 11s)
  tab.click("Wood, wax, oil")
  button = "Tune like this: Pip, 6.46 s, 36 pecks, 1st"
  tab.focus(button)
  wait(7s)
  expect tab.texts(css(".runner")) == ["Pip ×2", "Ruby"] and tab.is_focused(button)
}

test "Clear asks first, and then empties entries and records for good" {
  set_time_limit(120s)
  tab = open_tab("/")
  play(tab, "Wood, wax, oil", 7s)
  tab.press_in("Clear", "enter")
  expect tab.is_visible("Clear the logbook?")
  tab.press("escape")
  expect entries(tab) == finishes_entries[1..] and records(tab)[1] == finishes_records[1]
  tab.press_in("Clear", "enter")
  tab.press_in("Clear it", "enter")
  expect entries(tab).is_empty() and records(tab) == no_records and tab.is_focused("Clear")

  // Ruby was still running.
  wait(4s)
  tab.reload()
  expect entries(tab) == finishes_entries[..1]
  expect records(tab) == [finishes_records[0], "None yet", "None yet"]
}

test "Clear works though nothing can be saved" {
  set_time_limit(120s)
  tab = open_tab("/")
  play(tab, "Wood, wax, oil", 7s)
  tab.set_storage_full(true)
  tab.click("Clear")
  tab.click("Clear it")
  wait(4s)
  expect entries(tab) == finishes_entries[..1] and records(tab)[1] == "None yet"
}
