// What Line up does on the page.
import test_tabs { css, open_tab, wait }
import ./helpers/expected { finishes_records, race_entries, twice }
import ./helpers/readings { courses, depth, depths, entries, figures, placings, records, timer }
import ./helpers/steps { carry, paused_tab, play, touch_tab }

with test_tabs

const racers: List<Text> = ["Pip", "Bruno", "Dash", "Ziggy"]

test "a finished race that's lined up waits, and then comes out the same" {
  set_time_limit(120s)
  tab = open_tab("/")
  play(tab, "A race", 20s)
  expect placings(tab).size == 4
  tab.click("Line up")
  expect depths(tab, racers) == [0.0; 4] and placings(tab).is_empty()
  wait(1m)
  expect depths(tab, racers) == [0.0; 4] and tab.count(css(".timer")) == 0
  expect racers.map(name => figures(tab, name)[0]) == ["68", "68", "33", "40"]
  expect entries(tab).size == 4
  tab.click("Flick all")
  wait(16s)
  expect entries(tab) == twice(race_entries)
}

test "lining up in mid-race scraps the runs that are under way" {
  set_time_limit(120s)
  tab = open_tab("/")
  play(tab, "A race", 6s)
  tab.click("Line up")
  wait(3s)
  for name in ["Pip", "Bruno", "Ziggy"] { expect timer(tab, name) == "Scrapped by moving" }
  expect timer(tab, "Dash") == "" and entries(tab) == ["Dash: 5.47 s, 32 pecks, 1st"]
}

test "a race starts over with a bird's new tuning" {
  set_time_limit(120s)
  tab = open_tab("/")
  play(tab, "A race", 2s)
  tab.click("Choose Dash")
  tab.type("Weight", "1")
  tab.click("Line up")
  tab.click("Flick all")
  wait(16s)
  expect entries(tab) == race_entries[..3] + ["Dash: 5.40 s, 31 pecks, 1st"]
  expect tab.count(css("td", text: "spring 45, +1 g, gap 1.0 mm")) == 1
}

test "a pause outlasts Line up, and a bird that's then flicked alone isn't racing" {
  set_time_limit(120s)
  tab = open_tab("/")
  play(tab, "A race", 2s)
  tab.click("Pause")
  tab.click("Line up")
  expect depths(tab, racers) == [0.0; 4] and tab.is_visible("Play")
  tab.click("Flick Dash")
  wait(6s)
  expect entries(tab) == ["Dash: 5.47 s, 32 pecks"] and placings(tab).is_empty()
  expect depths(tab, ["Pip", "Bruno", "Ziggy"]) == [0.0; 3]
}

test "a queue lines up fender to fender, and the box keeps its birds" {
  set_time_limit(120s)
  tab = open_tab("/")
  play(tab, "Traffic jam", 1m)
  expect tab.has_text(css(".stage"), "All down.")
  tab.click("Line up")
  expect tab.texts(css("#pole-2 .name")) == ["Dash", "Pip", "Ruby", "Hush"]
  expect depths(tab, ["Dash", "Pip", "Ruby", "Hush"]) == [0.0, 88.0, 176.0, 264.0]
  expect tab.count(css(".compartment small", text: "In the box")) == 4
}

test "of the birds that are lined up, only those with a pole to themselves race" {
  set_time_limit(120s)
  tab = open_tab("/")
  play(tab, "Catching up", 2s)
  tab.click("Line up")
  tab.click("Flick all")
  wait(13s)
  expect entries(tab).map(entry => Text(entry.cut(',').0)) == [
    "Pip: 11.91 s", "Tock: 11.90 s", "Ruby: 9.73 s", "Dash: 9.53 s", "Bruno: 9.49 s",
    "Olive: 9.40 s",
  ]
  expect placings(tab) == ["Pole 1: 2nd 9.73 s", "Pole 4: 1st 9.40 s"]
  expect courses(tab) == [
    "Bare, from 0 mm, shared", "Bare, from 88 mm, shared", "Bare, from 0 mm, alone",
    "Bare, from 0 mm, shared", "Bare, from 88 mm, shared", "Bare, from 0 mm, alone",
  ]
}

test "the chosen bird, the speed and Keep turning stay, and no lined-up pole is turned" {
  set_time_limit(120s)
  tab = open_tab("/")
  play(tab, "A race", 6s)
  for button in ["Choose Hush", "Slow motion", "Keep turning", "Line up"] { tab.click(button) }
  wait(1m)
  expect depths(tab, racers) == [0.0; 4] and tab.count(css(".turned")) == 0
  expect tab.texts(css(".workshop h2")) == ["Hush"] and tab.is_checked("Keep turning")
  expect tab.attribute("Slow motion", "aria-pressed") == "true" and tab.is_visible("Pause")
}

test "on oil a lined-up bird slides untimed, but in a pause it waits and can join a race" {
  set_time_limit(120s)
  tab = open_tab("/")
  play(tab, "Wood, wax, oil", 2s)
  tab.click("Line up")
  wait(3s)
  expect depths(tab, ["Ruby", "Pip"]) == [0.0; 2] and depth(tab, "Olive") > 439.0
  expect entries(tab).is_empty()
  tab.click("Pause")
  tab.click("Line up")
  wait(3s)
  tab.click("Flick all")
  wait(5s)
  expect placings(tab).size == 1 and placings(tab)[0].starts_with("Pole 3: 1st")
}

test "a race on all three finishes, from a pause, sets all three records" {
  set_time_limit(120s)
  tab = open_tab("/")
  play(tab, "Wood, wax, oil")
  for button in ["Pause", "Line up", "Flick all"] { tab.click(button) }
  wait(11s)
  expect entries(tab)
    == ["Ruby: 9.73 s, 55 pecks, 3rd", "Pip: 6.46 s, 36 pecks, 2nd", "Olive: 3.03 s, 16 pecks, 1st"]
  expect records(tab) == finishes_records[..2] + ["Olive, 3.03 s, 16 pecks"]
}

test "a big jump of a dial sets a waiting bird off untimed, and Line up puts that right" {
  set_time_limit(120s)
  tab = open_tab("/")
  play(tab, "A race")
  for button in ["Line up", "Choose Pip"] { tab.click(button) }
  tab.type("Collar gap", "13")
  wait(2s)
  expect depth(tab, "Pip") > 10.0 and timer(tab, "Pip") == "Scrapped by moving"
  tab.click("Line up")
  wait(2s)
  expect depth(tab, "Pip") == 0.0
}

test "in a pause, a tape that's wound back stays so through Line up, until Play" {
  set_time_limit(120s)
  tab = open_tab("/")
  play(tab, "A race", 7s)
  tab.type("Wind back", "-4000")
  tab.click("Line up")
  wait(1s)
  expect depths(tab, racers) == [0.0; 4] and tab.value("Wind back") == "-4000"
  tab.click("Play")
  wait(200ms)
  expect tab.value("Wind back") == "0"
}

test "when all is still, winding back pauses nothing, and Line up returns the tape to the present" {
  set_time_limit(120s)
  tab = open_tab("/")
  play(tab, "A race", 25s)
  tab.type("Wind back", "-4000")
  wait(1s)
  expect tab.is_visible("Pause") and tab.value("Wind back") == "-4000"
  tab.click("Line up")
  expect tab.value("Wind back") == "0"
}

test "Line up leaves a held bird in the hand, and it goes back as near as it can" {
  tab = paused_tab()
  carry(tab, "Flick Dash", 4, 300.0)
  tab.press_in("Line up", "enter")
  expect tab.has_text("Choose Dash", "In hand") and tab.count(css(".carried")) == 1
  tab.press("escape")
  expect (depth(tab, "Bruno"), depth(tab, "Dash")) == (0.0, 88.0)
}

test "Line up works from the keyboard, and comes after Turn all" {
  tab = open_tab("/")
  wait(1s)
  tab.focus("Turn all")
  tab.press("tab")
  tab.press(each("enter", "space"))
  wait(1s)
  expect (depth(tab, "Dash"), depth(tab, "Bruno")) == (0.0, 88.0) and tab.is_focused("Line up")
}

test "Line up is beside Flick all on any screen, and a laptop's toolbar is one row" {
  set_time_limit(120s)
  has_touch = each(false, true)
  tab = if has_touch { touch_tab() } else { open_tab("/") }
  for (width, height) in [(340, 700), (390, 800), (768, 800), (1366, 768), (1440, 880)] {
    tab.resize(width, height)
    row = tab.bounding_box("Flick all").y
    expect tab.bounding_box("Line up").y == row and not tab.overflows_horizontally(css(".toolbar"))
    if width > 620 and not has_touch { expect tab.bounding_box("Pause").y == row }
  }
}
