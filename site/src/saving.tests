// How the logbook is saved. Windows that really overlap are in test/windows.py.
import json
import test_tabs { css, open_tab, wait }
import ./helpers/expected {
  finishes_entries, finishes_records, race_entries, race_records, sleepers_entries, twice,
}
import ./helpers/readings { entries, records }
import ./helpers/steps { clear_logbook, play, tab_with_old_logbook }
import ./ledger { Note }
import ./logbook { Logbook }

with test_tabs

// What the page saved after "A race" and "Sleepers". People have ledgers like it, so leave it as it
// is.
const saved_ledger: Str = embed "samples/ledger.json"

// What the page saved after "A race" and "Wood, wax, oil", before it had a ledger.
const old_logbook: Str = embed "samples/old_logbook.json"

test "entries and records outlast a scene and a reload" {
  set_time_limit(120s)
  tab = open_tab("/")
  play(tab, "Wood, wax, oil", 11s)
  tab.click("A race")
  expect entries(tab) == finishes_entries and records(tab) == finishes_records
  tab.reload()
  expect entries(tab) == finishes_entries and records(tab) == finishes_records
  expect tab.count(css(".toast")) == 0
}

test "a ledger that was saved earlier opens whole, and goes on counting" {
  set_time_limit(120s)
  tab = open_tab("/")
  tab.store_file("logbook/ledger", saved_ledger.bytes)
  tab.reload()
  expect entries(tab) == sleepers_entries + race_entries and records(tab) == race_records
  play(tab, "Sleepers", 15s)
  for _ in 0..2 {
    expect entries(tab) == twice(sleepers_entries) + race_entries and records(tab) == race_records
    tab.reload()
  }
}

test "two tabs that run at once lose none of each other's runs" {
  set_time_limit(120s)
  tabs = [open_tab("/"), open_tab("/")]
  for tab in tabs { play(tab, "Wood, wax, oil") }
  wait(11s)
  for tab in tabs { expect tab.texts(css(".runner")) == ["Ruby ×2", "Pip ×2"] }
}

test "a note that a closed window left is counted once, though it's seen again" {
  tab = open_tab("/")
  ended = json.decode<Logbook>(old_logbook).entries[0].run
  left = json.encode(Note { id: "left", stamp: 1, change: :ended([ended]) })
  for _ in 0..2 {
    tab.store(:local, "logbook/note/left", left, is_heard: false)
    tab.reload()
    expect entries(tab) == ["Ruby: 9.73 s, 55 pecks, 2nd"] and tab.stored_keys(:local).is_empty()
  }
}

test "runs are counted after a Clear that was made while the clock was far ahead" {
  set_time_limit(120s)
  tab = open_tab("/")
  early = Note { id: "early", stamp: 4_000_000_000_000, change: :cleared }
  tab.store(:local, "logbook/note/early", json.encode(early))
  play(tab, "A race", 6s)
  tab.reload()
  expect entries(tab) == ["Dash: 5.47 s, 32 pecks, 1st"]
}

test "a logbook that can't be saved says so once, and works on" {
  set_time_limit(120s)
  tab = open_tab("/")
  tab.set_storage_full(true)
  play(tab, "Wood, wax, oil", 7s)
  expect tab.texts(css(".toast")).size == 1 and tab.has_text(css(".toast"), "can't be saved")
  wait(11s)
  expect entries(tab) == finishes_entries and records(tab) == finishes_records
  tab.click("Wood, wax, oil")
  wait(7s)
  expect tab.texts(css(".runner")) == ["Pip ×2", "Ruby"] and tab.count(css(".toast")) == 0

  tab.set_storage_full(false)
  wait(4s)
  tab.reload()
  expect tab.texts(css(".runner")) == ["Ruby ×2", "Pip ×2"]
}

test "Clear works though nothing can be saved" {
  set_time_limit(120s)
  tab = open_tab("/")
  play(tab, "Wood, wax, oil", 7s)
  tab.set_storage_full(true)
  clear_logbook(tab)
  wait(4s)
  expect entries(tab) == finishes_entries[..1] and records(tab)[1] == "None yet"
}

test "a Clear takes the runs that another tab couldn't save" {
  set_time_limit(120s)
  (racing, clearing) = (open_tab("/"), open_tab("/"))
  clearing.click("Pause")
  racing.set_storage_full(true)
  play(racing, "A race", 6s)
  expect entries(racing).size == 1 and entries(clearing).is_empty()
  racing.set_storage_full(false)
  clear_logbook(clearing)
  wait(2s)
  for tab in [racing, clearing] { expect entries(tab) == ["Ziggy: 7.19 s, 39 pecks, 2nd"] }
}

// This is a known limit, which README.md gives.
test "a Clear that couldn't be saved goes in later, and takes the runs saved meanwhile" {
  set_time_limit(120s)
  (clearing, racing) = (open_tab("/"), open_tab("/"))
  clearing.click("Pause")
  clearing.set_storage_full(true)
  clear_logbook(clearing)
  clearing.set_storage_full(false)

  // Saving Dash's run gives the other tab a turn, in which its Clear goes in.
  play(racing, "A race", 8s)
  racing.reload()
  for tab in [clearing, racing] { expect entries(tab) == ["Ziggy: 7.19 s, 39 pecks, 2nd"] }
}

test "a ledger that can't be read back says so once, is set aside, and is replaced" {
  set_time_limit(120s)
  tab = open_tab("/")
  tab.store_file("logbook/ledger", "not json".bytes)
  tab.reload()
  expect tab.texts(css(".toast")).size == 1 and tab.has_text(css(".toast"), "couldn't be read")
  play(tab, "A race", 6s)
  tab.reload()
  expect entries(tab) == ["Dash: 5.47 s, 32 pecks, 1st"] and tab.count(css(".toast")) == 0
  expect tab.stored_file("logbook.unread")?.text() == "not json"
}

test "an old logbook carries over whole and just once, until it's cleared" {
  set_time_limit(120s)
  tab = tab_with_old_logbook(old_logbook)
  expect entries(tab) == finishes_entries + race_entries
  play(tab, "A race", 16s)
  for _ in 0..2 {
    expect tab.texts(css(".runner")) == ["Bruno ×2", "Pip ×2", "Ziggy ×2", "Dash ×2", "Ruby", "Pip"]
    expect records(tab) == ["Dash, 5.47 s, 32 pecks", "Pip, 6.46 s, 36 pecks", "None yet"]
    tab.reload()
  }

  clear_logbook(tab)
  tab.reload()
  expect entries(tab).is_empty() and records(tab) == ["None yet"; 3]
}

test "an old logbook is kept until it has been carried over, or cleared" {
  set_time_limit(120s)
  tab = tab_with_old_logbook(old_logbook)
  tab.set_storage_full(true)
  play(tab, "A race", 6s)
  tab.set_storage_full(false)
  tab.reload()
  expect entries(tab).size == 6
  clear_logbook(tab)
  tab.reload()
  expect entries(tab).is_empty() and tab.stored_keys(:local).is_empty()
}

test "an old logbook that can't be read back says so once, and works on" {
  set_time_limit(120s)
  tab = tab_with_old_logbook(each("not json", `{"entries":[{"count":1}]}`))
  expect tab.texts(css(".toast")).size == 1 and tab.has_text(css(".toast"), "couldn't be read")
  play(tab, "Wood, wax, oil", 11s)
  expect entries(tab) == finishes_entries and tab.count(css(".toast")) == 0
  tab.reload()
  expect entries(tab) == finishes_entries and tab.count(css(".toast")) == 0
}
