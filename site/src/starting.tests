// A bird that's flicked at the top starts from rest.
import test_tabs { open_tab, wait }
import ./helpers/expected { race_entries, race_records }
import ./helpers/readings { entries, records }
import ./helpers/steps { play, speed_up }

with test_tabs

test "a double click on Flick all gives the same race as one click" {
  set_time_limit(120s)
  tab = open_tab("/")
  play(tab, "A race", 2s)
  tab.click("Line up")
  tab.set_frame_rate(50)
  tab.click("Slow motion")
  tab.click("Flick all")
  wait(each(25ms, 35ms, 55ms) * 8)
  tab.click("Flick all")
  speed_up(tab)
  wait(16s)
  expect entries(tab) == race_entries
  expect records(tab) == race_records
}

test "a bird that's tuned at the top has the same run, however soon it's flicked" {
  set_time_limit(120s)
  (is_paused, delay) = each((false, 200ms), (false, 1s), (false, 5s), (true, 1s))
  tab = open_tab("/")
  play(tab, "A race", 2s)
  if is_paused { tab.click("Pause") }
  tab.click("Line up")
  tab.type("Collar gap", "10")
  wait(delay)
  tab.click("Flick all")
  wait(5s)
  expect entries(tab) == ["Ziggy: 4.33 s, 21 pecks, 1st"]
  expect records(tab)[0] == "Ziggy, 4.33 s, 21 pecks"
}
