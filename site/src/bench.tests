import test_tabs { BrowserTab, css, open_tab }
import ./helpers/readings { depth }

with test_tabs

// Each way to set the toy up. They all change it, in any scene and whichever bird is chosen.
type Change = tune | refinish | hang | put_away | line_up

fn make(tab: BrowserTab, change: Change) {
  tab.click("Choose Pip")
  match change {
    :tune => tab.type("Spring", "100")
    :refinish => tab.type("Finish of pole 4", "Oiled")
    :hang => tab.click("Hang on pole 4")
    :put_away => tab.click("Put in the box")
    :line_up => tab.click("Line up")
  }
}

// The scene, the poles' finishes, where each bird is and how it's tuned.
fn set_up(tab: BrowserTab) -> List<Text> {
  var seen = tab.texts(css(".story")) + tab.texts(css(".compartment"))
  for which in 1..=4 { seen.push(tab.value("Finish of pole {which}")) }
  for name in tab.texts(css(".rider .name")) { seen.push("{name} at {depth(tab, name)}") }
  for name in Name.all {
    tab.click("Choose {name.label}")
    seen.append(tab.texts(css(".dial output")))
  }

  seen
}

test "whatever a scene or an Undo clears away is offered back, if someone had set it up" {
  set_time_limit(120s)
  (first, second) = (each(Change.all), each(Change.all))
  tab = open_tab("/")
  make(tab, first)
  earlier = set_up(tab)
  tab.click("A race")
  make(tab, second)
  later = set_up(tab)
  for expected in [earlier, later, earlier] {
    tab.click("Undo")
    expect set_up(tab) == expected
  }
}

test "a scene that has only been played with is cleared away without an offer" {
  tab = open_tab("/")
  for button in ["Flick all", "Turn all", "Choose Hush", "A race"] { tab.click(button) }
  expect not tab.is_visible("Undo")
  make(tab, :refinish)
  tab.click("Sleepers")
  tab.click("Undo")
  expect not tab.is_visible("Undo")
}
