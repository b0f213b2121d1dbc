// How the page tests open the page, and what they do to it.
import test_tabs { BrowserTab, css, open_blank_tab, open_tab, wait }

with test_tabs

pub fn paused_tab() -> BrowserTab {
  tab = open_tab("/")
  tab.click("Pause")
  tab
}

pub fn touch_tab(width: Int = 1280, height: Int = 800) -> BrowserTab {
  tab = open_blank_tab()
  tab.add_touch_screen()
  tab.resize(width, height)
  tab.visit("/")
  tab
}

// With few frames, a long wait is quick to test. A test that looks at a short moment asks for more.
pub fn speed_up(tab: BrowserTab, frame_rate: Int = 20) {
  tab.set_frame_rate(frame_rate)
  tab.click("Full speed")
}

// Chooses a scene, and lets it run at full speed for a time.
pub fn play(tab: BrowserTab, scene: Str, time: Duration = 0s) {
  speed_up(tab)
  tab.click(scene)
  wait(time)
}

// In the stage's own units, the poles are 150 apart and a depth of 0 is 78 from the top.
pub fn point(pole: Int, millimeters: F64) -> (F64, F64) {
  (150.0 * F64(pole) - 75.0, 78.0 + millimeters)
}

// Drags a bird to a place on a pole, and doesn't let go.
pub fn carry(tab: BrowserTab, from: Str, pole: Int, millimeters: F64) {
  tab.hover(from)
  tab.pointer_down()
  (x, y) = point(pole, millimeters)
  tab.point_at(css("#poles"), x, y)
}

// Chooses each bird in turn, and presses a button such as "Put in the box" for it.
pub fn move_birds(tab: BrowserTab, names: [Text], button: Str) {
  for name in names {
    tab.click("Choose {name}")
    tab.click(button)
  }
}

pub fn clear_logbook(tab: BrowserTab) {
  tab.click("Clear")
  tab.click("Clear it")
}

// Opens the page on what's in the old storage slot, where the logbook was kept before it had a
// ledger. Today's page only reads that slot, to carry it over.
pub fn tab_with_old_logbook(saved: Str) -> BrowserTab {
  tab = open_blank_tab()
  tab.store(:local, "logbook", saved)
  tab.visit("/")
  tab
}
