import test_tabs { BrowserTab, css, open_tab, wait }

with test_tabs

// How many millimeters a bird is drawn below the top of its pole's travel of 440.
fn depth(tab: BrowserTab, name: Str) -> F64 {
  transform = tab.attribute("Flick {name}", "transform") else panic("{name} isn't on a pole")
  y = (transform.strip_prefix("translate(0 ")?.strip_suffix(")"))?.to_float()
  220.0 + (y else panic("the transform has another form"))
}

test "Ruby hangs still until she's flicked, and then comes down" {
  tab = open_tab("/")
  wait(1s)
  expect depth(tab, "Ruby") == 0.0
  tab.click("Flick Ruby")
  wait(2s)
  expect 80.0 < depth(tab, "Ruby") < 100.0
}

test "a bird can be flicked from the keyboard" {
  key = each("enter", "space")
  tab = open_tab("/")
  tab.press_in("Flick Ruby", key)
  wait(1s)
  expect depth(tab, "Ruby") > 10.0
}
