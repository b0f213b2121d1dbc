// What the page tests read off the page.
import test_tabs { BrowserTab, css }

with test_tabs

// How many millimeters a bird is drawn below the top of its pole's travel of 440.
pub fn depth(tab: BrowserTab, name: Str) -> F64 {
  transform = tab.attribute("Flick {name}", "transform") else panic("{name} isn't on a pole")
  y = (transform.strip_prefix("translate(0 ")?.strip_suffix(")"))?.to_float()
  is_turned = tab.count(css(".turned [aria-label='Flick {name}']")) == 1
  220.0 + (y else panic("the transform has another form")) * if is_turned { -1.0 } else { 1.0 }
}

pub fn depths(tab: BrowserTab, names: [Text]) -> List<F64> { names.map(name => depth(tab, name)) }

pub fn number(tab: BrowserTab, target: Str, attribute: Str) -> F64 {
  tab.attribute(target, attribute)?.to_float() else panic("{target} has no number for {attribute}")
}

// The word whose lamp is lit beside the magnifier.
pub fn lit_lamp(tab: BrowserTab) -> Text { tab.texts(css("[aria-current=true] strong")).join(", ") }

// A bird's count of pecks, their rate and the fall for each, as its lane of the tape gives them.
pub fn figures(tab: BrowserTab, name: Str) -> List<Text> {
  tab.texts(css(".lane.plumage-{name.lower_ascii()} .figure"))
}

// Where each of a bird's marks is, across the 800 units of its lane.
pub fn marks(tab: BrowserTab, name: Str) -> List<F64> {
  places_in(tab.attribute(css(".lane.plumage-{name.lower_ascii()} .marks"), "d") else "")
}

// The x at which each stroke of a path starts.
pub fn places_in(path: Str) -> List<F64> {
  path.split('M').list().filter_map(stroke => stroke.trim().cut(' ').0.to_float())
}

pub fn timer(tab: BrowserTab, name: Str) -> Text {
  tab.texts(css(`.timer[aria-label^="` + name + `"]`)).join("|")
}

pub fn placings(tab: BrowserTab) -> List<Text> { tab.texts(css(".placing")) }

// Each entry's bird and result, from the top.
pub fn entries(tab: BrowserTab) -> List<Text> {
  results = tab.texts(css(".result"))
  var lines = tab.texts(css(".runner"))
  expect lines.size == results.size
  for i in 0..lines.size { lines[i].add(": {results[i]}") }
  lines
}

// Each entry's finish, starting height and company, from the top.
pub fn courses(tab: BrowserTab) -> List<Text> {
  tab.texts(css("td > span")).filter(cell => cell.contains(", from "))
}

// The bare, waxed and oiled records.
pub fn records(tab: BrowserTab) -> List<Text> { tab.texts(css(".record h3 + p")) }
