// What the logbook shows once a scene has been left to run. The newest entry is first.

// "A race", which is over in 16 seconds.
pub const race_entries: List<Text> = [
  "Bruno: 15.00 s, 68 pecks, 4th",
  "Pip: 9.07 s, 68 pecks, 3rd",
  "Ziggy: 7.19 s, 39 pecks, 2nd",
  "Dash: 5.47 s, 32 pecks, 1st",
]

pub const race_records: List<Text> = ["Dash, 5.47 s, 32 pecks", "None yet", "None yet"]

// The other three, if Dash takes no place.
pub const race_without_dash: List<Text> = [
  "Bruno: 15.00 s, 68 pecks, 3rd",
  "Pip: 9.07 s, 68 pecks, 2nd",
  "Ziggy: 7.19 s, 39 pecks, 1st",
]

// "Wood, wax, oil", which is over in 11.
pub const finishes_entries: List<Text> = [
  "Ruby: 9.73 s, 55 pecks, 2nd",
  "Pip: 6.46 s, 36 pecks, 1st",
]

pub const finishes_records: List<Text> = [
  "Ruby, 9.73 s, 55 pecks",
  "Pip, 6.46 s, 36 pecks",
  "None yet",
]

// "Sleepers", which is over in 15.
pub const sleepers_entries: List<Text> = [
  "Olive: 10.81 s, 49 pecks",
  "Ziggy: Stalled at 153 mm",
  "Dash: 4.13 s, 25 pecks",
  "Ruby: Stalled at 72 mm",
]

pub const no_records: List<Text> = ["None yet", "None yet", "None yet"]

// The same entries, once each run has been made a second time.
pub fn twice(entries: [Text]) -> List<Text> { entries.map(entry => entry.replace(":", " ×2:")) }
