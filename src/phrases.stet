// Wording that several replies share.
import ./buildings { Building }
import ./desert { Desert, hours_per_day }
import ./grid { Spot }

pub fn clock(hour: Size) -> Text {
  "Day {hour / hours_per_day + 1}, {(hour % hours_per_day).zero_pad(2)}:00"
}

pub fn weather(desert: Desert) -> Text {
  tomorrow = desert.wind_on(desert.day() + 1)
  left = hours_per_day - desert.hour % hours_per_day
  outlook = if tomorrow == desert.wind() {
    "will tomorrow too"
  } else {
    "turns {tomorrow.name} in {hours(left)}"
  }

  "{clock(desert.hour)}. The wind drives the sand {desert.wind().name}, and {outlook}."
}

pub fn door_status(desert: Desert, building: Building, door: Spot) -> Text {
  if building.is_open_at(door, desert) { return "open" }
  depth = desert.sand.depth(door)
  "under {feet(depth)} of sand ({depth - building.clearance} to clear)"
}

pub fn hours(count: Int) -> Text { count.with_noun("hour", "hours") }

pub fn feet(count: Int) -> Text { count.with_noun("foot", "feet") }

pub fn possible_sites(count: Int) -> Text { count.with_noun("possible site", "possible sites") }
