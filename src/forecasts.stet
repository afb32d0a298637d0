// What a fence would do. A forecast runs the same desert as the game does, with the fence and
// without it, and is told nothing of the city but what's in the atlas.
import ./atlas { Atlas }
import ./buildings { Building }
import ./clues { Bearing }
import ./desert { Desert, forecast_hours }
import ./explorers { Name }
import ./grid { Spot }
import ./maps { Frame }
import ./phrases { door_status, feet, hours, possible_sites, weather }

pub fn describe(now: Desert, atlas: Atlas, owner: Name, spot: Spot) -> Text {
  claim if succeeds {
    ends_with_effects(result, now.with_fence(owner, spot), now, atlas)
  }

  var planted = copy now
  reused = planted.plant(owner, spot)
  fenced = planted.forecast()
  unfenced = now.forecast()
  frame = Frame.along(spot, now.wind())

  var lines: List<Text> = [
    weather(now),
    "A fence at {spot.label()}, {hours(forecast_hours)} from now:",
  ]
  lines += pictures(frame, fenced, unfenced, atlas)
  if reused is some(fence) {
    lines.push("It would take the place of your fence at {fence.spot.label()}.")
  }

  lines += sand_moved(spot, frame, fenced, unfenced)
  lines += Building.all.filter_map(building => effect_on(building, fenced, unfenced, atlas))
  lines.join("\n")
}

// The reply ends with how each building differs between the two deserts, eight hours on.
pub spec fn ends_with_effects(
  reply: Str,
  planted: Desert,
  untouched: Desert,
  atlas: Atlas,
) -> Bool {
  effects = Building.all.filter_map(
    building => effect_on(building, planted.forecast(), untouched.forecast(), atlas)
  )
  reply.ends_with(effects.join("\n"))
}

fn gain(fenced: Desert, unfenced: Desert, spot: Spot) -> Int {
  fenced.sand.depth(spot) - unfenced.sand.depth(spot)
}

// A turn of the wind can carry most of the sand out of the frame.
fn sand_moved(fence: Spot, frame: Frame, fenced: Desert, unfenced: Desert) -> List<Text> {
  landings = grid.all_spots().filter(spot => gain(fenced, unfenced, spot) > 0)
  moved = landings.sum(spot => gain(fenced, unfenced, spot))
  var lines: List<Text> = ["It would move {feet(moved)} of sand."]

  outside = landings.filter(spot => not frame.has(spot))
  shares = Bearing.all.filter_map(way => {
    there = outside.filter(spot => clues.bearing(fence, spot) == way)
    if there.is_empty() { return none }
    "{feet(there.sum(spot => gain(fenced, unfenced, spot)))} to the {way.words}"
  })

  if not shares.is_empty() {
    lines.push("Sand lands outside the picture: {shares.join(", ")}.")
  }

  lines
}

fn pictures(frame: Frame, fenced: Desert, unfenced: Desert, atlas: Atlas) -> List<Text> {
  var depths: List<Text> = ["Feet of sand, with it:"]
  var changes: List<Text> = ["The difference that it makes:"]
  depths += maps.close_up(frame, fenced, atlas, maps.fences_and_finds(fenced, atlas))
  changes += frame.draw(spot => {
    change = gain(fenced, unfenced, spot)
    if change == 0 { "" } else if change > 0 { "+{change}" } else { "{change}" }
  })

  if frame.columns > frame.rows { return depths + changes }
  List.filled_by(depths.size, i => depths[i].pad_end(32) + changes[i])
}

fn effect_on(building: Building, fenced: Desert, unfenced: Desert, atlas: Atlas) -> Text? {
  // **A fence gets the credit and the blame for just the sites that it opens and closes.**
  spec limit = building.clearance
  spec opened = atlas.sites(building)
    .count(site => fenced.sand.depth(site) <= limit < unfenced.sand.depth(site))
  spec closed = atlas.sites(building)
    .count(site => unfenced.sand.depth(site) <= limit < fenced.sand.depth(site))
  spec is_placed = atlas.clues.any(clue => clue.subject == building)
  claim if not atlas.finds.has(building) {
    (result is not none) == (is_placed and opened + closed > 0)
  }

  claim if not atlas.finds.has(building) and result is some(line) {
    line.ends_with("the {building.title()}, it would uncover {opened} and bury {closed}.")
  }

  // A fence that moves no sand where a building could be never seems to matter to it.
  claim result is none
    or any site in atlas.sites(building) { fenced.sand.depth(site) != unfenced.sand.depth(site) }

  if atlas.finds.get(building) is some(find) {
    with_it = door_status(fenced, building, find.door)
    without = door_status(unfenced, building, find.door)
    if with_it == without { return none }
    return "The {building.title()} would be {with_it}, instead of {without}."
  }

  if atlas.clues_about(building).is_empty() { return none }
  sites = atlas.sites(building)
  uncovered = sites.count(site => is_open_only_in(building, site, fenced, unfenced))
  buried = sites.count(site => is_open_only_in(building, site, unfenced, fenced))
  if uncovered == 0 and buried == 0 { return none }
  possible = possible_sites(sites.size)
  "Of the {possible} for the {building.title()}, it would uncover {uncovered} and bury {buried}."
}

fn is_open_only_in(building: Building, site: Spot, one: Desert, other: Desert) -> Bool {
  building.is_open_at(site, one) and not building.is_open_at(site, other)
}
