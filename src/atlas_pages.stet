// The atlas, as players read it.
import ./atlas { Atlas, Find }
import ./buildings { Building }
import ./grid { Spot }
import ./maps { Frame, Marks }
import ./phrases { door_status, possible_sites }
import ./streets
import ./view { View }

const close_up_radius = 8

// The street plan so far, the buildings that are found, and the leads, best first.
pub fn overview(view: View, reader: Spot) -> Text {
  known = view.atlas
  var marks = found_buildings(known)
  var lines = List<Text>()
  for building, find in known.finds { lines.push(describe_find(view, building, find)) }

  leads = Building.all
    .filter(
      building => not known.finds.has(building) and not known.clues_about(building).is_empty()
    )
    .map(building => (building, known.sites(building)))
  for (building, sites) in leads.sorted_by(lead => lead.1.size) {
    lines.push(describe_lead(known, building, sites))
    _ = marks.get_or_insert(likeliest(known, sites), building.letter().lower_ascii())
  }

  _ = marks.get_or_insert(reader, "@")
  """
    The atlas has {known.finds.size} of the {Building.all.size} buildings, and {known.streets.size} of the {streets.count} streets.
    {maps.whole(spot => marks.get(spot) else ground(known, spot))}
    W found  w likely site  - | + street  . searched  @ you
    {lines.join("\n")}
    """
}

// All that's known about one building.
pub fn entry(view: View, building: Building) -> Text {
  known = view.atlas
  if known.finds.get(building) is some(find) { return describe_find(view, building, find) }

  var lines = known.clues_about(building).map(clue => clue.words())
  if lines.is_empty() {
    return "Nobody has copied anything about the {building.title()} yet."
  }

  sites = known.sites(building)
  var marks = found_buildings(known)
  for site in sites {
    marks[site] = if known.is_on_street(site) { "X" } else { "?" }
  }

  center = likeliest(known, sites)
  if Set.of(center.within(close_up_radius)).has_all(Set.of(sites)) {
    lines += Frame.around(center, close_up_radius)
      .draw(spot => marks.get(spot) else ground(known, spot))
  } else {
    lines.push(maps.whole(spot => marks.get(spot) else ground(known, spot)))
  }

  lines.push("? possible  X possible, and on a street  - | + street  . searched")
  lines.push(describe_lead(known, building, sites))
  lines.join("\n")
}

fn describe_find(view: View, building: Building, find: Find) -> Text {
  street = view.atlas.streets.first_where(each => each.has(find.door))
  address = street.map(each => " on {each.name}") else ""
  credit = find.finder.map(name => ", found by {name}") else ""
  uncopied = view.count_uncopied(building)
  work = if uncopied > 0 { ", {uncopied} to copy" } else { "" }
  status = door_status(view.desert, building, find.door)
  "{building.title()}: at {find.door.label()}{address}{credit}, {status}{work}"
}

fn describe_lead(known: Atlas, building: Building, sites: [Spot]) -> Text {
  "{building.title()}: {possible_sites(sites.size)}, try {likeliest(known, sites).label()}"
}

fn likeliest(known: Atlas, sites: [Spot]) -> Spot {
  known.likeliest(sites) else panic("the real site is always possible")
}

fn found_buildings(known: Atlas) -> Marks {
  Map.of_pairs(known.finds.map((building, find) => (find.door, building.letter())))
}

fn ground(known: Atlas, spot: Spot) -> Text {
  runs_east = known.streets.any(street => street.has(spot) and street.runs_east())
  runs_south = known.streets.any(street => street.has(spot) and not street.runs_east())
  match (runs_east, runs_south) {
    (true, true) => "+"
    (true, false) => "-"
    (false, true) => "|"
    (false, false) => if known.searched.has(spot) { "." } else { " " }
  }
}
