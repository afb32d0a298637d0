// The requests that only look.
import ./atlas_pages
import ./buildings { Building }
import ./desert { Desert, forecast_hours }
import ./explorers { Explorer, Name }
import ./fences { Fence }
import ./forecasts
import ./grid { Spot }
import ./hauling
import ./idleness
import ./maps { Frame, Marks }
import ./news { Bookmark }
import ./phrases { clock, door_status, hours, weather }
import ./protocol { Query }
import ./relic_pages
import ./relics { Relic }
import ./state { State }
import ./view { View }
import ./world { sight }

const max_names_listed = 8
const max_news_listed = 20

const help = """
  Find the city's buildings, together. Start by copying the Watchtower's walls.
  The atlas turns inscriptions into likely sites. Plant a fence just upwind of
  one, stay in sight while the wind digs, and get in before the sand returns.
  Paces are never diagonal: 3 east and 2 south make 5.
  Every building but the Watchtower holds a relic. Haul them home to it, one at
  a time. A hauler's step costs {hauling.paces_on_street} pace onto a charted street, and {hauling.paces_off_street} elsewhere.
  More than {relics.max_depth} feet of sand stops a hauler, and buries a dropped relic ($), but a
  fence can cut a pass through a dune. A hauler who stays idle drops the relic.
  look              the ground around you (an empty line does the same)
  map               the dunes of the whole desert, which wraps around at its edges
  go X Y, go NAME   walk to a spot, or to a building that has been found
  n, s, e, w [N]    walk N paces. You regain {explorers.paces_per_hour} paces an hour.
  forecast [X Y]    where a fence would send the sand in the next {forecast_hours} hours
  fence             plant one where you stand. It scours {fences.wake_length} paces downwind, and
                    stands for {fences.lifetime_hours} hours. You have {fences.max_per_explorer}, and then reuse your oldest.
  pull [X Y]        take down one of your fences
  enter, leave      go into the open building that you stand on, or come out
  copy              copy a room's inscriptions into the atlas
  take              take up the relic of the room that you're in, or one dropped here
  drop              set your relic down, or bring it home inside the Watchtower
  relics            where each found building's relic is
  atlas [NAME]      the shared street plan and its leads, or one building's sites
  news              what has happened lately
  quit
  """

pub fn run(state: State, name: Name, query: Query) -> Text {
  // **A forecast compares this explorer's planting the fence now with their not planting it.**
  spec now = state.world().desert
  claim if succeeds and query is :forecast(spot) {
    planted = now.with_fence(name, spot else state.explorer(name).spot)
    forecasts.ends_with_effects(result, planted, now, state.world().atlas)
  }

  world = state.world()
  here = state.explorer(name).spot
  match query {
    :help => help
    :look => look(state, name)
    :map => {
      marks =
        marks_for(world.view(), idleness.active_explorers(state.explorers, world.desert.hour), here)
      relief = maps.relief(world.desert, world.atlas, marks)
      "{weather(world.desert)}\n{relief}"
    }
    :forecast(spot) => forecasts.describe(world.desert, world.atlas, name, spot else here)
    :atlas => atlas_pages.overview(world.view(), here)
    :atlas_entry(building) => atlas_pages.entry(world.view(), building)
    :relics => relic_pages.overview(world.view(), state.explorers)
    :news => {
      items = state.news.since(name, Bookmark {})
      if items.is_empty() { return "Nothing has happened yet." }
      items.last_items(max_news_listed).map(item => "{clock(item.hour)}: {item.text}").join("\n")
    }
  }
}

pub fn look(state: State, name: Name) -> Text {
  world = state.world()
  if world.underground.get(name) is some(room) { return look_inside(world.view(), name, room) }
  look_outside(
    world.view(),
    idleness.active_explorers(state.explorers, world.desert.hour),
    name,
    state.explorer(name),
  )
}

fn look_outside(view: View, active: [(Name, Spot)], name: Name, explorer: Explorer) -> Text {
  paces = explorer.paces_at(view.desert.hour)

  var lines: List<Text> = [weather(view.desert)]
  picture = maps.close_up(
    Frame.around(explorer.spot, sight),
    view.desert,
    view.atlas,
    marks_for(view, active, explorer.spot),
  )
  lines += picture
  lines.push(maps.close_up_key)
  if picture.any(row => row.contains("$")) { lines.push("$ a dropped relic") }
  lines.push(
    "You are at {explorer.spot.label()}, with {paces.with_noun("pace", "paces")} in your legs."
  )
  if view.relics.hauled_by(name) is some(relic) { lines.push(relic_pages.in_hand(relic)) }

  for fence in view.desert.fences {
    if fence.owner == name { lines.push(fence_status(view.desert, fence)) }
  }

  in_sight = Set.of(explorer.spot.within(sight))
  for building, find in view.atlas.finds {
    if in_sight.has(find.door) {
      lines.push(
        "The {building.entrance} of the {building.title()} at {find.door.label()} is {door_status(view.desert, building, find.door)}."
      )
    }
  }

  company = active.filter(((other, spot)) => other != name and in_sight.has(spot))
  if not company.is_empty() {
    names =
      company.first_items(max_names_listed).map(((other, spot)) => "{other} at {spot.label()}")
    lines.push(
      "Nearby: {names.join(", ")}{if company.size > names.size { " and more" } else { "" }}."
    )
  }

  lines.join("\n")
}

fn look_inside(view: View, name: Name, room: Building) -> Text {
  uncopied = view.count_uncopied(room)
  walls = if uncopied == 0 {
    "There's nothing left to copy. Type: leave"
  } else {
    "The walls have {uncopied.with_noun("inscription", "inscriptions")} that the atlas lacks. Type: copy"
  }

  var lines: List<Text> = ["You are inside the {room.title()}.", room.room, walls]
  if Relic.of(room) is some(relic) { lines.push(relic_pages.in_room(view, relic)) }
  if view.relics.hauled_by(name) is some(relic) { lines.push(relic_pages.in_hand(relic)) }
  lines.join("\n")
}

fn fence_status(desert: Desert, fence: Fence) -> Text {
  wake = fence.wake(desert.wind())
  bare = wake.count(spot => desert.sand.depth(spot) == 0)
  work = if wake.is_empty() {
    "lies along the wind"
  } else {
    "has bared {bare} of {wake.size} spots"
  }

  "Your fence at {fence.spot.label()} {work}, and falls in {hours(fence.falls_at - desert.hour)}."
}

fn marks_for(view: View, active: [(Name, Spot)], viewer: Spot) -> Marks {
  var marks = maps.fences_and_finds(view.desert, view.atlas)
  for (_, spot) in active {
    if not marks.has(spot) { marks[spot] = "&" }
  }

  for relic in relics.all {
    if view.relics.whereabouts(relic) is :dropped(spot) and not marks.has(spot) {
      marks[spot] = "$"
    }
  }

  marks[viewer] = "@"
  marks
}
