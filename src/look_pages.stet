// What an explorer sees: the replies to `look` and `map`.
import ./buildings { Building }
import ./desert { Desert }
import ./explorers { Explorer, Name }
import ./fences { Fence }
import ./grid { Spot }
import ./idleness { active_explorers }
import ./maps { Frame, Marks }
import ./phrases { door_status, hours, weather }
import ./relic_pages
import ./relics { Relic }
import ./state { Explorers, State }
import ./view { View }
import ./world { sight }

const max_names_listed = 8

pub fn look(state: State, name: Name) -> Text {
  world = state.world()
  if world.underground.get(name) is some(room) { return look_inside(world.view(), name, room) }
  look_outside(
    world.view(),
    active_explorers(state.explorers, world.desert.hour),
    name,
    state.explorer(name),
  )
}

pub fn map(view: View, everyone: Explorers, viewer: Spot) -> Text {
  marks = marks_for(view, active_explorers(everyone, view.desert.hour), viewer)
  "{weather(view.desert)}\n{maps.relief(view.desert, view.atlas, marks)}"
}

fn look_inside(view: View, name: Name, room: Building) -> Text {
  uncopied = view.count_uncopied(room)
  walls = if uncopied == 0 {
    "There's nothing left to copy. Type: leave"
  } else {
    "The walls have {uncopied.with_noun("inscription", "inscriptions")} that the atlas lacks. Type: copy"
  }

  var lines: List<Text> = ["You are inside the {room.title()}.", room.room, walls]
  if Relic.of(room) is some(relic) { lines.push(relic_pages.in_room(view, relic)) }
  if view.relics.hauled_by(name) is some(relic) { lines.push(relic_pages.in_hand(relic)) }
  lines.join("\n")
}

fn look_outside(view: View, active: [(Name, Spot)], name: Name, explorer: Explorer) -> Text {
  here = explorer.spot
  in_sight = Set.of(here.within(sight))
  paces = explorer.paces_at(view.desert.hour)

  var lines: List<Text> = [weather(view.desert)]
  lines += picture_and_key(view, active, here)
  lines.push("You are at {here.label()}, with {paces.with_noun("pace", "paces")} in your legs.")
  if view.relics.hauled_by(name) is some(relic) { lines.push(relic_pages.in_hand(relic)) }
  lines += own_fences(view.desert, name)
  lines += entrances_in(in_sight, view)
  if company_in(in_sight, active, name) is some(line) { lines.push(line) }
  lines.join("\n")
}

fn picture_and_key(view: View, active: [(Name, Spot)], viewer: Spot) -> List<Text> {
  frame = Frame.around(viewer, sight)
  marks = marks_for(view, active, viewer)
  maps.close_up(frame, view.desert, view.atlas, marks) + maps.close_up_key(frame, marks)
}

fn own_fences(desert: Desert, name: Name) -> List<Text> {
  desert.fences.filter(fence => fence.owner == name).map(fence => fence_status(desert, fence))
}

fn fence_status(desert: Desert, fence: Fence) -> Text {
  wake = fence.wake(desert.wind())
  bare = wake.count(spot => desert.sand.depth(spot) == 0)
  work = if wake.is_empty() {
    "lies along the wind"
  } else {
    "has bared {bare} of {wake.size} spots"
  }

  "Your fence at {fence.spot.label()} {work}, and falls in {hours(fence.falls_at - desert.hour)}."
}

fn entrances_in(in_sight: Set<Spot>, view: View) -> List<Text> {
  view.atlas.finds.filter_map((building, find) => {
    if not in_sight.has(find.door) { return none }
    status = door_status(view.desert, building, find.door)
    "The {building.entrance} of the {building.title()} at {find.door.label()} is {status}."
  })
}

fn company_in(in_sight: Set<Spot>, active: [(Name, Spot)], viewer: Name) -> Text? {
  company = active.filter(((other, spot)) => other != viewer and in_sight.has(spot))
  if company.is_empty() { return none }
  names = company.first_items(max_names_listed).map(((other, spot)) => "{other} at {spot.label()}")
  "Nearby: {names.join(", ")}{if company.size > names.size { " and more" } else { "" }}."
}

fn marks_for(view: View, active: [(Name, Spot)], viewer: Spot) -> Marks {
  var marks = maps.fences_and_finds(view.desert, view.atlas)
  for (_, spot) in active {
    if not marks.has(spot) { marks[spot] = "&" }
  }

  for relic in relics.all {
    if view.relics.whereabouts(relic) is :dropped(spot) and not marks.has(spot) {
      marks[spot] = maps.relic_mark
    }
  }

  marks[viewer] = "@"
  marks
}
