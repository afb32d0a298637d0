// What an explorer sees: the replies to `look` and `map`.
import ./buildings { Building }
import ./desert { Desert }
import ./explorers { Explorer, Name }
import ./fences { Fence }
import ./grid { Spot }
import ./idleness { active_explorers }
import ./maps { Frame, Marks }
import ./phrases { door_status, hours, weather }
import ./relic_pages
import ./relics { Relic }
import ./state { Explorers, State }
import ./view { View }
import ./world { sight }

const max_names_listed = 8

pub fn look(state: State, name: Name) -> Text {
  world = state.world()
  if world.underground.get(name) is some(room) { return look_inside(world.view(), name, room) }
  look_outside(
    world.view(),
    active_explorers(state.explorers, world.desert.hour),
    name,
    state.explorer(name),
  )
}

pub fn map(view: View, everyone: Explorers, viewer: Spot) -> Text {
  marks = marks_for(view, active_explorers(everyone, view.desert.hour), viewer)
  "{weather(view.desert)}\n{maps.relief(view.desert, view.atlas, marks)}"
}

fn look_outside(view: View, active: [(Name, Spot)], name: Name, explorer: Explorer) -> Text {
  paces = explorer.paces_at(view.desert.hour)

  var lines: List<Text> = [weather(view.desert)]
  picture = maps.close_up(
    Frame.around(explorer.spot, sight),
    view.desert,
    view.atlas,
    marks_for(view, active, explorer.spot),
  )
  lines += picture
  lines.push(maps.close_up_key)
  if picture.any(row => row.contains("$")) { lines.push("$ a dropped relic") }
  lines.push(
    "You are at {explorer.spot.label()}, with {paces.with_noun("pace", "paces")} in your legs."
  )
  if view.relics.hauled_by(name) is some(relic) { lines.push(relic_pages.in_hand(relic)) }

  for fence in view.desert.fences {
    if fence.owner == name { lines.push(fence_status(view.desert, fence)) }
  }

  in_sight = Set.of(explorer.spot.within(sight))
  for building, find in view.atlas.finds {
    if in_sight.has(find.door) {
      lines.push(
        "The {building.entrance} of the {building.title()} at {find.door.label()} is {door_status(view.desert, building, find.door)}."
      )
    }
  }

  company = active.filter(((other, spot)) => other != name and in_sight.has(spot))
  if not company.is_empty() {
    names =
      company.first_items(max_names_listed).map(((other, spot)) => "{other} at {spot.label()}")
    lines.push(
      "Nearby: {names.join(", ")}{if company.size > names.size { " and more" } else { "" }}."
    )
  }

  lines.join("\n")
}

fn look_inside(view: View, name: Name, room: Building) -> Text {
  uncopied = view.count_uncopied(room)
  walls = if uncopied == 0 {
    "There's nothing left to copy. Type: leave"
  } else {
    "The walls have {uncopied.with_noun("inscription", "inscriptions")} that the atlas lacks. Type: copy"
  }

  var lines: List<Text> = ["You are inside the {room.title()}.", room.room, walls]
  if Relic.of(room) is some(relic) { lines.push(relic_pages.in_room(view, relic)) }
  if view.relics.hauled_by(name) is some(relic) { lines.push(relic_pages.in_hand(relic)) }
  lines.join("\n")
}

fn fence_status(desert: Desert, fence: Fence) -> Text {
  wake = fence.wake(desert.wind())
  bare = wake.count(spot => desert.sand.depth(spot) == 0)
  work = if wake.is_empty() {
    "lies along the wind"
  } else {
    "has bared {bare} of {wake.size} spots"
  }

  "Your fence at {fence.spot.label()} {work}, and falls in {hours(fence.falls_at - desert.hour)}."
}

fn marks_for(view: View, active: [(Name, Spot)], viewer: Spot) -> Marks {
  var marks = maps.fences_and_finds(view.desert, view.atlas)
  for (_, spot) in active {
    if not marks.has(spot) { marks[spot] = "&" }
  }

  for relic in relics.all {
    if view.relics.whereabouts(relic) is :dropped(spot) and not marks.has(spot) {
      marks[spot] = "$"
    }
  }

  marks[viewer] = "@"
  marks
}
