// The requests that only look.
import ./explorers { Name }
import ./maps { Marks }
import ./phrases { door_status, weather }
import ./protocol { Query }
import ./state { State }
import ./world { sight, World }

const max_names_listed = 8

const help = """
  look              the ground around you (an empty line does the same)
  map               the dunes of the whole desert, which wraps around at its edges
  go X Y, go NAME   walk to a spot, or to a building that has been found
  n, s, e, w [N]    walk N paces. You regain {explorers.paces_per_hour} paces an hour.
  quit
  """

pub fn run(state: State, name: Name, query: Query) -> Text {
  match query {
    :help => help
    :look => look(state, name)
    :map => {
      world = state.world()
      "{weather(world.desert)}\n{maps.relief(world.desert, world.atlas, marks_for(state, world, name))}"
    }
  }
}

pub fn look(state: State, name: Name) -> Text {
  world = state.world()
  explorer = state.explorer(name)
  paces = explorer.paces_at(world.desert.hour)

  var lines: List<Text> = [weather(world.desert)]
  lines += maps.close_up(explorer.spot, world.desert, world.atlas, marks_for(state, world, name))
  lines.push(maps.close_up_key)
  lines.push(
    "You are at {explorer.spot.label()}, with {paces.with_noun("pace", "paces")} in your legs."
  )

  in_sight = Set.of(explorer.spot.within(sight))
  for building, find in world.atlas.finds {
    if in_sight.has(find.door) {
      lines.push(
        "The {building.title()}'s {building.entrance} at {find.door.label()} is {door_status(world.desert, building, find.door)}."
      )
    }
  }

  company = state.active_explorers(world.desert.hour)
    .filter(((other, spot)) => other != name and in_sight.has(spot))
  if not company.is_empty() {
    names =
      company.first_items(max_names_listed).map(((other, spot)) => "{other} at {spot.label()}")
    lines.push(
      "Nearby: {names.join(", ")}{if company.size > names.size { " and more" } else { "" }}."
    )
  }

  lines.join("\n")
}

fn marks_for(state: State, world: World, viewer: Name) -> Marks {
  var marks = maps.landmarks(world.desert, world.atlas)
  for (_, spot) in state.active_explorers(world.desert.hour) {
    if not marks.has(spot) { marks[spot] = "&" }
  }

  marks[state.explorer(viewer).spot] = "@"
  marks
}
