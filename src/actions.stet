// The requests that change something. Each edits a draft of the State, which is thrown away if the
// request is refused. The server only calls `run`. The other public functions are public so that
// the secrecy proofs can follow an action a step at a time.
import ./atlas { Atlas }
import ./explorers { Explorer, Name }
import ./fences
import ./grid { Spot }
import ./hauling
import ./look_pages
import ./news { News }
import ./protocol { Action, Goal }
import ./refusal { Refusal }
import ./relics { Relic, Whereabouts }
import ./sand { Sand }
import ./scouting
import ./state { save_turn, State }
import ./world { World }

// Returns the reply.
pub fn run(edit state: State, name: Name, action: Action) -> Text {
  // **`leave` and `go` always get an explorer out,** however few paces they have. The only one
  // that's refused is `go` to a building that hasn't been found.
  claim match action {
    :go(:building(building)) => succeeds == (old state).world().atlas.finds.has(building)
    :go(_) | :leave => succeeds
    else => true
  }

  claim if succeeds and action is :go(_) | :leave { not state.world().underground.has(name) }

  // Whoever leaves stands above the entrance.
  spec before = (old state).world()
  claim if action is :leave
      and (old state).is_valid()
      and before.underground.get(name) is some(room) {
    state.explorer(name).spot == before.real_city().door(room)
  }

  // Only planting or pulling a fence can spoil a forecast.
  claim if action is not :fence | :pull(_) { state.world().desert == before.desert }

  // The fence that's planted is the one that was forecast.
  claim if succeeds and action is :fence {
    state.world().desert == before.desert.with_fence(name, (old state).explorer(name).spot)
  }

  // No action takes down somebody else's fence, or turns out anyone who didn't ask to go.
  claim every fence in before.desert.fences {
    fence.owner == name or state.world().desert.fences.has(fence)
  }

  claim every other, _ in before.underground {
    (other == name and action is :go(_) | :leave) or state.world().underground.has(other)
  }

  // **A relic only changes spots as its hauler walks, and never onto more than 3 feet of sand.**
  claim if (old state).is_valid() {
    every relic: Relic {
      state.relic_spot(relic) == (old state).relic_spot(relic)
        or (action is :go(_)
          and before.relics.whereabouts(relic) == :hauled(name)
          and before.desert.sand.depth(state.explorer(name).spot) <= 3)
    }
  }

  // Only `take` and `drop` make a relic change hands, and only the explorer's own.
  claim every relic: Relic {
    is_own_doing(
      before.relics.whereabouts(relic),
      state.world().relics.whereabouts(relic),
      name,
      action,
    )
  }

  var world = state.world(), explorer = state.explorer(name)
  explorer.act_at(world.desert.hour)
  reply = perform(edit world, edit state.news, name, edit explorer, action)
  save_turn(edit state.explorers, name, explorer)
  state.save_world(world)
  with_look(state, name, action, reply)
}

spec fn is_own_doing(was: Whereabouts, now: Whereabouts, name: Name, action: Action) -> Bool {
  now == was
    or (action is :take_relic and was is :in_room | :dropped(_) and now == :hauled(name))
    or (action is :drop_relic and was == :hauled(name) and now is :dropped(_) | :home(_))
}

pub fn with_look(state: State, name: Name, action: Action, take reply: Text) -> Text {
  if action is :copy_walls { reply } else { "{reply}\n{look_pages.look(state, name)}" }
}

pub fn perform(
  edit world: World,
  edit news: News,
  name: Name,
  edit explorer: Explorer,
  action: Action,
) -> Text {
  claim world.real_city() == old world.real_city()
  claim if action is :go(goal) {
    fails == (goal is :building(building) and not (old world).atlas.finds.has(building))
  }

  claim if action is not :fence | :pull(_) { world.desert == old world.desert }
  claim every fence in old world.desert.fences {
    fence.owner == name or world.desert.fences.has(fence)
  }

  claim every other, _ in old world.underground {
    (other == name and action is :go(_) | :leave) or world.underground.has(other)
  }

  match action {
    :go(goal) => walk(edit world, edit news, name, edit explorer, goal)
    :fence => plant(edit world, name, explorer.spot)
    :pull(spot) => {
      world.pull(name, spot else explorer.spot)
      "Your fence comes down."
    }
    :enter => "You climb in by the {world.enter(name, explorer.spot).entrance}."
    :copy_walls => copy_walls(edit world, edit news, name)
    :leave => {
      world.leave(name)
      "You are out in the wind."
    }
    :take_relic => "You take up the {world.take_relic(name, explorer.spot).title()} relic."
    :drop_relic => drop_relic(edit world, edit news, name, explorer.spot)
  }
}

fn walk(
  edit world: World,
  edit news: News,
  name: Name,
  edit explorer: Explorer,
  goal: Goal,
) -> Text {
  claim world.real_city() == old world.real_city()
  claim every other, room in world.underground { (old world).underground.get(other) == room }
  claim if succeeds { not world.underground.has(name) }
  claim if succeeds {
    to = destination_of(goal, old explorer.spot, old world.atlas)
    result
      == describe_walk(explorer.spot, to, old world.relics.is_hauling(name), old world.desert.sand)
  }

  destination = destination_of(goal, explorer.spot, world.atlas)
  is_hauling = world.relics.is_hauling(name)
  world.leave(name)
  route = advance(edit explorer, destination, is_hauling, world.desert.sand, world.atlas)
  scouting.look_around(edit world, edit news, scouting.lookouts_along(route, name))
  describe_walk(explorer.spot, destination, is_hauling, world.desert.sand)
}

// Returns each spot that the explorer steps on.
pub fn advance(
  edit explorer: Explorer,
  goal: Spot,
  is_hauling: Bool,
  sand: Sand,
  atlas: Atlas,
) -> List<Spot> {
  if is_hauling { return hauling.haul_toward(edit explorer, goal, sand, atlas) }
  explorer.walk_toward(goal)
}

fn describe_walk(reached: Spot, destination: Spot, is_hauling: Bool, sand: Sand) -> Text {
  if reached == destination { return "You walk to {destination.label()}." }
  if is_hauling and hauling.deep_sand_ahead(reached, destination, sand) is some(dune) {
    return "The sand at {dune.label()} is too deep for the relic."
  }

  left = reached.paces_to(destination)
  "You stop for breath, {left.with_noun("pace", "paces")} short of {destination.label()}."
}

pub fn destination_of(goal: Goal, from: Spot, atlas: Atlas) -> Spot {
  match goal {
    :spot(spot) => spot
    :building(building) => atlas.finds.get(building)?.door else fail Refusal.not_found_yet
    :ahead(direction, paces) => from.moved(direction, paces)
  }
}

fn plant(edit world: World, name: Name, spot: Spot) -> Text {
  if world.underground.has(name) { fail Refusal.inside }
  reused = world.plant(name, spot)
  wind = world.desert.wind()
  deed = if reused is some(fence) {
    "You replant your fence from {fence.spot.label()}"
  } else {
    "You plant a fence"
  }

  far_end = spot.moved(wind, fences.wake_length)
  "{deed}. The wind starts to scour {wind.name} to {far_end.label()}."
}

fn copy_walls(edit world: World, edit news: News, name: Name) -> Text {
  copied = world.copy_inscriptions(name)
  if copied.is_empty() {
    return "There's nothing on these walls that the atlas lacks."
  }

  news.announce(world.desert.hour, "{name} has copied the walls of the {copied[0].anchor.title()}.")
  "You copy into the atlas:\n" + copied.map(clue => "  {clue.words()}").join("\n")
}

fn drop_relic(edit world: World, edit news: News, name: Name, spot: Spot) -> Text {
  relic = world.drop_relic(name, spot)
  if world.relics.whereabouts(relic) is :dropped(_) {
    return "You set down the {relic.title()} relic."
  }

  news.announce(world.desert.hour, "{name} has brought the {relic.title()} relic home.")
  if world.relics.are_all_home() { news.announce(world.desert.hour, "Every relic is home.") }
  "The {relic.title()} relic is home."
}
