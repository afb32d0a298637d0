// Walking with a relic, which is slow off the charted streets, and stops at deep sand.
import ./atlas { Atlas }
import ./explorers { Explorer }
import ./grid { Spot }
import ./relics
import ./sand { Sand }

pub const paces_on_street = 1
pub const paces_off_street = 3

// Returns each spot that the hauler steps on.
pub fn haul_toward(edit hauler: Explorer, goal: Spot, sand: Sand, atlas: Atlas) -> List<Spot> {
  // **No step is onto more than 3 feet of sand,** and none is skipped or goes unpaid.
  spec start = old hauler.spot
  claim every spot in result { sand.depth(spot) <= 3 }
  claim is_usual_route(result, start, goal) and hauler.spot == (result.last() else start)
  claim hauler.paces == old hauler.paces - result.sum(spot => price(atlas, spot))

  // A hauler only stops short if the next step is too deep, or can't be paid for.
  claim if hauler.spot != goal {
    next = hauler.spot.next_toward(goal)
    sand.depth(next) > 3 or price(atlas, next) > hauler.paces
  }

  var route = List<Spot>()
  while step_toward(edit hauler, goal, sand, atlas) {
    invariant every spot in route { sand.depth(spot) <= 3 }
    invariant is_usual_route(route, start, goal) and hauler.spot == (route.last() else start)
    invariant hauler.paces == old hauler.paces - route.sum(spot => price(atlas, spot))

    route.push(hauler.spot)
  }

  route
}

spec fn is_usual_route(route: [Spot], start: Spot, goal: Spot) -> Bool {
  every i, spot in route {
    from = if i == 0 { start } else { route[i - 1] }
    spot == from.next_toward(goal) and from.paces_to(spot) == 1
  }
}

spec fn price(atlas: Atlas, spot: Spot) -> Int {
  if any street in atlas.streets { street.has(spot) } { 1 } else { 3 }
}

// Takes one step, or returns false if the hauler has arrived or has to stop.
fn step_toward(edit hauler: Explorer, goal: Spot, sand: Sand, atlas: Atlas) -> Bool {
  if hauler.spot == goal or deep_sand_ahead(hauler.spot, goal, sand) is not none { return false }
  next = hauler.spot.next_toward(goal)
  cost = if atlas.is_on_street(next) { paces_on_street } else { paces_off_street }
  if cost > hauler.paces { return false }

  hauler.spot = next
  hauler.paces -= cost
  true
}

// The next step toward the goal, if there is one and it's too deep for a relic.
pub fn deep_sand_ahead(from: Spot, goal: Spot, sand: Sand) -> Spot? {
  next = from.next_toward(goal)
  if from != goal and relics.is_too_deep(sand, next) { next } else { none }
}
