// Walking with a relic, which is slow off the charted streets, and stops at deep sand.
import ./atlas { Atlas }
import ./explorers { Explorer }
import ./grid { Spot }
import ./relics
import ./sand { Sand }

pub const paces_on_street = 1
pub const paces_off_street = 3

// Returns each spot that the hauler steps on.
pub fn haul_toward(edit hauler: Explorer, goal: Spot, sand: Sand, atlas: Atlas) -> List<Spot> {
  var route = List<Spot>()
  while step_toward(edit hauler, goal, sand, atlas) { route.push(hauler.spot) }
  route
}

// Takes one step, or returns false if the hauler has arrived or has to stop.
fn step_toward(edit hauler: Explorer, goal: Spot, sand: Sand, atlas: Atlas) -> Bool {
  if hauler.spot == goal or deep_sand_ahead(hauler.spot, goal, sand) is not none { return false }
  next = hauler.spot.next_toward(goal)
  cost = if atlas.is_on_street(next) { paces_on_street } else { paces_off_street }
  if cost > hauler.paces { return false }

  hauler.spot = next
  hauler.paces -= cost
  true
}

// The next step toward the goal, if there is one and it's too deep for a relic.
pub fn deep_sand_ahead(from: Spot, goal: Spot, sand: Sand) -> Spot? {
  next = from.next_toward(goal)
  if from != goal and relics.is_too_deep(sand, next) { next } else { none }
}
