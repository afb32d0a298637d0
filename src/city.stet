// The city as it really is. It's made once, and saved, so that no later release can move a building
// out from under its inscriptions.
import random
import server/store
import ./buildings { Building }
import ./clues { Clue, Place, Wear }
import ./grid { Spot }
import ./streets { Street }
import ./truth

const min_paces_between_doors = 6

// Beyond the one whole inscription about a building, this many of its neighbors have a worn one.
const worn_clues_per_building = 3

pub type City {
  pub readonly streets: List<Street>,
  pub readonly inscriptions: List<Clue>,
  doors: List<Spot>,  // in the order of Building.all
} where doors.size == Building.all.size
  // **Every inscription is true.**
  claim every clue in @inscriptions {
    clue.holds(@doors[Int(clue.anchor)], @doors[Int(clue.subject)])
  }
  // No two buildings share a spot.
  claim every i in 0..@doors.size {
    every j in 0..i { @doors[i] != @doors[j] }
  }

pub City is store.Row

pub proof fn inscriptions_are_true(city: City) {
  // **Every inscription is true** to a reader who shares no code with whoever carved it.
  claim every clue in city.inscriptions {
    truth.is_true(clue, city.door(clue.anchor), city.door(clue.subject))
  }
}

pub fn City.new(edit rng: random.Rng) -> City {
  plan = streets.lay_out(edit rng)
  doors = place_doors(edit rng, plan)
  var inscriptions = List<Clue>()
  for Carving { anchor, subject, wear } in plan_carvings(edit rng, doors) {
    from = Place { building: anchor, spot: doors[Int(anchor)] }
    to = Place { building: subject, spot: doors[Int(subject)] }
    inscriptions.push(clues.carve(edit rng, from, to, wear))
  }

  City { streets: plan, inscriptions, doors }
}

pub fn City.door(self, building: Building) -> Spot { @doors[Int(building)] }

// Every door is on a street.
fn place_doors(edit rng: random.Rng, plan: [Street]) -> List<Spot> {
  var paving = grid.all_spots().filter(spot => plan.any(street => street.has(spot)))
  loop {
    rng.shuffle(edit paving)
    var doors = List<Spot>()
    for spot in paving {
      if doors.all(door => door.paces_to(spot) >= min_paces_between_doors) { doors.push(spot) }
      if doors.size == Building.all.size { return doors }
    }
  }
}

data Carving { anchor: Building, subject: Building, wear: Wear }

// Each building has a whole inscription about it in one that's nearer to the landmark, so a trail
// of them leads to every door.
fn plan_carvings(edit rng: random.Rng, doors: [Spot]) -> List<Carving> {
  outward = nearest_first(doors, buildings.landmark, Building.all)
  var carvings = List<Carving>()
  for rank in 1..outward.size {
    subject = outward[rank]
    guide = nearest_first(doors, subject, outward[..rank])[0]
    carvings.push(Carving { anchor: guide, subject, wear: :whole })

    others = outward.filter(building => building != subject and building != guide)
    for anchor in nearest_first(doors, subject, others).first_items(worn_clues_per_building) {
      wear: Wear = if rng.chance(0.5) { :bearing_lost } else { :distance_lost }
      carvings.push(Carving { anchor, subject, wear })
    }
  }

  carvings
}

fn nearest_first(doors: [Spot], from: Building, among: [Building]) -> List<Building> {
  among.sorted_by(building => doors[Int(from)].paces_to(doors[Int(building)]))
}
