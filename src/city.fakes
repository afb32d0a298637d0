import ./atlas { Atlas }

// Another city that has all that's in the atlas, and differs in the rest. Its other doors and
// streets move to hiding places, if the clues allow. A found room has as many inscriptions as
// before, and any other has none.
pub fn disguised(real: City, known: Atlas, hiding_places: [Spot], edit rng: random.Rng) -> City {
  var places = copy hiding_places
  rng.shuffle(edit places)
  var doors = copy real.doors
  for building in Building.all {
    at = places.find_where(spot => known.allows(building, spot) and not doors.has(spot))
      else continue
    doors[Int(building)] = places[at]
  }

  var plan = real.streets.filter(street => known.streets.has(street))
  stone = any_of(hiding_places, edit rng)
  plan.push(Street { name: "Nowhere Lane", start: stone, end: stone })

  var inscriptions = List<Clue>()
  for clue in real.inscriptions {
    if known.clues.has(clue) {
      inscriptions.push(clue)
    } else if known.finds.has(clue.anchor) {
      subject = any_of(Building.all, edit rng)
      paces = doors[Int(clue.anchor)].paces_to(doors[Int(subject)])
      inscriptions.push(Clue {
        ..clue,
        subject,
        bearing: none,
        paces: clues.Paces { least: paces, most: paces },
      })
    }
  }

  City { streets: plan, inscriptions, doors }
}

fn any_of<T: Copy>(items: [T], edit rng: random.Rng) -> T { items[rng.below(items.size)] }
