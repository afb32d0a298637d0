fn new_city(seed: Int) -> City {
  var rng = random.new(seed)
  City(edit rng)
}

fn shortest(difference: Int, around: Int) -> Int {
  [difference - around, difference, difference + around].min_by(way => way.abs())
    else panic("no way")
}

// Reads an inscription's words as a player would, without the code's idea of what they mean.
fn is_true(sentence: Str, city: City) -> Bool {
  plain = sentence.trim_suffix(".").lower_ascii()
  words = plain.words().list()
  [subject, anchor] = words.filter_map(word => Building.from_name(word)) else return false
  east = shortest(city.door(subject).x - city.door(anchor).x, 64)
  south = shortest(city.door(subject).y - city.door(anchor).y, 32)

  if words.filter_map(word => word.to_int()) is [least, most]
      and not least <= east.abs() + south.abs() <= most {
    return false
  }

  is_diagonal = east.abs() <= 2 * south.abs() and south.abs() <= 2 * east.abs()
  words.all(word => match word {
    "north" => -south > 2 * east.abs()
    "south" => south > 2 * east.abs()
    "west" => -east > 2 * south.abs()
    "east" => east > 2 * south.abs()
    "north-east" => is_diagonal and south < 0 and east > 0
    "north-west" => is_diagonal and south < 0 and east < 0
    "south-east" => is_diagonal and south > 0 and east > 0
    "south-west" => is_diagonal and south > 0 and east < 0
    else => true
  })
}

test "the words of every inscription are true" (seed: Int) {
  city = new_city(seed)
  for clue in city.inscriptions {
    expect clue.bearing is not none or clue.paces is not none
    expect is_true(clue.words(), city)
  }
}

test "whole inscriptions lead from the landmark to every building" (seed: Int) {
  whole =
    new_city(seed).inscriptions.filter(clue => clue.bearing is not none and clue.paces is not none)
  var reached = Set.of([buildings.landmark])
  for _ in Building.all {
    for clue in whole {
      if reached.has(clue.anchor) { reached.add(clue.subject) }
    }
  }

  expect reached.size == Building.all.size
}

test "every building has a door of its own, on a street" (seed: Int) {
  city = new_city(seed)
  expect Set.of(city.doors).size == Building.all.size
  expect city.doors.all(door => city.streets.any(street => street.has(door)))
}
