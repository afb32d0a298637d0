// Going in and out of rooms, and copying their walls.
part of world

// This asks the atlas and not the city, so that trying every spot can't reveal a buried door.
pub fn World.enter(edit self, name: Name, spot: Spot) -> Building {
  // The only way in is from the entrance, and nobody else is moved.
  claim if succeeds {
    @underground.get(name) == result and @city.door(result) == spot
  }

  claim every other: Name {
    other == name or @underground.get(other) == old @underground.get(other)
  }

  building: Building =
    Building.all.first_where(each => @atlas.finds.get(each)?.door == spot) else fail Refusal.no_door
  if not @is_open(building) { fail Refusal.door_buried }
  @underground[name] = building
  building
}

pub fn World.leave(edit self, name: Name) {
  // Leaving always works.
  claim succeeds and not @underground.has(name)
  claim never panics
  claim every other: Name {
    other == name or @underground.get(other) == old @underground.get(other)
  }

  _ = @underground.swap_remove(name)
}

// Copies the walls of the room that the explorer is in. Returns the inscriptions that are new.
pub fn World.copy_inscriptions(edit self, name: Name) -> List<Clue> {
  claim identical(@underground, old @underground)

  // Walls are only read from inside their room.
  claim succeeds == @underground.has(name)
  claim every each: Building {
    @walls_left(each)
      == if @underground.get(name) == each { [] } else { (old self).walls_left(each) }
  }

  room = @underground.get(name) else fail Refusal.not_inside
  fresh = @uncopied_in(room)
  @atlas.add_clues(fresh)
  fresh
}

fn World.count_uncopied(self) -> List<Size> {
  claim result.size == Building.all.size
  claim every i, room in Building.all {
    result[i] == if @atlas.finds.has(room) { @walls_left(room).size } else { 0 }
  }

  Building.all.map(room => if @atlas.finds.has(room) { @uncopied_in(room).size } else { 0 })
}

pub spec fn World.walls_left(self, room: Building) -> [Clue] {
  @city.inscriptions.filter(clue => clue.anchor == room and not @atlas.clues.has(clue))
}

fn World.uncopied_in(self, room: Building) -> List<Clue> {
  claim result == @walls_left(room)

  @city.inscriptions.filter(clue => clue.anchor == room and not @atlas.clues.has(clue))
}
