// Taking and dropping relics, which depends on whether the explorer is in a room.
part of world

pub fn World.take_relic(edit self, name: Name, spot: Spot) -> Relic {
  // Empty hands can always take a relic that's in reach, and no other.
  claim succeeds
    == (every relic: Relic { (old @relics).whereabouts(relic) != :hauled(name) }
      and any relic: Relic { (old self).is_in_reach(relic, name, spot) })
  claim if succeeds {
    (old self).is_in_reach(result, name, spot)
      and @relics.moved_just(old @relics, result, (old @relics).whereabouts(result), :hauled(name))
  }

  if @underground.get(name) is some(room) { return @relics.take_from_room(name, room) }
  @relics.take_from_ground(name, spot, @desert.sand)
}

spec fn World.is_in_reach(self, relic: Relic, name: Name, spot: Spot) -> Bool {
  if @underground.get(name) is some(room) {
    relic == room and @relics.whereabouts(relic) is :in_room
  } else {
    @relics.whereabouts(relic) == :dropped(spot) and @desert.sand.depth(spot) <= 3
  }
}

pub fn World.drop_relic(edit self, name: Name, spot: Spot) -> Relic {
  // A hauler can always set their relic down outside, or bring it home inside the Watchtower.
  spec is_outside = not (old @underground).has(name)
  claim succeeds
    == (any relic: Relic { (old @relics).whereabouts(relic) == :hauled(name) }
      and (is_outside or @underground.get(name) == :watchtower))
  claim if succeeds {
    @relics.moved_just(
      old @relics,
      result,
      :hauled(name),
      if is_outside { :dropped(spot) } else { :home(name) },
    )
  }

  if @underground.get(name) is some(room) { return @relics.bring_home(name, room) }
  @relics.set_down(name, spot)
}

pub fn World.abandon_relics(edit self, idlers: [IdleHauler]) {
  claim @relics.dropped_just(old @relics, idlers)
  claim identical(@underground, old @underground)

  @relics.abandon(idlers)
}
