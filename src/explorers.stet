// One player's explorer.
import ./grid { Spot }

pub const max_paces = 40
pub const paces_per_hour = 8

// Other players see a name, so it can't hold anything that would pass for the server's own words.
pub type Name = Text where 2 <= it.size <= 16 and it.bytes.all(byte => byte is 'a'..='z')

// `paces` is how many were left in the hour `acted_at`, when the explorer last did something.
// `turn` is that deed's place among everyone's joins and actions.
pub data Explorer {
  key_hash: [u8; 32],
  spot: Spot,
  acted_at: Size,
  paces: Size = max_paces,
  turn: Size = 0,
}

pub fn Explorer.paces_at(self, hour: Size) -> Size {
  min(@paces + (hour - @acted_at) * paces_per_hour, max_paces)
}

pub fn Explorer.act_at(edit self, hour: Size) {
  @paces = @paces_at(hour)
  @acted_at = hour
}

// Returns each spot that the explorer steps on.
pub fn Explorer.walk_toward(edit self, goal: Spot) -> List<Spot> {
  // An explorer goes as far as their paces allow, and by a shortest way.
  spec start = old @spot
  claim result.size == min(old @paces, start.paces_to(goal)) and @paces == old @paces - result.size
  claim @spot.paces_to(goal) == start.paces_to(goal) - result.size
  claim every i, spot in result {
    start.paces_to(spot) <= i + 1 and spot.paces_to(goal) == start.paces_to(goal) - i - 1
  }

  var route = List<Spot>()
  while @step_toward(goal) {
    invariant @paces == old @paces - route.size
    invariant start.paces_to(@spot) <= route.size
    invariant @spot.paces_to(goal) == start.paces_to(goal) - route.size
    invariant every i, spot in route {
      start.paces_to(spot) <= i + 1 and spot.paces_to(goal) == start.paces_to(goal) - i - 1
    }

    route.push(@spot)
  }

  route
}

// Takes one pace, or returns false if the explorer has arrived or is too tired.
fn Explorer.step_toward(edit self, goal: Spot) -> Bool {
  // An inscription's paces are the ones that an explorer walks: each is one spot, and one nearer.
  claim result == (old @spot != goal and old @paces > 0)
  claim if result {
    @paces == old @paces - 1
      and (old @spot).paces_to(@spot) == 1
      and @spot.paces_to(goal) == (old @spot).paces_to(goal) - 1
  } else {
    self == old self
  }

  if @spot == goal or @paces == 0 { return false }
  @spot = @spot.next_toward(goal)
  @paces -= 1
  true
}
