// Proves that the game keeps its secret: where the unfound buildings and streets lie, and what the
// uncopied walls say. Each function does the same thing in two games that have different cities,
// and says whether players would be told the same. Nothing calls them.
import ./explorers { Name }
import ./protocol { Query }
import ./queries
import ./refusal { Refusal }
import ./state { State }
import ./world { World }
import ./buildings { Building }

type Outcome = replied(Text) | refused(Refusal)

fn outcome(request: fn() -> Text fails Refusal) -> Outcome {
  :replied(request() catch refusal { return :refused(refusal) })
}

// The two cities may differ in anything that the atlas lacks, except for how many inscriptions are
// left in a building that has been found, which the atlas shows.
spec fn look_alike(one: World, other: World) -> Bool {
  identical(one.desert, other.desert)
    and identical(one.atlas, other.atlas)
    and identical(one.underground, other.underground)
    and every room: Building {
      if one.atlas.finds.has(room) { one.walls_left(room).size == other.walls_left(room).size }
    }
}

fn with_world(take state: State, other: World) -> State {
  state.save_world(other)
  state
}

// **No query's reply or refusal depends on the secret.**
pub fn queries_keep_the_secret(state: State, other: World, name: Name, query: Query) -> Bool
    fails nothing {
  claim if look_alike(state.world(), other) { result }

  twin = with_world(copy state, other)
  outcome(() => queries.run(state, name, query)) == outcome(() => queries.run(twin, name, query))
}
