// Proves that the game keeps its secret: where the unfound buildings and streets lie, and what the
// uncopied walls say. Each function does the same thing in two games that look alike but have
// different cities, and shows that players are told the same, and that the games still look alike.
// Nothing calls them.
part proofs/secrecy

import ./actions
import ./explorers { Explorer, Name }
import ./grid { Spot }
import ./hourly
import ./idleness
import ./news { News }
import ./protocol { Action, Goal, Query }
import ./queries
import ./refusal { Refusal }
import ./relics { IdleHauler }
import ./reports
import ./scouting
import ./state { Explorers, State }
import ./world { Lookout, show_the_same, World }

spec fn look_alike(one: State, other: State) -> Bool {
  one.saved_world() is some(first)
    and other.saved_world() is some(second)
    and world.look_alike(first, second)
    and identical(one.news, other.news)
    and identical(one.explorers, other.explorers)
}

// **No query's reply or refusal depends on the secret.**
pub fn queries_keep_the_secret(one: State, other: State, name: Name, query: Query) -> Bool
    fails nothing {
  claim if look_alike(one, other) { result }

  outcome(() => queries.run(one, name, query)) == outcome(() => queries.run(other, name, query))
}

// **No action's reply, refusal or news depends on the secret,** apart from what it earns.
pub fn actions_keep_the_secret(
  edit one: State,
  edit other: State,
  name: Name,
  action: Action,
) -> Bool fails nothing {
  proved require look_alike(one, other)
  proved require if scene_of(one, name) returns mine and scene_of(other, name) returns theirs {
    earns_the_same(mine, theirs, name, action)
  }

  claim result and look_alike(one, other)

  done = rehearse_in_both(one, other, name, action)
  told = act(edit one, name, action)
  other_told = act(edit other, name, action)
  if done is :replied(reply) { _ = look_in_both(one, other, name, action, reply) }
  told == other_told
}

// A walk earns what shows from the spots that it steps on, and a copy earns one room's walls.
spec fn earns_the_same(one: Scene, other: Scene, name: Name, action: Action) -> Bool {
  match action {
    :go(goal) if one.route_to(name, goal) returns route => every spot in route {
      show_the_same(one.world, other.world, spot)
    }
    :copy_walls if one.world.underground.get(name) is some(room) =>
      one.world.walls_left(room) == other.world.walls_left(room)
    else => true
  }
}

// **No news of an hour depends on the secret,** apart from what then shows to an explorer.
pub fn hours_keep_the_secret(edit one: State, edit other: State) fails nothing {
  proved require look_alike(one, other)
  proved require if one.saved_world() is some(first)
      and other.saved_world() is some(second)
      and first.an_hour_on() returns later
      and second.an_hour_on() returns other_later {
    every name: Name {
      if one.explorers.row(name) is some(explorer) {
        show_the_same(later, other_later, explorer.spot)
      }
    }
  }

  claim look_alike(one, other)

  var news = copy one.news, other_news = copy other.news
  (next, other_next) = next_hour_in_both(
    one.world(),
    other.world(),
    edit news,
    edit other_news,
    scouting.lookouts_among(one.explorers),
    idleness.idle_haulers(one.explorers, one.world().relics, one.world().desert.hour + 1),
  )

  hourly.pass_hour(edit one)
  prove identical(one.saved_world(), some(next)) and identical(one.news, news) by {
    unfold hourly.pass_hour
  }

  hourly.pass_hour(edit other)

  // Without these two steps apart, the search is a long one.
  prove identical(other.news, other_news) by { unfold hourly.pass_hour }
  prove identical(other.saved_world(), some(other_next)) by { unfold hourly.pass_hour }
}

// **No join's refusal or news depends on the secret,** apart from what shows from the camp.
pub fn joining_keeps_the_secret(
  edit one: State,
  edit other: State,
  name: Name,
  key_hash: [u8; 32],
) -> Bool fails nothing {
  proved require look_alike(one, other)
  proved require if one.saved_world() is some(first) and other.saved_world() is some(second) {
    show_the_same(first, second, first.camp())
  }

  claim result and look_alike(one, other)

  spot = one.world().camp()
  prove other.world().camp() == spot
  arrive_in_both(one, other, [Lookout { name, spot }])
  join(edit one, name, key_hash) == join(edit other, name, key_hash)
}

type Outcome<T> = replied(T) | refused(Refusal)

fn outcome<T>(request: fn() -> T fails Refusal) -> Outcome<T> {
  :replied(request() catch refusal { return :refused(refusal) })
}
