// What happens each hour, in order: the wind moves the sand and empties the rooms that it closes,
// the explorers look around, and idle haulers drop their relics.
import ./desert { Desert }
import ./idleness
import ./news { News }
import ./relics { IdleHauler, Relic }
import ./reports { report_hour, report_idle_haulers }
import ./scouting
import ./state { State }
import ./world { Lookout, World }

pub fn pass_hour(edit state: State) {
  // **Whoever is put out stands above the entrance.**
  claim if (old state).is_valid() {
    every name, room in (old state).world().underground {
      state.explorer(name).spot == state.world().real_city().door(room)
    }
  }

  // Nobody is turned out of a building that's still open.
  claim every name, room in (old state).world().underground {
    state.world().underground.has(name)
      or state.world().desert.sand.depth(state.world().real_city().door(room)) > room.clearance
  }

  claim if (old state).is_valid() { state.is_valid() }
  claim state.world().desert == (old state).world().desert.an_hour_on()

  // **An hour moves no relic to another spot.** It drops just those whose haulers have gone idle.
  claim every relic: Relic { state.relic_spot(relic) == (old state).relic_spot(relic) }
  claim every relic: Relic {
    was = (old state).world().relics.whereabouts(relic)
    if was is :hauled(name)
        and state.explorers.row(name) is some(idler)
        and state.world().desert.hour - idler.acted_at > 72 {
      state.world().relics.whereabouts(relic) == :dropped(idler.spot)
    } else {
      state.world().relics.whereabouts(relic) == was
    }
  }

  now = state.world()
  idlers = idleness.idle_haulers(state.explorers, now.relics, now.desert.hour + 1)
  next = next_hour(now, edit state.news, scouting.lookouts_among(state.explorers), idlers)
  state.save_world(next)
}

// Returns the world an hour later, and tells what happened in it. This is only public so that the
// secrecy proofs can follow it.
pub fn next_hour(now: World, edit news: News, lookouts: [Lookout], idlers: [IdleHauler]) -> World {
  claim result.desert.hour == now.desert.hour + 1 and result.real_city() == now.real_city()
  claim result.desert == now.desert.an_hour_on()
  claim result.relics.dropped_just(now.relics, idlers)
  claim every name, room in result.underground { now.underground.get(name) == room }
  claim every name, room in now.underground {
    result.underground.has(name)
      or result.desert.sand.depth(result.real_city().door(room)) > room.clearance
  }

  var next = now.an_hour_on()
  report_hour(edit news, now.view(), next.view())
  scouting.look_around(edit next, edit news, lookouts)
  prove identical(next.relics, now.relics)
  report_idle_haulers(edit news, next.desert.hour, idlers)
  next.abandon_relics(idlers)
  next
}

// **The desert that's forecast is the one that eight hours bring.** Nothing calls this.
pub fn forecast_comes_true(edit state: State) -> Bool {
  claim result

  start = state.world().desert
  predicted = start.forecast()
  for hour in 0..8 {
    invariant state.saved_world() is some(now)
      and now.desert == Desert.forecast.given(start).after(hour).future

    pass_hour(edit state)
  }

  state.world().desert == predicted
}
