// An explorer who has done nothing for too long is left off the maps, and drops any relic.
import ./explorers { Name }
import ./grid { Spot }
import ./relics { IdleHauler, Relic, Relics }
import ./state { Explorers }

const active_hours = 72

// Whoever last acted before this is idle.
fn first_active_hour(now: Size) -> Int { now - active_hours }

// The most recently active come first.
pub fn active_explorers(everyone: Explorers, hour: Size) -> List<(Name, Spot)> {
  recent =
    everyone.all_by(it => it.acted_at).from((first_active_hour(hour), 0)).reversed().to_list()
  recent.map(((name, explorer)) => (name, explorer.spot))
}

// The haulers who are left off the maps in this hour.
pub fn idle_haulers(everyone: Explorers, held: Relics, hour: Size) -> List<IdleHauler> {
  claim every each in result {
    held.whereabouts(each.relic) == :hauled(each.name)
      and everyone.row(each.name) is some(idler)
      and idler.spot == each.spot
      and hour - idler.acted_at > 72
  }

  claim every relic: Relic {
    if held.whereabouts(relic) is :hauled(name)
        and everyone.row(name) is some(idler)
        and hour - idler.acted_at > 72 {
      any each in result { each.relic == relic }
    }
  }

  relics.all.filter_map(relic => {
    :hauled(name) = held.whereabouts(relic) else return none
    explorer = state.hauler(everyone, name)
    if explorer.acted_at >= first_active_hour(hour) { return none }
    IdleHauler { name, relic, spot: explorer.spot }
  })
}
