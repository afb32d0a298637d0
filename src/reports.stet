// Decides what counts as news, and words it. Nothing here changes the World.
import ./atlas { Discovery }
import ./buildings { Building }
import ./clues { Place }
import ./desert { Desert }
import ./fences { Fence }
import ./news { News }
import ./relics { IdleHauler }
import ./view { View }

pub fn report_discoveries(edit news: News, hour: Size, discoveries: [Discovery]) {
  for discovery in discoveries {
    news.announce(hour, match discovery {
      :building(name, Place { building, spot: door }) =>
        "{name} has found the {building.title()}! Its {building.entrance} is at {door.label()}."
      :street(name, street) =>
        "{name} has charted {street.name}, from {street.start.label()} to {street.end.label()}."
    })
  }
}

pub fn report_complete_atlas(edit news: News, hour: Size) {
  news.announce(hour, "Every building has been found. Let the sand come: the atlas keeps the city.")
}

pub fn report_hour(edit news: News, before: View, after: View) {
  hour = after.desert.hour

  // Once a room has been copied and its relic taken, its coming and going would only be noise.
  for building, find in before.atlas.finds {
    was_open = building.is_open_at(find.door, before.desert)
    is_open = building.is_open_at(find.door, after.desert)
    if is_open == was_open or not is_worth_a_visit(after, building) { continue }
    news.announce(
      hour,
      "The {building.entrance} of the {building.title()} is {if is_open { "open" } else { "buried" }} again.",
    )
  }

  for name, room in before.underground {
    if not after.underground.has(name) {
      news.tell(name, hour, "Sand pours into the {room.title()}. You scramble out just in time.")
    }
  }

  for fence in before.desert.fences {
    if fence.falls_at <= hour {
      news.tell(fence.owner, hour, "Your fence at {fence.spot.label()} has blown down.")
    } else if has_finished(fence, after.desert) and not has_finished(fence, before.desert) {
      news.tell(fence.owner, hour, "Your fence at {fence.spot.label()} has swept its ground bare.")
    }
  }
}

fn is_worth_a_visit(view: View, room: Building) -> Bool {
  view.count_uncopied(room) > 0 or view.relics.left_in(room) is not none
}

fn has_finished(fence: Fence, desert: Desert) -> Bool {
  wind = desert.wind()
  fence.catches(wind) and fence.wake(wind).all(spot => desert.sand.depth(spot) == 0)
}

pub fn report_idle_haulers(edit news: News, hour: Size, idlers: [IdleHauler]) {
  for IdleHauler { name, relic, spot } in idlers {
    news.announce(hour, "{name} has left the {relic.title()} relic at {spot.label()}.")
  }
}
