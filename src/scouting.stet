// Who is looking, and what comes of it. Explorers look around on joining, at each pace and each
// hour.
import ./explorers { Name }
import ./grid { Spot }
import ./news { News }
import ./reports { report_complete_atlas, report_discoveries }
import ./state { Explorers }
import ./world { Lookout, World }

// Puts what the lookouts can see in the atlas, and tells everyone what's new.
pub fn look_around(edit world: World, edit news: News, lookouts: [Lookout]) {
  hour = world.desert.hour
  was_complete = world.atlas.is_complete()
  report_discoveries(edit news, hour, world.survey(lookouts))
  if world.atlas.is_complete() and not was_complete { report_complete_atlas(edit news, hour) }
}

pub fn lookouts_along(route: [Spot], name: Name) -> List<Lookout> {
  route.map(spot => Lookout { name, spot })
}

// Every explorer keeps watch, even while their player is away. If several see something at once,
// the credit goes to the one who acted last.
pub fn lookouts_among(everyone: Explorers) -> List<Lookout> {
  claim every lookout in result { everyone.row(lookout.name)?.spot == lookout.spot }

  var taken = Set<Spot>(), watching = List<Lookout>()
  for row in everyone.all_by(it => it.acted_at).reversed() {
    spot = row.value().spot
    if taken.add(spot) { watching.push(Lookout { name: row.key(), spot }) }
  }

  watching
}
