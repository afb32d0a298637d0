// The relics, as players read of them.
import ./relics { Relic, Relics }
import ./state { Explorers }
import ./view { View }

// Where each found building's relic is.
pub fn overview(view: View, everyone: Explorers) -> Text {
  var lines: List<Text> = ["{view.relics.count_home()} of the {relics.all.size} relics are home."]
  for relic in relics.all {
    find = view.atlas.finds.get(relic) else continue
    place = match view.relics.whereabouts(relic) {
      :in_room => "in its room at {find.door.label()}"
      :hauled(name) => "hauled by {name}, at {state.hauler(everyone, name).spot.label()}"
      :dropped(spot) if relics.is_too_deep(view.desert.sand, spot) => "buried at {spot.label()}"
      :dropped(spot) => "lying at {spot.label()}"
      :home(name) => "home, brought by {name}"
    }

    lines.push("{relic.title()}: {place}")
  }

  lines.join("\n")
}

// What `look` says of a relic, inside the room that it comes from.
pub fn in_room(view: View, relic: Relic) -> Text {
  if view.relics.whereabouts(relic) is not :in_room { return "Its relic has been taken." }
  "Its relic is here: {describe(relic)}. Type: take"
}

pub fn in_hand(relic: Relic) -> Text { "You are hauling the {relic.title()} relic." }

table describe(relic: Relic) -> Str {
  :archive     => "the city's charter, cut in a slab of basalt"
  :bathhouse   => "a bronze spout in the shape of a dolphin"
  :cistern     => "the marble gauge that measured the last of the water"
  :dyeworks    => "a copper cauldron, stained with indigo"
  :embassy     => "a stone anchor, the gift of a seafaring king"
  :forge       => "the master smith's great hammer"
  :granary     => "the bronze bushel that every harvest was measured by"
  :hospice     => "a cedar medicine chest with a hundred drawers"
  :inn         => "an iron signboard that shows a sleeping camel"
  :jail        => "a ball and chain, with the shackle unlocked"
  :kiln        => "a glazed urn as tall as its potter"
  :lighthouse  => "the great brass lamp"
  :mint        => "the iron dies that struck the last coin"
  :necropolis  => "an alabaster likeness of the city's founder"
  :observatory => "a silver globe of the stars"
  :palace      => "the queen's gilded footstool"
  :rookery     => "the bell that called the pigeons in"
  :school      => "an abacus with beads of river stone"
  :temple      => "a harp that only the wind was allowed to play"
  :watchtower  => panic("a Relic is never the Watchtower")
}
