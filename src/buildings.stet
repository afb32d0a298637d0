// The buildings that every city has.
import ./desert { Desert }
import ./grid { Spot }

// `clearance` is the most sand that can lie at a building's entrance without closing it. Each name
// begins with its own letter, which marks it on the maps.
pub table Building | clearance: Size | entrance: Str | room: Str {
  archive          | 0               | "doorway"     | "Clay tablets fill the shelves, and most of them are complaints."
  bathhouse        | 1               | "archway"     | "Tiled fish swim round and round an empty pool."
  cistern          | 0               | "stairwell"   | "Forty pillars go down into the dark. Something still drips."
  dyeworks         | 1               | "courtyard"   | "Six vats stand in a row, and the last is still faintly blue."
  embassy          | 1               | "portico"     | "A painted map shows a sea where you are standing."
  forge            | 0               | "doorway"     | "A half-made shovel lies on the anvil. They tried digging, too."
  granary          | 1               | "hatch"       | "The bins are swept clean. A cat's prints are baked into a brick."
  hospice          | 0               | "doorway"     | "Every bed has been turned to face the one window."
  inn              | 1               | "courtyard"   | "A board game waits on a table. It is black's move."
  jail             | 0               | "grating"     | "Every cell stands open, and the keys hang neatly on their hook."
  kiln             | 1               | "flue"        | "The last firing was never unpacked: two hundred water jars."
  lighthouse       | 2               | "lantern"     | "A bronze mirror still looks out for ships."
  mint             | 0               | "doorway"     | "The newest coins show a queen with a scarf across her mouth."
  necropolis       | 0               | "stairwell"   | "The only citizens who meant to be buried lie here in good order."
  observatory      | 2               | "dome"        | "A brass ring points at a star that has since moved on."
  palace           | 0               | "gate"        | "The throne has been raised on bricks, one course for each year."
  rookery          | 2               | "loft"        | "A thousand pigeonholes, and in one a message that was never sent."
  school           | 1               | "courtyard"   | "On a slate, a child has drawn a house with sand up to its roof."
  temple           | 0               | "portico"     | "The god of the wind has been turned to face the wall."
  watchtower       | 5               | "parapet"     | "Notches climb the stair, where the watch kept count of the sand."
}

// Where the search begins. It's in the atlas from the start.
pub const landmark = Building.watchtower

pub fn Building.is_open_under(self, depth: Size) -> Bool { depth <= @clearance }

// Whether the building is open in this desert, if that's where its entrance is.
pub fn Building.is_open_at(self, door: Spot, desert: Desert) -> Bool {
  @is_open_under(desert.sand.depth(door))
}

pub fn Building.letter(self) -> Text { @name.first_bytes(1).upper_ascii() }

pub fn Building.title(self) -> Text { "{@letter()}{@name[1..]}" }

expect Set.of(Building.all.map(building => building.letter())).size == Building.all.size
