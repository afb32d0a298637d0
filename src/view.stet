// All that players may know of the World. Replies and news are worded from this.
import ./atlas { Atlas }
import ./buildings { Building }
import ./desert { Desert }
import ./explorers { Name }
import ./relics { Relics }

pub data View {
  desert: read Desert,
  atlas: read Atlas,
  underground: read Map<Name, Building>,
  relics: read Relics,
  uncopied: List<Size>,  // in the order of Building.all, with 0 for one that hasn't been found
}

pub fn View.count_uncopied(self, room: Building) -> Size { @uncopied[Int(room)] }
