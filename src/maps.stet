// Draws the ground as text.
import ./atlas { Atlas }
import ./desert { Desert }
import ./grid { Spot }
import ./world

pub const close_up_key =
  "Numbers are feet of sand.  . bare  # street  @ you  & explorer  T open  t buried"

// What's drawn in place of the ground at some spots.
pub type Marks = Map<Spot, Text>

// The buildings that have been found.
pub fn landmarks(desert: Desert, atlas: Atlas) -> Marks {
  var marks = Marks()
  for building, find in atlas.finds {
    is_open = building.is_open_under(desert.sand.depth(find.door))
    marks[find.door] = if is_open { building.letter() } else { building.letter().lower_ascii() }
  }

  marks
}

// The depth of the sand at each spot in sight of `center`. The first line has the columns' numbers.
pub fn close_up(center: Spot, desert: Desert, atlas: Atlas, marks: Marks) -> List<Text> {
  window(center, spot => {
    depth = desert.sand.depth(spot)
    marks.get(spot) else if depth == 0 { bare_ground(atlas, spot) } else { "{depth}" }
  })
}

pub fn relief(desert: Desert, atlas: Atlas, marks: Marks) -> Text {
  picture = whole(spot => {
    depth = desert.sand.depth(spot)
    marks.get(spot) else if depth == 0 { bare_ground(atlas, spot) } else { shade(depth) }
  })

  "{picture}\nFeet of sand:  . none  (blank) 1-3  : 4-5  ~ 6-7  ^ 8 or more"
}

fn bare_ground(atlas: Atlas, spot: Spot) -> Text {
  if atlas.is_on_street(spot) { "#" } else { "." }
}

table shade(depth: Size) -> Text {
  0..=3 => " "
  4..=5 => ":"
  6..=7 => "~"
  else  => "^"
}

fn window(center: Spot, cell: fn(Spot) -> Text) -> List<Text> {
  spots = center.within(world.sight)
  side = 2 * world.sight + 1
  var lines: List<Text> = ["   " + spots[..side].map(spot => "{spot.x}".pad_start(3)).join("")]
  for row in spots.chunks(side) {
    lines.push(row_label(row[0]) + row.map(spot => cell(spot).pad_start(3)).join(""))
  }

  lines
}

fn whole(cell: fn(Spot) -> Text) -> Text {
  var ruler = "   "
  for x in 0..grid.width by 5 { ruler.add("{x}".pad_end(5)) }

  var lines: List<Text> = [ruler.trim_end()]
  spots = grid.all_spots()
  for row in spots.chunks(grid.width) {
    lines.push("{row_label(row[0])}{row.map(spot => cell(spot)).join("")}|")
  }

  lines.join("\n")
}

fn row_label(spot: Spot) -> Text { "{spot.y}|".pad_start(3) }
