// Draws the ground as text.
import ./atlas { Atlas }
import ./desert { Desert }
import ./grid { Direction, Spot }

// What's drawn in place of the ground at some spots.
pub type Marks = Map<Spot, Text>

pub const relic_mark = "$"

pub fn fences_and_finds(desert: Desert, atlas: Atlas) -> Marks {
  var marks = Marks()
  for fence in desert.fences {
    for post in fence.posts() {
      marks[post] = if fence.catches(:east) { "|" } else { "-" }
    }
  }

  for building, find in atlas.finds {
    is_open = building.is_open_at(find.door, desert)
    marks[find.door] = if is_open { building.letter() } else { building.letter().lower_ascii() }
  }

  marks
}

// The depth of the sand at each spot in the frame.
pub fn close_up(frame: Frame, desert: Desert, atlas: Atlas, marks: Marks) -> List<Text> {
  frame.draw(spot => {
    depth = desert.sand.depth(spot)
    marks.get(spot) else if depth == 0 { bare_ground(atlas, spot) } else { "{depth}" }
  })
}

// The mark for a relic is only explained if the frame has one.
pub fn close_up_key(frame: Frame, marks: Marks) -> List<Text> {
  var lines: List<Text> = [
    "Numbers are feet of sand.  . bare ground  # street  | - fence",
    "@ you  & explorer  W an open building  w a buried one",
  ]
  if marks.any((spot, mark) => mark == relic_mark and frame.has(spot)) {
    lines.push("{relic_mark} a dropped relic")
  }

  lines
}

pub fn relief(desert: Desert, atlas: Atlas, marks: Marks) -> Text {
  picture = whole(spot => {
    depth = desert.sand.depth(spot)
    marks.get(spot) else if depth == 0 { bare_ground(atlas, spot) } else { shade(depth) }
  })

  "{picture}\nFeet of sand:  . none  (blank) 1-3  : 4-5  ~ 6-7  ^ 8 or more"
}

fn bare_ground(atlas: Atlas, spot: Spot) -> Text {
  if atlas.is_on_street(spot) { "#" } else { "." }
}

table shade(depth: Size) -> Text {
  0..=3 => " "
  4..=5 => ":"
  6..=7 => "~"
  else  => "^"
}

// A part of the desert that's small enough to draw with three characters for each spot.
pub data Frame { corner: Spot, columns: Size, rows: Size }

pub fn Frame.around(center: Spot, radius: Size) -> Frame {
  corner = center.moved(:west, radius).moved(:north, radius)
  Frame { corner, columns: 2 * radius + 1, rows: 2 * radius + 1 }
}

// A strip that reaches 7 paces upwind of a spot, 15 downwind and 3 to each side.
pub fn Frame.along(spot: Spot, wind: Direction) -> Frame {
  (columns, rows) = if wind.east_step == 0 { (7, 23) } else { (23, 7) }
  corner = spot.moved(wind, 4).moved(:west, columns / 2).moved(:north, rows / 2)
  Frame { corner, columns, rows }
}

pub fn Frame.has(self, spot: Spot) -> Bool {
  inside = grid.wrapped(spot.x - @corner.x, spot.y - @corner.y)
  inside.x < @columns and inside.y < @rows
}

// The first line has the columns' numbers.
pub fn Frame.draw(self, cell: fn(Spot) -> Text) -> List<Text> {
  var lines: List<Text> = ["   " + @row(0).map(spot => "{spot.x}".pad_start(3)).join("")]
  for south in 0..@rows {
    row = @row(south)
    line = row_label(row[0]) + row.map(spot => cell(spot).pad_start(3)).join("")
    lines.push(line.trim_end())
  }

  lines
}

fn Frame.row(self, south: Int) -> List<Spot> {
  List.filled_by(@columns, east => grid.wrapped(@corner.x + east, @corner.y + south))
}

// The whole desert, with one character for each spot.
pub fn whole(cell: fn(Spot) -> Text) -> Text {
  var ruler = "   "
  for x in 0..grid.width by 5 { ruler.add("{x}".pad_end(5)) }

  var lines: List<Text> = [ruler.trim_end()]
  spots = grid.all_spots()
  for row in spots.chunks(grid.width) {
    lines.push("{row_label(row[0])}{row.map(spot => cell(spot)).join("")}|")
  }

  lines.join("\n")
}

fn row_label(spot: Spot) -> Text { "{spot.y}|".pad_start(3) }
