// Reads a signed-in player's line as a request.
import ./buildings { Building }
import ./grid { Column, Direction, Row, Spot }
import ./refusal { Refusal }

// A spot that is none stands for the one where the explorer is.
pub type Query = help | look | map | forecast(Spot?) | atlas | atlas_entry(Building) | relics | news

// Any further, and the way round the back of the desert could be the shorter one.
pub type Stride = Int where 1 <= it < grid.height / 2

pub type Goal = spot(Spot) | building(Building) | ahead(Direction, Stride)

pub type Action =
  | go(Goal)
  | fence
  | pull(Spot?)
  | enter
  | copy_walls
  | leave
  | take_relic
  | drop_relic

pub type Request = query(Query) | action(Action) | quit

pub fn parse(line: Str) -> Request {
  plain = line.lower_ascii().replace(",", " ")
  words = plain.words().list()
  match words {
    ["help"] | ["?"] => :query(:help)
    [] | ["look"] | ["l"] => :query(:look)
    ["map"] => :query(:map)
    ["atlas"] => :query(:atlas)
    ["atlas", name] => :query(:atlas_entry(parse_building(name)))
    ["relics"] => :query(:relics)
    ["news"] => :query(:news)
    ["go", ..] => :action(:go(parse_goal(words[1..])))
    ["forecast"] => :query(:forecast(none))
    ["forecast", x, y] => :query(:forecast(parse_spot(x, y)))
    ["fence"] => :action(:fence)
    ["fence", ..] => fail Refusal.fence_elsewhere
    ["pull"] => :action(:pull(none))
    ["pull", x, y] => :action(:pull(parse_spot(x, y)))
    ["enter"] => :action(:enter)
    ["copy"] => :action(:copy_walls)
    ["leave"] => :action(:leave)
    ["take"] => :action(:take_relic)
    ["drop"] => :action(:drop_relic)
    ["quit"] => :quit
    [word] => :action(:go(:ahead(parse_direction(word), 1)))
    [word, count] => :action(:go(:ahead(parse_direction(word), parse_stride(count))))
    else => fail Refusal.unknown_command
  }
}

// A direction wins over the start of a building's name, so `go w` is west, and `go wa` the
// Watchtower.
fn parse_goal(words: [Str]) -> Goal {
  match words {
    [word] if find_direction(word) is some(direction) => :ahead(direction, 1)
    [name] => :building(parse_building(name))
    [word, count] if word.to_int() is none => :ahead(parse_direction(word), parse_stride(count))
    [x, y] => :spot(parse_spot(x, y))
    else => fail Refusal.bad_spot
  }
}

fn parse_spot(x: Str, y: Str) -> Spot {
  Spot {
    x: Column.of(x.to_int() else fail Refusal.bad_spot) else fail Refusal.bad_spot,
    y: Row.of(y.to_int() else fail Refusal.bad_spot) else fail Refusal.bad_spot,
  }
}

// The start of a name is enough.
fn parse_building(word: Str) -> Building {
  Building.all.first_where(building => building.name.starts_with(word))
    else fail Refusal.unknown_building
}

fn parse_direction(word: Str) -> Direction {
  find_direction(word) else fail Refusal.unknown_command
}

fn find_direction(word: Str) -> Direction? {
  Direction.all.first_where(
    direction => word == direction.name or word == direction.name.first_bytes(1)
  )
}

fn parse_stride(word: Str) -> Stride {
  Stride.of(word.to_int() else fail Refusal.bad_stride) else fail Refusal.bad_stride
}

expect parse("  GO 63,31 ") == :action(:go(:spot(Spot { x: 63, y: 31 })))
expect parse("go tem") == :action(:go(:building(:temple)))
expect parse("w 15") == :action(:go(:ahead(:west, 15)))
expect parse("go west") == parse("w") and parse("go w 3") == parse("west 3")
expect parse("go 64 0") fails :bad_spot
expect parse("go 0 -1") fails :bad_spot
expect parse("north 99999999999999999999") fails :bad_stride
expect parse("dig here") fails :unknown_command

test "any line is a request or a refusal" (line: Text) {
  _ = parse(line) catch _ { return }
}

test "a word that's a direction by itself is the same after `go`, and any other is a building" {
  names = Direction.all.map(direction => "{direction.name}")
    + Building.all.map(building => "{building.name}")
  name = each(names)
  start = name[..each(1..=name.size)]
  word = each(start.lower_ascii(), start.upper_ascii())
  named = Building.all.filter(building => building.name.starts_with(start))

  alone: Request? = parse(word) catch _ { none }
  if alone is some(:action(:go(_))) {
    for line in ["go {word}", "go {word} 1", "{word} 1"] { expect parse(line) == alone }
  } else if named is [building] {
    expect parse("go {word}") == :action(:go(:building(building)))
  } else {
    expect parse("go {word}") fails :unknown_building
  }

  for building in named {
    expect parse("atlas {word}") == :query(:atlas_entry(building))
  }
}
