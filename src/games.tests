// Helpers for the tests that play a game by its typed lines, with no server.
import random
import sha256
import ./actions
import ./buildings { Building }
import ./city { City }
import ./explorers { Name }
import ./grid { Spot }
import ./hourly
import ./protocol
import ./queries
import ./refusal { Refusal }
import ./state { State }
import ./world { World }

// `city` is a copy of the secret, for a test to check the replies against.
pub data Game { state: State, city: City }

fn empty_game(seed: u64) -> Game {
  var state = State()
  state.begin(seed)
  var rng = random.new(seed)
  Game { state, city: City(edit rng) }
}

pub fn new_game(seed: u64) -> Game {
  var game = empty_game(seed)
  for name in ["ann", "bo"] { game.join(name) }
  game
}

// It's Day 1, 00:00, and ann, who is alone, has sent these lines.
pub fn solo_game(seed: u64, lines: [Str]) -> Game {
  var game = empty_game(seed)
  game.join("ann")
  game.play_all("ann", lines)
  game
}

// It's Day 1, 00:00, and the wind blows south. Ann, who is alone, has copied the Watchtower's
// walls, and planted fences at these spots. She stands by the last.
pub fn game_with_fences_at(spots: [Str]) -> Game {
  var game = solo_game(1, ["enter", "copy"])
  for spot in spots { expect game.fence_at("ann", spot) }
  game
}

// It's Day 1, 08:00, and ann stands alone on the open Dyeworks at 44,21, with 40 paces. Copper
// Street (44,16 to 44,30) and Sweepers' Alley (44,23 to 60,23) are charted.
pub fn game_at_the_dyeworks() -> Game {
  var game = solo_game(1, ["go 45 20", "fence", "go 48 20", "fence", "go 44 21"])
  game.pass_hours(8)
  game
}

// The same, once ann has gone in and taken the relic.
pub fn game_with_a_hauler() -> Game {
  var game = game_at_the_dyeworks()
  game.play_all("ann", ["enter", "take"])
  game
}

pub fn Game.join(edit self, name: Name) { @state.join(name, sha256.sha256(name)) }

pub fn Game.world(self) -> World { @state.world() }

pub fn Game.play(edit self, name: Name, line: Str) -> Text {
  match protocol.parse(line) {
    :query(query) => queries.run(@state, name, query)
    :action(action) => @act(name, action)
    :quit => ""
  }
}

pub fn Game.play_all(edit self, name: Name, lines: [Str]) {
  for line in lines { _ = @play(name, line) }
}

// As in the store, a refusal leaves the State as it was.
pub fn Game.act(edit self, name: Name, action: protocol.Action) -> Text {
  var draft = copy @state
  reply = actions.run(edit draft, name, action)
  @state = draft
  reply
}

// Returns whether the explorer got all the way there.
pub fn Game.go(edit self, name: Name, goal: Str) -> Bool {
  @play(name, "go {goal}").starts_with("You walk")
}

// Returns false, and plants nothing, if the explorer stops short.
fn Game.fence_at(edit self, name: Name, spot: Str) -> Bool {
  has_arrived = @go(name, spot)
  if has_arrived { _ = @play(name, "fence") }
  has_arrived
}

// Has an explorer plant a fence that will scour the spot, if they can get there.
pub fn Game.fence_upwind_of(edit self, name: Name, spot: Spot, paces: Int = 2) -> Bool {
  @fence_at(name, upwind_of(spot, @world(), paces).label())
}

pub fn upwind_of(spot: Spot, now: World, paces: Int = 2) -> Spot {
  spot.moved(now.desert.wind(), -paces)
}

pub fn Game.pass_hours(edit self, hours: Int) {
  for _ in 0..hours { hourly.pass_hour(edit @state) }
}

// The news that someone hears while something happens.
pub fn heard_by(edit game: Game, name: Name, event: fn(edit Game) fails Refusal) -> List<Text> {
  bookmark = game.state.news.end_for(name)
  event(edit game)
  game.state.news.since(name, bookmark).map(item => item.text)
}

pub fn count_of(count: Int, one: Str, many: Str) -> Text {
  "{count} {if count == 1 { one } else { many }}"
}

// What a player should be told of an entrance that has this much sand on it.
pub fn real_status(building: Building, depth: Int) -> Text {
  over = depth - building.clearance
  if over <= 0 { return "open" }
  "under {count_of(depth, "foot", "feet")} of sand ({over} to clear)"
}

pub fn Game.wait_at_camp(edit self, name: Name, sign: Str) {
  while not @play(name, "go watchtower").contains(sign) { @pass_hours(1) }
}

fn spot_after(line: Str, prefix: Str) -> Spot? {
  (x, y) = (try line.cut_text(prefix).1).cut(',')
  Spot { x: try x.to_int(), y: try (try y).cut(' ').0.cut(',').0.to_int() }
}

// Plays one turn as a simple player would, who knows only what the replies say.
pub fn Game.follow_the_atlas(edit self, name: Name) {
  page = @play(name, "atlas")
  lines = page.lines()
  if lines.first_where(line => line.contains(", open, ")) is some(room) {
    if @go(name, room.cut(':').0) { @play_all(name, ["enter", "copy"]) }
  } else {
    lead: Str =
      lines.first_where(line => line.contains("to copy") or line.contains(", try ")) else return
    site = spot_after(lead, ": at ") else spot_after(lead, ", try ") else panic("no spot")
    _ = @fence_upwind_of(name, site, paces: 3)
  }

  @pass_hours(4)
}

pub const whole_ruler = "   0    5    10   15   20   25   30   35   40   45   50   55   60"

// Reads a close-up or a map of the whole desert by the numbers on its edges, as a player does.
// Blank spots are left out.
pub fn read_map(page: Str) -> Map<Spot, Text> {
  lines = page.lines()
  top = lines.find_where(line => line.get(2) == '|') else panic("there's no map")
  ruler = lines[top - 1]
  is_whole = ruler.starts_with(whole_ruler)
  width = if is_whole { 1 } else { 3 }

  var marks = Map<Spot, Text>()
  for line in lines.filter(each => each.get(2) == '|') {
    y = line[..2].trim().to_int() else panic("no row number")
    for column in 0..min((line.size - 3) / width, 64) {
      at = 3 + column * width
      mark = line[at..at + width].trim()
      if mark.is_empty() { continue }
      x = if is_whole { column } else { ruler[at..at + 3].trim().to_int() else panic("no column") }
      marks[Spot { x, y }] = mark
    }
  }

  marks
}
