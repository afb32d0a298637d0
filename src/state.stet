// What's saved, and the rules that every change to it has to follow.
import server/saved_state
import server/store
import ./explorers { Explorer, Name }
import ./grid { Spot }
import ./news { News }
import ./refusal { Refusal }
import ./relics { Relic }
import ./scouting
import ./world { Lookout, World }

const max_explorers = 10_000

// The World is a table's only row, so that a change which leaves it alone doesn't write it.
const world_key = 0

pub data ExplorerIndexes { key_hash: store.Index<[u8; 32]>, acted_at: store.Index<(Int, Int)> }

pub ExplorerIndexes is store.Indexes<Name, Explorer> {
  fn add_keys(edit self, _name: Name, explorer: Explorer) {
    @key_hash.add_unique(explorer.key_hash)
    @acted_at.add((explorer.acted_at, explorer.turn))
  }
}

pub type Explorers = store.Table<Name, Explorer, store.InMemory, ExplorerIndexes>

pub type State {
  worlds: store.Table<Int, World> = store.Table(max_rows: 1),
  pub news: News = News(),
  pub explorers: Explorers = store.Table(max_rows: max_explorers),
}

pub State is store.Tables

pub const database = saved_state.Database<State>.new()

pub fn State.new() -> State { State {} }

pub State is saved_state.Stored {
  // A World's own methods are proved to keep these rules. This stops another taking its place.
  fn rules(before: State, after: State, edit tx: saved_state.Tx) {
    sand_is_kept = world_keeps(before, after, (was, now) => {
      now.desert.sand.depths.sum() == was.desert.sand.depths.sum()
    })

    keeps_sand = tx.keeps_rule("the total of sand never changes", sand_is_kept)
    proved require keeps_sand

    atlas_is_kept = world_keeps(before, after, (was, now) => now.atlas.keeps(was.atlas))
    keeps_atlas = tx.keeps_rule("a discovery is never erased", atlas_is_kept)
    proved require keeps_atlas

    home_is_kept = world_keeps(before, after, (was, now) => now.relics.keeps_home(was.relics))
    keeps_home = tx.keeps_rule("a relic that's home stays home", home_is_kept)
    proved require keeps_home

    if not tx.skips_proof {
      proved require if before.is_valid() { after.is_valid() }
      proved require if before.has_every_hauler() { after.has_every_hauler() }
    }
  }
}

// Whether a change keeps a rule about the World. Making the first one keeps any rule, and removing
// it keeps none.
inline fn world_keeps(before: State, after: State, rule: fn(World, World) -> Bool) -> Bool {
  after.worlds.all_changes(before.worlds, (_, earlier, later) => {
    was = earlier else return true
    later is some(now) and rule(was, now)
  })
}

// Whoever is in a building has its entrance as their spot, which is where they'll come out.
pub spec fn State.is_valid(self) -> Bool {
  current = @saved_world() else return true
  every name, room in current.underground {
    @explorers.row(name) is some(explorer) and current.real_city().door(room) == explorer.spot
  }
}

// **No relic is lost** in the hands of somebody who isn't there.
pub spec fn State.has_every_hauler(self) -> Bool {
  current = @saved_world() else return true
  every relic: Relic {
    if current.relics.whereabouts(relic) is :hauled(name) { @explorers.row(name) is not none }
  }
}

pub proof fn new_state_is_valid() {
  claim State {}.is_valid()
  claim State {}.has_every_hauler()
}

pub spec fn State.relic_spot(self, relic: Relic) -> Spot? {
  current = @saved_world() else return none
  match current.relics.whereabouts(relic) {
    :in_room => current.real_city().door(relic)
    :hauled(name) => @explorers.row(name)?.spot
    :dropped(spot) => spot
    :home(_) => current.real_city().door(:watchtower)
  }
}

// ## The world

// Makes the world, unless there already is one.
pub fn State.begin(edit self, seed: u64) {
  if not @worlds.has(world_key) { @worlds.insert(world_key, World(seed)) }
}

pub spec fn State.saved_world(self) -> World? { @worlds.row(world_key) }

pub fn State.world(self) -> World {
  claim @saved_world() is some(saved) and identical(result, saved)

  @worlds.get(world_key) else panic("the world is made before anyone connects")
}

pub fn State.save_world(edit self, take changed: World) {
  claim @saved_world() is some(saved)
    and if (old self).saved_world() is some(was) and was == old changed {
      identical(saved, was)
    } else {
      identical(saved, old changed)
    }

  claim @worlds.differs_only_at(old @worlds, world_key)

  if @worlds.read(world_key, saved => saved == changed) != true { @worlds.put(world_key, changed) }
}

// ## Explorers

pub fn State.join(edit self, name: Name, key_hash: [u8; 32]) {
  // A newcomer spoils no forecast, and turns nobody out.
  claim @world().desert == (old self).world().desert
  claim @world().underground == (old self).world().underground

  // Nor do they move a relic.
  claim @world().relics == (old self).world().relics
  claim if (old self).has_every_hauler() {
    every relic: Relic { @relic_spot(relic) == (old self).relic_spot(relic) }
  }

  if @explorers.has(name) { fail Refusal.name_taken }
  if @explorers.size() >= max_explorers { fail Refusal.camp_full }
  var current = @world()
  spot = current.camp()
  save_turn(edit @explorers, name, Explorer { key_hash, spot, acted_at: current.desert.hour })
  scouting.look_around(edit current, edit @news, [Lookout { name, spot }])
  @save_world(current)
}

// Saves an explorer who has just joined or acted, as the latest to do so.
pub fn save_turn(edit everyone: Explorers, name: Name, explorer: Explorer) {
  var latest_first = everyone.all_by(it => it.acted_at).reversed()
  turn = if latest_first.next() is some(row) { row.value().turn + 1 } else { 0 }
  everyone.put(name, Explorer { ..explorer, turn })
}

pub fn State.explorer(self, name: Name) -> Explorer {
  claim @explorers.row(name) == result

  @explorers.get(name) else panic("an explorer is never removed")
}

pub fn hauler(everyone: Explorers, name: Name) -> Explorer {
  everyone.get(name) else panic("only an explorer can haul a relic")
}

pub fn State.owner_of_key(self, key_hash: [u8; 32]) -> Name? {
  (name, _) = try @explorers.find(it => it.key_hash, key_hash)
  name
}
