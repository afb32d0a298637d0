// What's saved, and the rules that every change to it has to follow.
import server/saved_state
import server/store
import ./explorers { Explorer, Name }
import ./refusal { Refusal }

const max_explorers = 10_000

pub data ExplorerIndexes { key_hash: store.Index<[u8; 32]> }

pub ExplorerIndexes is store.Indexes<Name, Explorer> {
  fn add_keys(edit self, _name: Name, explorer: Explorer) {
    @key_hash.add_unique(explorer.key_hash)
  }
}

pub type State {
  pub explorers: store.Table<Name, Explorer, store.InMemory, ExplorerIndexes> =
    store.Table(max_rows: max_explorers),
}

pub State is store.Tables

pub const database = saved_state.Database<State>.new()

pub State is saved_state.Stored {
  fn rules(_before: State, _after: State, edit _tx: saved_state.Tx) {}
}

pub fn State.join(edit self, name: Name, key_hash: [u8; 32]) {
  if @explorers.has(name) { fail Refusal.name_taken }
  if @explorers.size() >= max_explorers { fail Refusal.camp_full }
  @explorers.insert(name, Explorer { key_hash })
}

pub fn State.owner_of_key(self, key_hash: [u8; 32]) -> Name? {
  (name, _) = try @explorers.find(it => it.key_hash, key_hash)
  name
}
