// Joining and coming back. The line isn't encrypted, so the server makes up a key for each explorer
// instead of asking for a password that might be in use elsewhere. Only the key's hash is saved.
import codec
import net
import sha256
import server/auth_throttle
import server/rate
import server/rules
import ./explorers { Name }
import ./refusal { Refusal }
import ./state { database }

const joins = rate.Rate { name: "joins", n: 200, per: 24h }

// Returns the new explorer's key. `source` stands for the client's address.
pub fn join(name: Name, source: u64) -> Text {
  if not rate.spend(joins, "{source}", 1) { fail Refusal.too_many_joins }
  key = codec.hex(Random.bytes(16))
  key_hash = sha256.sha256(key)
  database.change(rules.no_caller(), (state, _) => state.join(name, key_hash))
  key
}

pub fn resume(key: Str, socket: net.Conn) -> Name {
  outcome = auth_throttle.attempt(
    auth_throttle.from_conn(socket).unless_long_token_text(key),
    () => database.state().owner_of_key(sha256.sha256(key)),
  )

  match outcome {
    :valid(name) => name
    :invalid => fail Refusal.wrong_key
    :try_later => fail Refusal.too_many_keys
  }
}
