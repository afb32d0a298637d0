// The reasons that a request is turned down, and what the player is told. None changes anything.
pub table Refusal | message: Str {
  bad_name        | "A name is 2 to 16 letters, from a to z."
  name_taken      | "That name is taken. If it's yours, type: resume KEY"
  camp_full       | "The expedition has no room for more explorers."
  too_many_joins  | "Too many explorers have joined from your address. Try again later."
  wrong_key       | "No explorer has that key."
  too_many_keys   | "Too many wrong keys have come from your address. Try again later."
  spot_fenced     | "Somebody else's fence stands there."
  no_fence        | "You have no fence there."
}
