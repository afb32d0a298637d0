// The reasons that a request is turned down, and what the player is told. None changes anything.
pub table Refusal  | message: Str {
  bad_name         | "A name is 2 to 16 letters, from a to z."
  name_taken       | "That name is taken. If it's yours, type: resume KEY"
  camp_full        | "The expedition has no room for more explorers."
  too_many_joins   | "Too many explorers have joined from your address. Try again later."
  wrong_key        | "No explorer has that key."
  too_many_keys    | "Too many wrong keys have come from your address. Try again later."
  spot_fenced      | "Somebody else's fence stands there."
  no_fence         | "You have no fence there."
  too_fast         | "Not so fast. Try again in a second."
  unknown_command  | "That isn't a command. Type help to see them."
  bad_spot         | "A spot is X Y, with X from 0 to 63 and Y from 0 to 31."
  bad_stride       | "Walk 1 to 15 paces that way, or type: go X Y"
  unknown_building | "No building has that name."
  not_found_yet    | "Nobody has found that building yet."
  fence_elsewhere  | "A fence goes where you stand. Walk there, and type: fence"
  no_door          | "There's no way in here. Stand on an open building first: go NAME"
  door_buried      | "The way in is under the sand. A fence upwind would clear it."
  not_inside       | "You aren't inside a building."
  inside           | "You can't do that down here. Type: leave"
  hands_full       | "You can only haul one relic at a time."
  relic_gone       | "This room's relic has already been taken."
  home_for_good    | "The Watchtower has no relic of its own, and those that are home stay home."
  no_relic_here    | "No relic lies here. To take a building's relic, enter it first."
  relic_buried     | "What was dropped here is buried. A fence upwind would clear the sand."
  not_hauling      | "You aren't hauling a relic."
  not_home         | "A relic can only be set down outside, or brought home inside the Watchtower."
}
