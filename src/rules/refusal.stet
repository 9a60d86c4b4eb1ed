// The reasons for which a change is refused. A case's name is its code in the API.
import error
import json { Json }

pub table Refusal    | message: Literal {
  name_taken         | "that name is taken"
  token_is_a_setting | "the admin's token is ADMIN_TOKEN, so change that and restart"
  container_open     | "the container is open"
  container_sealed   | "the container is sealed, and ashore"
  container_aboard   | "the container is on the boat"
  container_sailed   | "the container has sailed"
  container_full     | "the container holds as many lots as it can"
  different_rooms    | "the lot and what it's being put in are in different rooms"
  different_items    | "the lots aren't the same item"
  different_sailings | "the lots aren't for the same sailing"
  same_lot           | "a lot can't be poured into itself"
  lot_packed         | "the lot is in a container, and has to be unpacked first"
  lot_loose          | "the lot isn't in a container"
  lot_too_small      | "a split has to leave something in the lot"
  lot_too_large      | "a lot's quantity can't be over a billion"
  not_a_clean_room   | "things can only be cleared in a clean room"
  room_infested      | "the room has had no clear check since a pest was found in it"
  exposed_since      | "it has been exposed again since the inspection began"
  pest_since         | "a pest has been reported since the check began"
  sailing_departed   | "the sailing has departed"
  not_cleared        | "the container, or something in it, hasn't been cleared since it was exposed"
  not_allocated      | "the container holds goods that aren't allocated to this sailing"
  uncleared_aboard   | "a container on the boat has lost its clearance, and has to be unloaded"
  boat_infested      | "the boat has had no clear check since a pest counted against it"
  held               | "the boat, or a place on a container's trail, is suspect and needs a check"
  untreated          | "a carrier has to be treated first"
  not_carrier        | "only a carrier of a pest can be treated"
}

pub Refusal is Json

pub fn Refusal.error(self) -> error.Error { error.conflict("{@message}", code: "{self}") }
