// The routes for rooms.
import json { Json }
import server/db { Page, Tx }
import server/http { Created, SignedIn }
import server/verbs { Verbs }
import ./access { Caller, RoomId, Warden }
import ./inputs { Name, Paging }
import ./journal { Entry, Recorded }
import ./rules/refusal { Refusal }
import ./rules/room { Room, RoomKind }

pub fn add_routes(edit router: http.Router<Caller>) {
  router.read("GET /rooms", list_rooms)
  router.change("POST /rooms", add_room)
}

fn list_rooms(_: SignedIn<Caller>, paging: Paging) -> Page<Room> {
  db.page<Room>(access.rooms(), "id", paging.page())
}

data NewRoom is Json { name: Name, kind: RoomKind }

fn add_room(warden: Warden, edit tx: Tx, new: NewRoom) -> Recorded<Created<Room>> {
  turn = journal.take_turn(edit tx, warden.caller)
  room = tx.execute_one<Room>("""
    insert into {access.rooms()} (name, kind) values ({new.name}, {new.kind})
    on conflict (name) do nothing returning *
    """)
    else fail Refusal.name_taken.error()

  turn.finish(Entry { action: :add_room, room_id: room.id }, Created(room))
}
