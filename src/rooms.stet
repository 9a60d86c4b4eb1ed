// The routes for rooms.
import error
import json { Json }
import sql { Row }
import server/db { Tx }
import server/http { Created }
import server/verbs { Verbs }
import ./access { RoomId, Warden }
import ./inputs { Name }
import ./journal { Entry, Recorded }

pub fn add_routes(edit router: http.Router<Text>) { router.change("POST /rooms", add_room) }

type RoomKind = clean | store
RoomKind is Row

data Room is Json, Row { id: RoomId, name: Text, kind: RoomKind }
data NewRoom is Json { name: Name, kind: RoomKind }

fn add_room(warden: Warden, edit tx: Tx, new: NewRoom) -> Recorded<Created<Room>> {
  turn = journal.take_turn(edit tx, warden.caller)
  room = tx.execute_one<Room>("""
    insert into {access.rooms()} (name, kind) values ({new.name}, {new.kind})
    on conflict (name) do nothing returning *
    """)
    else fail error.conflict("a room already has that name", code: "name_taken")

  turn.finish(Entry { action: :add_room, room_id: room.id }, Created(room))
}
