// The parts of requests that several routes share, with their limits.
import json { Json }
import server/owned
import ./access { RoomId }

// A list's `after` and `limit`.
pub type Paging = owned.Wanted<100>

pub type Name = Text
  where it.char_count() <= 100 and not it.is_blank(), "must have 1 to 100 characters"

pub type Note = Text where it.char_count() <= 1000

pub type RequiredNote = Text
  where it.char_count() <= 1000 and not it.is_blank(),
    "must have 1 to 1,000 characters, and can't be blank"

pub type Quantity = Int where 1 <= it <= 1_000_000_000

pub data ToRoom is Json { room_id: RoomId }
pub data Reason is Json { note: RequiredNote }
