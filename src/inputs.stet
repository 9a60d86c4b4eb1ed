// The limits on what a request may hold.
import server/owned

// A list's `after` and `limit`.
pub type Paging = owned.Wanted<100>

pub type Name = Text
  where it.char_count() <= 100 and not it.is_blank(), "must have 1 to 100 characters"

pub type Quantity = Int where 1 <= it <= 1_000_000_000
