// What several routes read from a request.
import server/owned

pub type Name = Text where 1 <= it.char_count() <= 100
pub type Category = Int where 1 <= it <= 99
pub type Liters = Int where 0 <= it <= 1_000_000

// A list's `after` and `limit`.
pub type Paging = owned.Wanted<500>
