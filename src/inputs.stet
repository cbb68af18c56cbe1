// What several routes read from a request.
import server/http
import server/owned

pub type Name = Text where 1 <= it.char_count() <= 100
pub type Reason = Text where 1 <= it.char_count() <= 500
pub type Category = Int where 1 <= it <= 99
pub type Liters = Int where 0 <= it <= 1_000_000

// A list's `after` and `limit`.
pub type Paging = owned.Wanted<500>

// Leaves out of a list whatever had ended by `from`.
pub data Since is http.Query { from: Moment? = none }

// Something that a firefighter can operate, such as "panther-driver". It has only one spelling, so
// that the roster and the fleet can't differ by a capital or a space.
pub type Qualification = Text
  where 1 <= it.size <= 40 and it.bytes.all(b => b is 'a'..='z' | '0'..='9' | '-'),
    "must be 1 to 40 lower-case letters, digits or hyphens"
