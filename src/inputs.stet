// What several routes read from a request.
import error
import server/http
import server/owned
import ./period { Period }

pub type Name = Text where 1 <= it.char_count() <= 100
pub type Reason = Text where 1 <= it.char_count() <= 500
pub type Category = Int where 1 <= it <= 99
pub type Liters = Int where 0 <= it <= 1_000_000

// A list's `after` and `limit`.
pub type Paging = owned.Wanted<500>

// Leaves out of a list whatever had ended by `from`.
pub data Since is http.Query { from: Moment? = none }

// Something that a firefighter can operate, such as "panther-driver". It has only one spelling, so
// that the roster and the fleet can't differ by a capital or a space.
pub type Qualification = Text
  where 1 <= it.size <= 40 and it.bytes.all(b => b is 'a'..='z' | '0'..='9' | '-'),
    "must be 1 to 40 lower-case letters, digits or hyphens"

// The period that a report is about.
pub data Span is http.Query { from: Moment, until: Moment }

pub spec fn Span.names(self, period: Period) -> Bool {
  period.starts_at == @from and period.ends_at == @until
}

pub fn Span.period(self) -> Period {
  if @until <= @from { fail error.bad_request("`until` must be after `from`.") }
  plannable(Period { starts_at: @from, ends_at: @until })
}

const max_days = 31

// RFC 3339's years, 0 to 9999. A Moment goes further, but sums are clamped at the ends of its
// range.
const calendar = Period {
  starts_at: Moment.from_seconds(-62_167_219_200),
  ends_at: Moment.from_seconds(253_402_300_800),
}

// Refuses a period that's off the calendar, or too long to plan in one request.
pub fn plannable(period: Period) -> Period {
  if period.starts_at < calendar.starts_at or period.ends_at > calendar.ends_at {
    fail error.bad_request("A period must be within the years 0 to 9999.")
  }

  if period.duration() > 24h * max_days {
    fail error.bad_request("A period can be {max_days} days at most.", code: "too_long")
  }

  period
}
