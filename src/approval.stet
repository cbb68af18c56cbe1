// A booking, or a change that gains time, has to be inside a window. Checking that can take many
// seconds, which is too long to keep a transaction open, so its handler runs at least twice:
//
// 1. The handler has no approval yet. It calls `prepare_check` to read the records, and fails with
//    the `PendingCheck`, so that its transaction is rolled back.
// 2. `approve` makes the check, with no transaction open.
// 3. The handler runs in a new transaction, and saves if the booking `is_approved`. If it has lost
//    a race, it prepares another check as in step 1.
import error
import json
import sql { Row }
import tasks
import server/db { Tx }
import server/http
import server/row_ids { Id }
import server/slots
import ./access { Bookings }
import ./airport { Airport }
import ./choice { is_safe_to_book, is_safe_to_change }
import ./coverage
import ./period { Period }
import ./rules { lies_within }
import ./station { Resource }
import ./windows

pub data Held is Row { id: Id<Bookings>, period: Period }

// A new booking, or a new period for the one that it `replaces`.
pub data Wanted { spared: Resource, period: Period, replaces: Held? = none }

pub spec fn Wanted.is_safe_by(self, known: Airport) -> Bool {
  held = @replaces else return is_safe_to_book(known.station, known.flights(), @spared, @period)
  is_safe_to_change(known.station, known.flights(), @spared, held.period, @period)
}

// What one transaction read for a check. `bookings` has those during `reach`, which is all the time
// that the check looks at.
pub data Records { airport: Airport, reach: Period, bookings: List<Held> }

pub type PendingCheck { pub readonly wanted: Wanted, pub readonly records: Records }

pub type Approval { pub readonly wanted: Wanted, pub readonly records: Records }
  claim @wanted.is_safe_by(@records.airport)

// Takes a request through the steps above. Each call of `run_handler` is a new transaction.
pub fn run_until_approved(
  request: http.Request,
  run_handler: fn(Approval?) -> http.Response fails error.Error | json.Error | PendingCheck,
) -> http.Response {
  run_handler(none) catch PendingCheck(first) {
    var given = approve(request, first)

    // One that lost a race keeps its turn while it's checked again, or it could lose every time.
    slots.run_when_free("saving a booking", () => 1, forever, () => {
      loop {
        return run_handler(given) catch PendingCheck(again) {
          given = approve(request, again)
          continue
        }
      }
    }) else fail error.unavailable("it ran out of time behind other bookings")
  }
}

// ## Step 1: reading the records

pub fn prepare_check(edit tx: Tx, wanted: Wanted) -> PendingCheck {
  claim if succeeds {
    result.wanted == wanted
      and last airport.load(_, asked, left_out) returned loaded
      and (asked, left_out, loaded) == (wanted.period, wanted.replaces?.id, result.records.airport)
      and result.records.reach == coverage.reach_of(loaded.flights(), asked)
      and last bookings_during(_, during) returned found
      and (during, found) == (result.records.reach, result.records.bookings)
  }

  known = airport.load(edit tx, wanted.period, leaving_out: wanted.replaces?.id)
  reach = coverage.reach_of(known.flights(), wanted.period)
  records = Records { airport: known, reach, bookings: bookings_during(edit tx, reach) }
  PendingCheck { wanted, records }
}

fn bookings_during(edit tx: Tx, period: Period) -> List<Held> {
  tx.all<Held>("""
    select id, starts_at, ends_at from {access.bookings()}
    where starts_at < {period.ends_at} and ends_at > {period.starts_at}
    """)
}

// ## Step 2: checking

// Fails with 409 if it isn't inside a window, or with 503 if the check takes over 20 seconds.
fn approve(request: http.Request, take pending: PendingCheck) -> Approval {
  PendingCheck { wanted, records } = take pending
  is_safe =
    tasks.limit_waits(20s, () => { request.compute(() => is_in_window(wanted, records.airport)) })

  if not is_safe {
    fail error.conflict("That period isn't inside a window.", code: "no_window")
  }

  Approval { wanted, records }
}

fn is_in_window(wanted: Wanted, known: Airport) -> Bool {
  claim if result { wanted.is_safe_by(known) }

  Wanted { spared, period, replaces } = wanted
  if replaces is some(held) {
    windows.allow_change(known.station, known.flights(), spared, held.period, period)
  } else {
    windows.find(known.station, known.flights(), spared, period) == [period]
  }
}

// ## Step 3: seeing that the approval still holds

// Whether `given` is for just this booking, and no time that bears on it has been booked since.
//
// Nothing else can undo an approval. Any other write would have been saved just the same after this
// booking, so the booking counts as having come first.
pub fn is_approved(edit tx: Tx, wanted: Wanted, given: Approval?) -> Bool {
  claim if succeeds and result {
    given is some(approved)
      and approved.wanted == wanted
      and last bookings_during(_, asked) returned bookings
      and asked == approved.records.reach
      and gain_no_time(bookings, approved.records.bookings)
  }

  approval = given else return false
  if approval.wanted != wanted { return false }
  have_gained_no_time(bookings_during(edit tx, approval.records.reach), approval.records.bookings)
}

pub spec fn gain_no_time(bookings: [Held], earlier: [Held]) -> Bool {
  every booking in bookings {
    any was in earlier {
      was.id == booking.id and lies_within(booking.period, was.period)
    }
  }
}

fn have_gained_no_time(bookings: [Held], earlier: [Held]) -> Bool {
  claim if result { gain_no_time(bookings, earlier) }

  periods = Map.of(earlier, was => (was.id, was.period))
  bookings.all(booking => periods.get(booking.id) is some(held) and held.contains(booking.period))
}
