// Checks that a booking is inside a window. That can take many seconds, so it's done with no
// transaction open: a first one reads the records and is rolled back, and a second saves.
import error
import sql { Row }
import tasks
import server/db { Tx }
import server/http
import server/row_ids { Id }
import ./access { Bookings }
import ./airport { Airport }
import ./choice { is_safe_to_book, is_safe_to_change }
import ./coverage
import ./period { Period }
import ./rules { lies_within }
import ./station { Resource }
import ./windows

pub data Held is Row { id: Id<Bookings>, period: Period }

// A new booking, or a new period for the one that it `replaces`.
pub data Wanted { spared: Resource, period: Period, replaces: Held? = none }

pub spec fn Wanted.is_safe_by(self, known: Airport) -> Bool {
  held = @replaces else return is_safe_to_book(known.station, known.flights(), @spared, @period)
  is_safe_to_change(known.station, known.flights(), @spared, held.period, @period)
}

// What's wanted, with the records that one transaction read for it. `bookings` has those during
// `reach`, which is all the time that the check looks at.
pub type Unchecked {
  pub readonly wanted: Wanted,
  pub readonly known: Airport,
  pub readonly reach: Period,
  pub readonly bookings: List<Held>,
}

pub type Approval { pub readonly checked: Unchecked }
  claim @checked.wanted.is_safe_by(@checked.known)

// Fails with an `Unchecked`, for `approve`, unless `given` is for this booking and still holds.
//
// Only time that has been booked since can undo an approval. Any other write would have been saved
// just the same after this booking, so the booking counts as having come first.
pub fn require_current(edit tx: Tx, wanted: Wanted, given: Approval?) {
  claim if succeeds {
    given is some(approval)
      and approval.checked.wanted == wanted
      and last bookings_during(_, asked) returned bookings
      and asked == approval.checked.reach
      and gain_no_time(bookings, approval.checked.bookings)
  }

  claim if fails Unchecked(unchecked) {
    last read_records(_, asked) returned records and (asked, records) == (wanted, unchecked)
  }

  if given is some(Approval { checked })
      and checked.wanted == wanted
      and were_all_held(bookings_during(edit tx, checked.reach), checked.bookings) {
    return
  }

  fail read_records(edit tx, wanted)
}

pub spec fn gain_no_time(bookings: [Held], earlier: [Held]) -> Bool {
  every booking in bookings {
    any was in earlier {
      was.id == booking.id and lies_within(booking.period, was.period)
    }
  }
}

fn were_all_held(bookings: [Held], earlier: [Held]) -> Bool {
  claim if result { gain_no_time(bookings, earlier) }

  periods = Map.of(earlier, was => (was.id, was.period))
  bookings.all(booking => periods.get(booking.id) is some(held) and held.contains(booking.period))
}

fn read_records(edit tx: Tx, wanted: Wanted) -> Unchecked {
  claim if succeeds {
    result.wanted == wanted
      and last airport.load(_, asked, left_out) returned loaded
      and (asked, left_out, loaded) == (wanted.period, wanted.replaces?.id, result.known)
      and result.reach == coverage.reach_of(loaded.flights(), asked)
      and last bookings_during(_, during) returned found
      and (during, found) == (result.reach, result.bookings)
  }

  known = airport.load(edit tx, wanted.period, leaving_out: wanted.replaces?.id)
  reach = coverage.reach_of(known.flights(), wanted.period)
  Unchecked { wanted, known, reach, bookings: bookings_during(edit tx, reach) }
}

fn bookings_during(edit tx: Tx, period: Period) -> List<Held> {
  tx.all<Held>("""
    select id, starts_at, ends_at from {access.bookings()}
    where starts_at < {period.ends_at} and ends_at > {period.starts_at}
    """)
}

// Fails with 409 if it isn't inside a window, or with 503 if the check takes over 20 seconds.
pub fn approve(request: http.Request, take unchecked: Unchecked) -> Approval {
  is_safe = tasks.limit_waits(20s, () => {
    request.compute(() => is_in_window(unchecked.wanted, unchecked.known))
  })

  if not is_safe {
    fail error.conflict("That period isn't inside a window.", code: "no_window")
  }

  Approval { checked: unchecked }
}

fn is_in_window(wanted: Wanted, known: Airport) -> Bool {
  claim if result { wanted.is_safe_by(known) }

  Wanted { spared, period, replaces } = wanted
  if replaces is some(held) {
    windows.allow_change(known.station, known.flights(), spared, held.period, period)
  } else {
    windows.find(known.station, known.flights(), spared, period) == [period]
  }
}
