// Windows that have been taken. A booked vehicle or firefighter doesn't count, so later windows are
// worked out without them.
import error
import format { Flat }
import json { Json }
import sql { Everyone, Row, Writable }
import server/db { Db, Page, Tx }
import server/http { Created, Patch, SignedIn }
import server/row
import server/row_ids { Id }
import server/verbs { Verbs }
import ./access { Bookings, Mechanic, WatchOfficer }
import ./airport { Airport }
import ./choice { is_safe_to_book, is_safe_to_change }
import ./inputs { Paging, Reason, Since }
import ./period { Period }
import ./rules { lies_within }
import ./station { Resource }
import ./windows

pub fn add_routes(edit router: http.Router<Text>) {
  router.read("GET /bookings", list_bookings)
  router.change("DELETE /bookings/:id", cancel_booking)

  // These plan inside their transaction, which for a long booking at a busy airport takes seconds.
  router.with(http.Options { cpu: 20s }, planning => {
    planning.change("POST /vehicles/:id/bookings", book_vehicle)
    planning.change("POST /firefighters/:id/bookings", book_firefighter)
    planning.change("PATCH /bookings/:id", change_booking)
  })
}

data NewBooking is Json { period: Flat<Period>, reason: Reason }

data Booking is Json, Row {
  id: Id<Bookings>,
  vehicle_id: Int?,
  firefighter_id: Int?,
  period: Flat<Period>,
  reason: Text,
}

fn Booking.spared(self) -> Resource {
  if @vehicle_id is some(id) { return :vehicle(id) }
  :firefighter(@firefighter_id else panic("the table requires a vehicle or a firefighter"))
}

fn list_bookings(_: SignedIn<Text>, since: Since, paging: Paging) -> Page<Booking> {
  var rows = access.bookings()
  if since.from is some(from) { rows = rows.where("ends_at > {from}") }
  db.page<Booking>(rows, "starts_at, id", paging.page())
}

fn book_vehicle(mechanic: Mechanic, edit tx: Tx, id: Int, new: NewBooking) -> Created<Booking> {
  claim never uses Db.write except [save]

  Created(book(edit tx, access.vehicle_bookings_for(mechanic), :vehicle(id), new))
}

fn book_firefighter(
  officer: WatchOfficer,
  edit tx: Tx,
  id: Int,
  new: NewBooking,
) -> Created<Booking> {
  claim never uses Db.write except [save]

  Created(book(edit tx, access.firefighter_bookings_for(officer), :firefighter(id), new))
}

// The window is worked out again in the transaction that saves it. That's serializable, so of two
// bookings that are only safe alone, one sees the other.
fn book(
  edit tx: Tx,
  bookings: Writable<Bookings, Everyone>,
  spared: Resource,
  new: NewBooking,
) -> Booking {
  claim never uses db.snapshot
  claim never uses db.transaction

  period = inputs.plannable(new.period.value)
  known = airport.load(edit tx, period)
  if not known.station.has(spared) { fail error.not_found() }
  if not is_in_window(known, spared, period) { fail no_window() }

  save(edit tx, bookings, spared, period, new.reason)
}

fn is_in_window(known: Airport, spared: Resource, period: Period) -> Bool {
  claim if result {
    is_safe_to_book(known.station, known.flights(), spared, period)
  }

  windows.find(known.station, known.flights(), spared, period) == [period]
}

fn no_window() -> error.Error {
  error.conflict("That period isn't inside a window.", code: "no_window")
}

// A claim in main.stet says when this may be called.
fn save(
  edit tx: Tx,
  bookings: Writable<Bookings, Everyone>,
  spared: Resource,
  period: Period,
  reason: Reason,
) -> Booking {
  vehicle_id: Int? = if spared is :vehicle(id) { id } else { none }
  firefighter_id: Int? = if spared is :firefighter(id) { id } else { none }
  row.required(tx.execute_one<Booking>("""
    insert into {bookings} (vehicle_id, firefighter_id, starts_at, ends_at, reason)
    values ({vehicle_id}, {firefighter_id}, {period.starts_at}, {period.ends_at}, {reason})
    returning *
    """))
}

fn change_booking(
  caller: SignedIn<Text>,
  edit tx: Tx,
  id: Int,
  patch: Patch<NewBooking>,
) -> Booking {
  claim never uses db.snapshot
  claim never uses db.transaction
  claim never uses Db.write except [Tx.save]
  claim before Tx.save<Bookings, Everyone, Booking>(_, _, was, saved) {
    not Tx.save called
      and saved == Booking { ..was, period: saved.period, reason: saved.reason }
      and can_change(_, was, saved.period.value) returned true
  }

  before = error.found(tx.find<Booking>(access.bookings(), id))
  bookings = access.bookings_to_change(caller, is_of_vehicle: before.vehicle_id is not none)

  // allow(slow-guard): a stored reason has at most 500 characters.
  wanted = patch.applied_to(NewBooking { period: before.period, reason: before.reason })
  if not can_change(edit tx, before, wanted.period.value) { fail no_window() }

  after = Booking { ..before, period: wanted.period, reason: wanted.reason }
  tx.save(bookings, before, after)
  after
}

fn can_change(edit tx: Tx, booking: Booking, wanted: Period) -> Bool {
  claim if lies_within(wanted, booking.period.value) {
    succeeds and result
  } else if succeeds and result {
    last airport.load(_, asked, left_out) returned known
      and asked == wanted
      and left_out == booking.id
      and is_safe_to_change(
        known.station,
        known.flights(),
        booking.spared(),
        booking.period.value,
        wanted,
      )
  }

  held = booking.period.value
  if held.contains(wanted) { return true }

  known = airport.load(edit tx, inputs.plannable(wanted), leaving_out: booking.id)
  windows.allow_change(known.station, known.flights(), booking.spared(), held, wanted)
}

fn cancel_booking(caller: SignedIn<Text>, edit tx: Tx, id: Int) {
  claim never uses Db.write except [Tx.delete]

  booking = error.found(tx.find<Booking>(access.bookings(), id))
  tx.delete(
    access.bookings_to_change(caller, is_of_vehicle: booking.vehicle_id is not none),
    booking,
  )
}
