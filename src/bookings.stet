// Windows that have been taken. A booked vehicle or firefighter doesn't count, so later windows are
// worked out without them. approval.stet explains the steps by which a booking is saved.
import error
import format { Flat }
import json { Json }
import sql { Everyone, Row, Writable }
import server/db { Db, Page, Tx }
import server/http { Created, Patch, SignedIn }
import server/row
import server/row_ids { Id }
import server/verbs { Verbs }
import ./access { Bookings, Mechanic, WatchOfficer }
import ./approval { Approval, Held, PendingCheck, Wanted }
import ./approved_route
import ./choice { is_safe_to_change }
import ./inputs { Paging, Reason, Since }
import ./period { Period }
import ./rules { lies_within }
import ./station { Resource }

pub fn add_routes(edit router: http.Router<Text>) {
  router.read("GET /bookings", list_bookings)
  router.change("DELETE /bookings/:id", cancel_booking)

  // These read all the records for their period, which takes a while at a busy airport.
  router.with(http.Options { cpu: 20s }, planning => {
    approved_route.add(edit planning, "POST /vehicles/:id/bookings", book_vehicle)
    approved_route.add(edit planning, "POST /firefighters/:id/bookings", book_firefighter)
    approved_route.add(edit planning, "PATCH /bookings/:id", change_booking)
  })
}

data NewBooking is Json { period: Flat<Period>, reason: Reason }

data Booking is Json, Row {
  id: Id<Bookings>,
  vehicle_id: Int?,
  firefighter_id: Int?,
  period: Flat<Period>,
  reason: Text,
}

fn Booking.spared(self) -> Resource {
  if @vehicle_id is some(id) { return :vehicle(id) }
  :firefighter(@firefighter_id else panic("the table requires a vehicle or a firefighter"))
}

fn list_bookings(_: SignedIn<Text>, since: Since, paging: Paging) -> Page<Booking> {
  var rows = access.bookings()
  if since.from is some(from) { rows = rows.where("ends_at > {from}") }
  db.page<Booking>(rows, "starts_at, id", paging.page())
}

fn book_vehicle(
  mechanic: Mechanic,
  edit tx: Tx,
  given: Approval?,
  id: Int,
  new: NewBooking,
) -> Created<Booking> {
  claim never uses Db.write except [save]

  Created(book(edit tx, given, access.vehicle_bookings_for(mechanic), :vehicle(id), new))
}

fn book_firefighter(
  officer: WatchOfficer,
  edit tx: Tx,
  given: Approval?,
  id: Int,
  new: NewBooking,
) -> Created<Booking> {
  claim never uses Db.write except [save]

  Created(book(edit tx, given, access.firefighter_bookings_for(officer), :firefighter(id), new))
}

// The other bookings are read again in the transaction that saves it. That's serializable, so of
// two bookings that are only safe alone, one sees the other.
fn book(
  edit tx: Tx,
  given: Approval?,
  bookings: Writable<Bookings, Everyone>,
  spared: Resource,
  new: NewBooking,
) -> Booking {
  claim never uses db.snapshot
  claim never uses db.transaction
  claim if fails PendingCheck(pending) {
    last approval.prepare_check(_, asked) returned prepared
      and (asked, prepared) == (Wanted { spared, period: new.period.value }, pending)
  }

  period = inputs.plannable(new.period.value)
  if not exists(edit tx, spared) { fail error.not_found() }

  wanted = Wanted { spared, period }
  if not approval.is_approved(edit tx, wanted, given) {
    fail approval.prepare_check(edit tx, wanted)
  }

  save(edit tx, bookings, spared, period, new.reason)
}

fn exists(edit tx: Tx, resource: Resource) -> Bool {
  found = match resource {
    :vehicle(id) => tx.one<Int>("select id from {access.vehicles()} where id = {id}")
    :firefighter(id) => tx.one<Int>("select id from {access.firefighters()} where id = {id}")
  }

  found is not none
}

// A claim in main.stet says when this may be called.
fn save(
  edit tx: Tx,
  bookings: Writable<Bookings, Everyone>,
  spared: Resource,
  period: Period,
  reason: Reason,
) -> Booking {
  vehicle_id: Int? = if spared is :vehicle(id) { id } else { none }
  firefighter_id: Int? = if spared is :firefighter(id) { id } else { none }
  row.required(tx.execute_one<Booking>("""
    insert into {bookings} (vehicle_id, firefighter_id, starts_at, ends_at, reason)
    values ({vehicle_id}, {firefighter_id}, {period.starts_at}, {period.ends_at}, {reason})
    returning *
    """))
}

fn change_booking(
  caller: SignedIn<Text>,
  edit tx: Tx,
  given: Approval?,
  id: Int,
  patch: Patch<NewBooking>,
) -> Booking {
  claim never uses db.snapshot
  claim never uses db.transaction
  claim never uses Db.write except [Tx.save]
  claim before Tx.save<Bookings, Everyone, Booking>(_, _, was, saved) {
    not Tx.save called
      and saved == Booking { ..was, period: saved.period, reason: saved.reason }
      and outstanding_check(_, _, was, saved.period.value) returned none
  }

  before = error.found(tx.find<Booking>(access.bookings(), id))
  bookings = access.bookings_to_change(caller, is_of_vehicle: before.vehicle_id is not none)

  // allow(slow-guard): a stored reason has at most 500 characters.
  patched = patch.applied_to(NewBooking { period: before.period, reason: before.reason })
  if outstanding_check(edit tx, given, before, patched.period.value) is some(pending) {
    fail pending
  }

  after = Booking { ..before, period: patched.period, reason: patched.reason }
  tx.save(bookings, before, after)
  after
}

// Returns the check that has to pass before the booking can have this period. There's none if it
// gains no time, or if `given` approves it.
fn outstanding_check(
  edit tx: Tx,
  given: Approval?,
  booking: Booking,
  period: Period,
) -> PendingCheck? {
  spec change = Wanted {
    spared: booking.spared(),
    period,
    replaces: Held { id: booking.id, period: booking.period.value },
  }

  claim if lies_within(period, booking.period.value) {
    succeeds
      and result is none
      and approval.is_approved never called
      and approval.prepare_check never called
  } else if succeeds and result is none {
    last approval.is_approved(_, asked, _) returned true
      and asked == change
      and given is some(Approval { wanted: approved, records })
      and approved == asked
      and is_safe_to_change(
        records.airport.station,
        records.airport.flights(),
        booking.spared(),
        booking.period.value,
        period,
      )
  }

  claim if succeeds and result is some(pending) {
    last approval.prepare_check(_, asked) returned prepared
      and (asked, prepared) == (change, pending)
  }

  held = Held { id: booking.id, period: booking.period.value }
  if held.period.contains(period) { return none }

  wanted = Wanted { spared: booking.spared(), period: inputs.plannable(period), replaces: held }
  if approval.is_approved(edit tx, wanted, given) { return none }
  approval.prepare_check(edit tx, wanted)
}

fn cancel_booking(caller: SignedIn<Text>, edit tx: Tx, id: Int) {
  claim never uses Db.write except [Tx.delete]

  booking = error.found(tx.find<Booking>(access.bookings(), id))
  tx.delete(
    access.bookings_to_change(caller, is_of_vehicle: booking.vehicle_id is not none),
    booking,
  )
}
