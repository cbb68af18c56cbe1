// The firefighters, what they can operate, and when they're on duty.
import error
import format { Flat }
import json { Json }
import sql { Row }
import server/db { Page, Tx }
import server/http { Created, Patch, SignedIn }
import server/row
import server/row_ids { Id }
import server/verbs { Verbs }
import ./access { Firefighters, WatchOfficer }
import ./inputs { Name, Paging, Qualification, Since }
import ./locks { lock_firefighters }
import ./period { Period }

pub fn add_routes(edit router: http.Router<Text>) {
  router.read("GET /firefighters", list_firefighters)
  router.change("POST /firefighters", add_firefighter)
  router.change("PATCH /firefighters/:id", change_firefighter)
  router.change("DELETE /firefighters/:id", remove_firefighter)
  router.read("GET /shifts", list_shifts)
  router.change("POST /firefighters/:id/shifts", add_shift)
  router.change("PATCH /shifts/:id", change_shift)
  router.change("DELETE /shifts/:id", remove_shift)
}

// ## Firefighters

type Qualifications = List<Qualification> where it.size <= 50

data Details is Json, Row { name: Name, qualifications: Qualifications }
data Firefighter is Json, Row { id: Id<Firefighters>, details: Flat<Details> }

fn list_firefighters(_: SignedIn<Text>, paging: Paging) -> Page<Firefighter> {
  db.page<Firefighter>(access.firefighters(), "id", paging.page())
}

fn add_firefighter(officer: WatchOfficer, edit tx: Tx, new: Details) -> Created<Firefighter> {
  Created(row.required(tx.execute_one<Firefighter>("""
    insert into {access.firefighters_for(officer)} (name, qualifications)
    values ({new.name}, {new.qualifications}::text[])
    returning *
    """)))
}

fn change_firefighter(
  officer: WatchOfficer,
  edit tx: Tx,
  id: Int,
  patch: Patch<Details>,
) -> Firefighter {
  before = error.found(tx.find<Firefighter>(access.firefighters(), id))
  after = Firefighter { id: before.id, details: Flat(patch.applied_to(before.details.value)) }
  tx.save(access.firefighters_for(officer), before, after)
  after
}

fn remove_firefighter(officer: WatchOfficer, edit tx: Tx, id: Int) {
  tx.must_change("delete from {access.firefighters_for(officer)} where id = {id}")
}

// ## Shifts

data Shift is Json, Row { id: Int, firefighter_id: Int, period: Flat<Period> }

fn list_shifts(_: SignedIn<Text>, since: Since, paging: Paging) -> Page<Shift> {
  var rows = access.shifts()
  if since.from is some(from) { rows = rows.where("ends_at > {from}") }
  db.page<Shift>(rows, "starts_at, id", paging.page())
}

fn add_shift(officer: WatchOfficer, edit tx: Tx, id: Int, new: Period) -> Created<Shift> {
  _ = lock_firefighters(officer, edit tx, [id])
  saved = tx.execute_one<Shift>("""
    insert into {access.shifts_for(officer)} (firefighter_id, starts_at, ends_at)
    values ({id}, {new.starts_at}, {new.ends_at})
    returning *
    """) catch e {
    fail explain_overlap(e)
  }

  Created(row.required(saved))
}

fn change_shift(officer: WatchOfficer, edit tx: Tx, id: Int, patch: Patch<Period>) -> Shift {
  before = error.found(tx.find<Shift>(access.shifts(), id))
  period = patch.applied_to(before.period.value)
  _ = lock_firefighters(officer, edit tx, [before.firefighter_id])
  saved = tx.execute_one<Shift>("""
    update {access.shifts_for(officer)}
    set starts_at = {period.starts_at}, ends_at = {period.ends_at}
    where id = {id}
    returning *
    """) catch e {
    fail explain_overlap(e)
  }

  row.required(saved)
}

fn remove_shift(officer: WatchOfficer, edit tx: Tx, id: Int) {
  tx.must_change("delete from {access.shifts_for(officer)} where id = {id}")
}

// The table refuses a shift that overlaps another of theirs. Otherwise someone who was sent home
// from one would still count as on duty for the other.
fn explain_overlap(take e: error.Error) -> error.Error {
  if e.cause != :duplicate("one_shift_at_a_time") { return e }
  error.conflict("That shift overlaps another shift of theirs.")
}
