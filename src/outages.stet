// The times when a vehicle isn't serviceable. An outage is a fact, so it's recorded even if it
// leaves a flight short.
import error
import format { Flat }
import json { Json }
import sql { Row }
import server/db { Page, Tx }
import server/http { Created, Patch, SignedIn }
import server/row
import server/row_ids { Id }
import server/verbs { Verbs }
import ./access { Mechanic, Outages }
import ./inputs { Paging, Reason, Since }

pub fn add_routes(edit router: http.Router<Text>) {
  router.read("GET /outages", list_outages)
  router.change("POST /vehicles/:id/outages", add_outage)
  router.change("PATCH /outages/:id", change_outage)
  router.change("DELETE /outages/:id", remove_outage)
}

// With no end, it lasts until a mechanic gives it one.
data Details is Json, Row { starts_at: Moment, ends_at: Moment? = none, reason: Reason }
  where ends_at is not some(end) or starts_at < end, "must end after it starts"

data Outage is Json, Row { id: Id<Outages>, vehicle_id: Int, details: Flat<Details> }

fn list_outages(_: SignedIn<Text>, since: Since, paging: Paging) -> Page<Outage> {
  var rows = access.outages()
  if since.from is some(from) { rows = rows.where("ends_at is null or ends_at > {from}") }
  db.page<Outage>(rows, "starts_at, id", paging.page())
}

fn add_outage(mechanic: Mechanic, edit tx: Tx, id: Int, new: Details) -> Created<Outage> {
  vehicle_id = error.found(tx.one<Int>("select id from {access.vehicles()} where id = {id}"))
  Created(row.required(tx.execute_one<Outage>("""
    insert into {access.outages_for(mechanic)} (vehicle_id, starts_at, ends_at, reason)
    values ({vehicle_id}, {new.starts_at}, {new.ends_at}, {new.reason})
    returning *
    """)))
}

fn change_outage(mechanic: Mechanic, edit tx: Tx, id: Int, patch: Patch<Details>) -> Outage {
  before = error.found(tx.find<Outage>(access.outages(), id))
  after = Outage { ..before, details: Flat(patch.applied_to(before.details.value)) }
  tx.save(access.outages_for(mechanic), before, after)
  after
}

fn remove_outage(mechanic: Mechanic, edit tx: Tx, id: Int) {
  tx.must_change("delete from {access.outages_for(mechanic)} where id = {id}")
}
