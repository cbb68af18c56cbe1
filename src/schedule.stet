// The arrivals and departures that need protection.
import error
import format { Flat }
import json { Json }
import sql { Row }
import server/db { Page, Tx }
import server/http { Created, Patch, SignedIn }
import server/row
import server/row_ids { Id }
import server/verbs { Verbs }
import ./access { Flights, Scheduler }
import ./inputs { Category, Name, Paging, Since }
import ./locks { lock_schedule }

pub fn add_routes(edit router: http.Router<Text>) {
  router.read("GET /flights", list_flights)
  router.change("POST /flights", add_flight)
  router.change("PATCH /flights/:id", change_flight)
  router.change("DELETE /flights/:id", remove_flight)
  router.with(http.Options { max_body: 4 << 20 }, large => {
    large.change("POST /flights/import", import_flights)
  })
}

data Details is Json, Row { number: Name, scheduled_at: Moment, category: Category }
data Flight is Json, Row { id: Id<Flights>, details: Flat<Details> }

fn list_flights(_: SignedIn<Text>, since: Since, paging: Paging) -> Page<Flight> {
  var rows = access.flights()
  if since.from is some(from) { rows = rows.where("scheduled_at >= {from}") }
  db.page<Flight>(rows, "scheduled_at, id", paging.page())
}

// Without a level there's nothing to compare a flight with, and no standby period.
fn require_levels(edit tx: Tx, flights: [Details]) {
  categories = tx.all<Int>("select category from {access.levels()}")
  if flights.first_where(flight => not categories.has(flight.category)) is some(flight) {
    fail error.conflict("Category {flight.category} has no level yet.", code: "no_level")
  }
}

fn add_flight(scheduler: Scheduler, edit tx: Tx, new: Details) -> Created<Flight> {
  require_levels(edit tx, [new])
  Created(row.required(tx.execute_one<Flight>("""
    insert into {access.flights_for(scheduler)} (number, scheduled_at, category)
    values ({new.number}, {new.scheduled_at}, {new.category})
    returning *
    """)))
}

fn change_flight(scheduler: Scheduler, edit tx: Tx, id: Int, patch: Patch<Details>) -> Flight {
  before = error.found(tx.find<Flight>(access.flights(), id))
  details = patch.applied_to(before.details.value)
  require_levels(edit tx, [details])
  after = Flight { id: before.id, details: Flat(details) }
  lock_schedule(edit tx)
  tx.save(access.flights_for(scheduler), before, after)
  after
}

fn remove_flight(scheduler: Scheduler, edit tx: Tx, id: Int) {
  tx.must_change("delete from {access.flights_for(scheduler)} where id = {id}")
}

type Batch = List<Details> where it.size <= 10_000

data Import is Json { flights: Batch }
data Imported is Json { saved: Int }

// A flight that's already there, with the same number and time, takes its category from the import.
fn import_flights(scheduler: Scheduler, edit tx: Tx, sent: Import) -> Imported {
  if Set.of(sent.flights.map(flight => (copy flight.number, flight.scheduled_at))).size
      < sent.flights.size {
    fail error.bad_request("A flight is listed twice.", code: "listed_twice")
  }

  require_levels(edit tx, sent.flights)
  lock_schedule(edit tx)
  saved = tx.insert_all(
    access.flights_for(scheduler),
    sent.flights,
    on_conflict: "(scheduled_at, number) do update set category = excluded.category",
  )
  Imported { saved }
}
