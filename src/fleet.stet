// The rescue vehicles: what each carries, and what its crew must be able to operate.
import error
import format { Flat }
import json { Json }
import sql { Row }
import server/db { Page, Tx }
import server/http { Created, Patch, SignedIn }
import server/row
import server/row_ids { Id }
import server/verbs { Verbs }
import ./access { Chief, Vehicles }
import ./inputs { Liters, Name, Paging, Qualification }
import ./locks { lock_fleet }

pub fn add_routes(edit router: http.Router<Text>) {
  router.read("GET /vehicles", list_vehicles)
  router.change("POST /vehicles", add_vehicle)
  router.change("PATCH /vehicles/:id", change_vehicle)
  router.change("DELETE /vehicles/:id", remove_vehicle)
}

// The search for the best crews can take twice as long with each vehicle.
const max_vehicles = 20

// The qualification that each member of a full crew needs.
type Seats = List<Qualification> where 1 <= it.size <= 8

data Details is Json, Row {
  call_sign: Name,
  water_liters: Liters,
  foam_liters: Liters,
  seats: Seats,
}

data Vehicle is Json, Row { id: Id<Vehicles>, details: Flat<Details> }

fn list_vehicles(_: SignedIn<Text>, paging: Paging) -> Page<Vehicle> {
  db.page<Vehicle>(access.vehicles(), "id", paging.page())
}

fn add_vehicle(chief: Chief, edit tx: Tx, new: Details) -> Created<Vehicle> {
  if row.required(tx.one<Int>("select count(*) from {access.vehicles()}")) >= max_vehicles {
    fail error.conflict("The fleet can have {max_vehicles} vehicles at most.", code: "fleet_full")
  }

  Created(row.required(tx.execute_one<Vehicle>("""
    insert into {access.vehicles_for(chief)} (call_sign, water_liters, foam_liters, seats)
    values ({new.call_sign}, {new.water_liters}, {new.foam_liters}, {new.seats}::text[])
    returning *
    """)))
}

fn change_vehicle(chief: Chief, edit tx: Tx, id: Int, patch: Patch<Details>) -> Vehicle {
  before = error.found(tx.find<Vehicle>(access.vehicles(), id))
  after = Vehicle { id: before.id, details: Flat(patch.applied_to(before.details.value)) }
  lock_fleet(edit tx)
  tx.save(access.vehicles_for(chief), before, after)
  after
}

fn remove_vehicle(chief: Chief, edit tx: Tx, id: Int) {
  tx.must_change("delete from {access.vehicles_for(chief)} where id = {id}")
}
