// Who is calling, and what they may change. Everyone who is signed in may read the station's
// records. To write a table, a handler needs a caller of the trade that keeps it.

import error
import json { Json }
import keys
import sql { Everyone, Row, Rows, Writable }
import server/auth
import server/http { SignedIn, Staff }
import server/row_ids { Id }
import server/tables
import server/verbs { NoDatabase }

// ## Callers

// The library knows a role by its position, and takes the last for its staff.
pub type Role = scheduler | mechanic | watch_officer | chief
pub Role is Json
pub Role is Row

pub type Chief = Staff<Text>

// The chief may do the work of any trade.
fn require_trade(caller: SignedIn<Text>, trade: Role) {
  if caller.role != Int(trade) and caller.role != Int(Role.chief) { fail error.forbidden() }
}

pub check Mechanic {}

pub Mechanic is verbs.Caller<Text> {
  checks = ["mechanic"]
  fn admit(take by: SignedIn<Text>, _given: (), edit _tx: NoDatabase) -> Mechanic {
    require_trade(by, :mechanic)
    Mechanic {}
  }
}

pub check WatchOfficer {}

pub WatchOfficer is verbs.Caller<Text> {
  checks = ["watch_officer"]
  fn admit(take by: SignedIn<Text>, _given: (), edit _tx: NoDatabase) -> WatchOfficer {
    require_trade(by, :watch_officer)
    WatchOfficer {}
  }
}

pub check Scheduler {}

pub Scheduler is verbs.Caller<Text> {
  checks = ["scheduler"]
  fn admit(take by: SignedIn<Text>, _given: (), edit _tx: NoDatabase) -> Scheduler {
    require_trade(by, :scheduler)
    Scheduler {}
  }
}

data TokenOwner is Row { id: Int, role: Role }

// The admin's token is a setting, and signs in as a chief who has no account. Every other token is
// stored, as its hash.
pub fn sign_in(request: http.SignInRequest, admin_token: keys.Key) -> auth.SignIn<Text> {
  proof = auth.verify_key("ADMIN_TOKEN", request.bearer(), admin_token) catch e {
    return auth.key_unavailable(e)
  }

  if proof is not none {
    return auth.by_proof_lookup(proof, _ => :found("admin", Int(Role.chief)))
  }

  auth.by_hash(request.bearer(), hash => {
    owner = Accounts.whole().find_by_token<TokenOwner>("token_hash", hash) else return :unknown
    :found("{owner.id}", Int(owner.role))
  })
}

// ## Tables

pub type Accounts {}
Accounts is tables.Shared { name = "account" }

pub Accounts is row_ids.Table {
  Key = Int
  fn column() -> row_ids.Column { Accounts.whole().ids_in("id") }
}

pub fn accounts_for(_: Chief) -> Writable<Accounts, Everyone> { Accounts.rows() }

pub type Levels {}
Levels is tables.Shared { name = "level" }

pub fn levels() -> Rows<Levels> { Levels.rows().read_only() }
pub fn levels_for(_: Chief) -> Writable<Levels, Everyone> { Levels.rows() }

pub type Vehicles {}
Vehicles is tables.Shared { name = "vehicle" }

pub Vehicles is row_ids.Table {
  Key = Int
  fn column() -> row_ids.Column { Vehicles.whole().ids_in("id") }
}

pub fn vehicles() -> Rows<Vehicles> { Vehicles.rows().read_only() }
pub fn vehicles_for(_: Chief) -> Writable<Vehicles, Everyone> { Vehicles.rows() }

pub type Outages {}
Outages is tables.Shared { name = "outage" }

pub Outages is row_ids.Table {
  Key = Int
  fn column() -> row_ids.Column { Outages.whole().ids_in("id") }
}

pub fn outages() -> Rows<Outages> { Outages.rows().read_only() }
pub fn outages_for(_: Mechanic) -> Writable<Outages, Everyone> { Outages.rows() }

pub type Firefighters {}
Firefighters is tables.Shared { name = "firefighter" }

pub Firefighters is row_ids.Table {
  Key = Int
  fn column() -> row_ids.Column { Firefighters.whole().ids_in("id") }
}

pub fn firefighters() -> Rows<Firefighters> { Firefighters.rows().read_only() }
pub fn firefighters_for(_: WatchOfficer) -> Writable<Firefighters, Everyone> { Firefighters.rows() }

pub type Shifts {}
Shifts is tables.Shared { name = "shift" }

pub fn shifts() -> Rows<Shifts> { Shifts.rows().read_only() }
pub fn shifts_for(_: WatchOfficer) -> Writable<Shifts, Everyone> { Shifts.rows() }

pub type Postings {}
Postings is tables.Shared { name = "posting" }

pub fn postings() -> Rows<Postings> { Postings.rows().read_only() }
pub fn postings_for(_: WatchOfficer) -> Writable<Postings, Everyone> { Postings.rows() }

pub type Flights {}
Flights is tables.Shared { name = "flight" }

pub Flights is row_ids.Table {
  Key = Int
  fn column() -> row_ids.Column { Flights.whole().ids_in("id") }
}

pub fn flights() -> Rows<Flights> { Flights.rows().read_only() }
pub fn flights_for(_: Scheduler) -> Writable<Flights, Everyone> { Flights.rows() }

pub type Bookings {}
Bookings is tables.Shared { name = "booking" }

pub Bookings is row_ids.Table {
  Key = Int
  fn column() -> row_ids.Column { Bookings.whole().ids_in("id") }
}

pub fn bookings() -> Rows<Bookings> { Bookings.rows().read_only() }

pub fn vehicle_bookings_for(_: Mechanic) -> Writable<Bookings, Everyone> {
  Bookings.rows().restrict_to("vehicle_id is not null")
}

pub fn firefighter_bookings_for(_: WatchOfficer) -> Writable<Bookings, Everyone> {
  Bookings.rows().restrict_to("firefighter_id is not null")
}

// A booking is changed or canceled by the trade that makes it.
pub fn bookings_to_change(
  caller: SignedIn<Text>,
  is_of_vehicle: Bool,
) -> Writable<Bookings, Everyone> {
  require_trade(caller, if is_of_vehicle { :mechanic } else { :watch_officer })
  Bookings.rows().where("(vehicle_id is not null) = {is_of_vehicle}")
}
