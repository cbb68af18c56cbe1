// The requests that scenes have in common. A `post_` function returns the reply, whatever it is. An
// `add_` function calls as the chief, and expects to succeed.
import json
import server/scenarios { Reply, TestClient, as_user }
import ../../access { Role }
import ../../station { Crew }
import ./bodies
import ./replies { created, periods_in, texts_in }
import ./times { ending, lasting, moment_at, span }

// ## Callers

pub const admin_token: Str = "the admin's token for tests"

pub fn with_token(name: Str, token: Str) -> TestClient {
  as_user(name).with_header("authorization", "Bearer {token}")
}

pub fn chief() -> TestClient { with_token("chief", admin_token) }

pub fn hire(name: Str, role: Role) -> TestClient {
  body = json.object().put("name", name).put("role", role.name).finish()
  id = created(chief().post("/accounts", body))
  with_token(name, chief().post("/accounts/{id}/token", "").text_at("token"))
}

// ## Entering records

// A flight's standby period is from 15 minutes before its time until 15 minutes after.
pub fn set_level(category: Int, vehicles: Int, water: Int, foam: Int) {
  expect chief().put("/levels/{category}", bodies.level(vehicles, water, foam)).status() == 200
}

pub fn post_vehicle(call_sign: Str, water: Int, foam: Int, seats: List<Text>) -> Reply {
  chief().post("/vehicles", bodies.vehicle(call_sign, water, foam, seats))
}

pub fn add_vehicle(call_sign: Str, water: Int, foam: Int, seats: List<Text>) -> Int {
  created(post_vehicle(call_sign, water, foam, seats))
}

pub fn post_outage(client: TestClient, vehicle: Int, from: Str) -> Reply {
  client.post("/vehicles/{vehicle}/outages", bodies.outage(moment_at(from)))
}

pub fn add_outage(vehicle: Int, from: Str, until: Str) {
  id = created(post_outage(chief(), vehicle, from))
  expect chief().patch("/outages/{id}", ending(until)).status() == 200
}

pub fn add_firefighter(name: Str, qualifications: List<Text>) -> Int {
  created(chief().post("/firefighters", bodies.firefighter(name, qualifications)))
}

pub fn post_shift(client: TestClient, firefighter: Int, from: Str, until: Str) -> Reply {
  client.post("/firefighters/{firefighter}/shifts", lasting(from, until))
}

// Adds a firefighter who is on duty from 06:00 to 18:00, and returns their id.
pub fn add_on_day_shift(name: Str, qualifications: List<Text>) -> Int {
  id = add_firefighter(name, qualifications)
  _ = created(post_shift(chief(), id, "06:00", "18:00"))
  id
}

pub fn post_crew(
  client: TestClient,
  vehicle: Int,
  crew: List<Int>,
  from: Str,
  until: Str,
) -> Reply {
  body = bodies.postings(crew, moment_at(from), moment_at(until))
  client.post("/vehicles/{vehicle}/postings", body)
}

pub fn flight_body(number: Str, clock: Str, category: Int) -> Text {
  bodies.flight(number, moment_at(clock), category)
}

pub fn add_flight(number: Str, clock: Str, category: Int) -> Int {
  created(chief().post("/flights", flight_body(number, clock, category)))
}

pub fn import_flights(flights: List<Text>) -> Reply {
  chief().post("/flights/import", `{"flights":[` + flights.join(",") + `]}`)
}

pub fn book(
  client: TestClient,
  path: Str,
  from: Str,
  until: Str,
  reason: Str = "planned",
) -> Reply {
  client.post("{path}/bookings", bodies.booking(moment_at(from), moment_at(until), reason))
}

// Returns the booking's path.
pub fn add_booking(path: Str, from: Str, until: Str, reason: Str) -> Text {
  "/bookings/{created(book(chief(), path, from, until, reason))}"
}

// ## Asking

// This field of each item of a report on the day shift, as JSON.
pub fn reported(path: Str, field: Str) -> List<Text> {
  reply = chief().get("{path}?{span("06:00", "18:00")}")
  List.filled_by(reply.int_at("items.size"), n => reply.json_at("items.{n}.{field}"))
}

// The numbers of the flights that are short at any time of the day.
pub fn short_flights() -> List<Text> {
  texts_in(chief().get("/shortfalls?{span("00:00", "23:59")}"), "flight.number")
}

// The windows from an hour before the day shift until an hour after. `more` is added to the query.
pub fn windows_of(path: Str, more: Str = "") -> List<Text> {
  periods_in(chief().get("{path}/windows?{span("05:00", "19:00")}{more}"))
}

// A vehicle's windows in the day shift itself.
pub fn windows_on_shift(vehicle: Int, more: Str = "") -> List<Text> {
  periods_in(chief().get("/vehicles/{vehicle}/windows?{span("06:00", "18:00")}{more}"))
}

// Each booking, as in "09:00-13:00 pump test".
pub fn all_bookings() -> List<Text> {
  reply = chief().get("/bookings")
  var listed = periods_in(reply)
  for n, edit booking in listed { booking.add(" " + reply.text_at("items.{n}.reason")) }
  listed
}

// Each spell of the day shift, with each vehicle's crew, as in "06:00-18:00 1:AB 2:CD".
// Firefighters 1 to 5 are A to E.
pub fn crews_of_the_day() -> List<Text> {
  reply = chief().get("/assignments?{span("06:00", "18:00")}")
  var spells = periods_in(reply)
  for n, edit spell in spells {
    for crew in json.decode<List<Crew>>(reply.json_at("items.{n}.crews")) {
      spell.add(" {crew.vehicle_id}:")
      for id in crew.firefighter_ids { spell.add("ABCDE"[id - 1..id]) }
    }
  }

  spells
}
