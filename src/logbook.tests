// Draws an airport and enters it through the routes. The logbook keeps all that was entered, so the
// model's answers don't depend on which rows the server thinks that it needs.
import random
import server/scenarios { Reply, TestClient }
import ./period { Period }
import ./samples {
  Score, best_score, can_cover_all, falls_in, is_enough, is_present, level, provided, resources_of,
  sent_away, truck,
}
import ./scenes/helpers/bodies
import ./scenes/helpers/replies { created }
import ./station { Firefighter, Flight, Posting, Protection, Resource, Station }

data Level { required: Protection, minutes_before: Int, minutes_after: Int }
pub data Movement { scheduled_at: Moment, category: Int }

// `levels` is keyed by category, and `movements` by the flight's id.
pub type Logbook {
  pub readonly station: Station = samples.station_of([], []),
  pub readonly postings: List<Posting> = [],
  levels: Map<Int, Level> = Map(),
  pub readonly movements: Map<Int, Movement> = Map(),
}

// ## The model's answers

pub fn Logbook.flight(self, id: Int) -> Flight {
  Movement { scheduled_at, category } = @movements[id]
  Level { required, minutes_before, minutes_after } = @levels[category]
  standby = Period {
    starts_at: scheduled_at - 60s * minutes_before,
    ends_at: scheduled_at + 60s * minutes_after,
  }

  Flight { standby, required }
}

pub fn Logbook.flights(self) -> List<Flight> { @movements.map((id, _) => @flight(id)) }

// Every moment at which something starts or ends, in order.
fn Logbook.events(self) -> List<Moment> {
  periods = @flights().map(flight => flight.standby)
    + @postings.map(posting => posting.period)
    + @station.vehicles.values().flat_map(vehicle => copy vehicle.away)
    + @station.firefighters.values().flat_map(person => person.shifts + person.away)
  Set.of(periods.map(each => each.starts_at) + periods.map(each => each.ends_at)).keys().sorted()
}

// Cuts `whole` into periods during which nothing changes.
pub fn Logbook.pieces(self, whole: Period) -> List<Period> {
  cuts = [whole.starts_at]
    + @events().filter(at => whole.starts_at < at < whole.ends_at)
    + [whole.ends_at]
  List.filled_by(cuts.size - 1, n => Period { starts_at: cuts[n], ends_at: cuts[n + 1] })
}

pub fn Logbook.score(self, at: Moment) -> Score { best_score(@station, @postings, @flights(), at) }

pub fn Logbook.is_covered(self, flight: Flight) -> Bool {
  flights = @flights()
  @pieces(flight.standby)
    .all(piece => is_enough(provided(@station, flights, piece.starts_at), flight.required))
}

pub fn Logbook.windows(
  self,
  spared: Resource,
  asked: Period,
  max_moves: Int? = none,
) -> List<Period> {
  flights = @flights()
  short = flights.filter(flight => not @is_covered(flight)).map(flight => flight.standby)
  rest = sent_away(@station, spared, asked)
  var found = List<Period>()
  for piece in @pieces(asked) {
    at = piece.starts_at
    if not is_present(@station, spared, at) or falls_in(short, at) { continue }
    if not can_cover_all(rest, flights, at) { continue }
    if max_moves is some(most) and best_score(rest, @postings, flights, at).moved > most {
      continue
    }

    if edit found.last() is some(last) and last.ends_at == at {
      last = Period { starts_at: last.starts_at, ends_at: piece.ends_at }
    } else {
      found.push(piece)
    }
  }

  found
}

// ## Drawing times

const first_hour = 500_000  // This is in January 2027.

// Every standby period is inside this.
pub const whole_schedule: Period = samples.hours(first_hour - 25, first_hour + 97)

// Most are on the hour, so that they often tie, and the rest just miss it.
fn random_moment(edit rng: random.Rng) -> Moment {
  samples.hour(first_hour + rng.below(72)) + random_nudge(edit rng)
}

fn random_nudge(edit rng: random.Rng) -> Duration {
  [0s, 0s, 0s, 0s, 1us, -1us, 1m, -1m][rng.below(8)]
}

fn random_length(edit rng: random.Rng) -> Duration { [1us, 1m, 1h, 2h, 5h, 30h][rng.below(6)] }

fn random_period(edit rng: random.Rng) -> Period {
  starts_at = random_moment(edit rng)
  Period { starts_at, ends_at: starts_at + random_length(edit rng) }
}

// A period that begins or ends at about the edge of a standby period, so that much of what bears on
// it lies far outside it.
pub fn Logbook.random_question(self, edit rng: random.Rng) -> Period {
  standby = rng.choice(@flights().map(flight => flight.standby)) else return random_period(edit rng)
  (length, overlap) = (random_length(edit rng), [0s, 1us, 1m, 1m, 1h][rng.below(5)])
  starts_at = if rng.below(2) == 0 {
    standby.ends_at - overlap
  } else {
    standby.starts_at + overlap - length
  }

  Period { starts_at, ends_at: starts_at + length }
}

// ## Entering records

const skills: List<Text> = ["driver", "turret"]

pub fn path_of(resource: Resource) -> Text {
  match resource {
    :vehicle(id) => "/vehicles/{id}"
    :firefighter(id) => "/firefighters/{id}"
  }
}

pub fn enter_random_airport(chief: TestClient, edit rng: random.Rng) -> Logbook {
  var entered = Logbook {}
  entered.set_levels(chief, edit rng)
  for _ in 0..2 + rng.below(3) { entered.add_vehicle(chief, edit rng) }
  for _ in 0..3 + rng.below(3) { entered.add_firefighter(chief, edit rng) }
  for _ in 0..8 { entered.add_flight(chief, edit rng) }
  entered
}

pub fn Logbook.set_levels(edit self, chief: TestClient, edit rng: random.Rng) {
  for category in 1..=3 { @set_level(chief, category, edit rng) }
}

// A standby period is anything from a minute to two days long, and may be all on one side.
fn Logbook.set_level(edit self, chief: TestClient, category: Int, edit rng: random.Rng) {
  (vehicles, water, foam) = (rng.below(3), rng.below(8), rng.below(8))
  (minutes_before, minutes_after) =
    ([0, 15, 180, 1440][rng.below(4)], [1, 60, 420, 1440][rng.below(4)])
  body = bodies.level(vehicles, water, foam, minutes_before, minutes_after)
  expect chief.put("/levels/{category}", body).status() == 200
  @levels[category] = Level {
    required: level(vehicles, water, foam),
    minutes_before,
    minutes_after,
  }
}

fn Logbook.add_vehicle(edit self, chief: TestClient, edit rng: random.Rng) {
  seats = List.filled_by(1 + rng.below(2), _ => copy skills[rng.below(2)])
  var vehicle = truck(rng.below(9), rng.below(9), seats)
  call_sign = "Crash {@station.vehicles.size}"
  body = bodies.vehicle(call_sign, vehicle.water_liters, vehicle.foam_liters, seats)
  id = created(chief.post("/vehicles", body))
  for _ in 0..rng.below(3) {
    Period { starts_at, ends_at } = random_period(edit rng)
    until: Moment? = if rng.below(5) == 0 { none } else { ends_at }
    _ = created(chief.post("/vehicles/{id}/outages", bodies.outage(starts_at, until)))
    vehicle.away.push(Period { starts_at, ends_at: until else (starts_at + 24h * 1000) })
  }

  @station.vehicles[id] = vehicle
}

// They're mostly on duty, with short breaks or none between their shifts.
fn Logbook.add_firefighter(edit self, chief: TestClient, edit rng: random.Rng) {
  var person = Firefighter { qualifications: skills.filter(_ => rng.below(4) > 0), shifts: [] }
  id = created(chief.post("/firefighters", bodies.firefighter("Ann", person.qualifications)))
  var starts_at = random_moment(edit rng) - 72h
  for _ in 0..3 {
    shift = Period { starts_at, ends_at: starts_at + 1h * (30 + rng.below(40)) }
    _ = created(chief.post("/firefighters/{id}/shifts", bodies.period(starts_at, shift.ends_at)))
    person.shifts.push(shift)
    starts_at = shift.ends_at + [0s, 1us, 1h, 6h][rng.below(4)]
  }

  @station.firefighters[id] = person
}

// Most people are posted for most of the time, to one vehicle after another.
pub fn Logbook.post_crews(edit self, chief: TestClient, edit rng: random.Rng) {
  for firefighter_id, person in @station.firefighters {
    var starts_at = random_moment(edit rng) - 60h
    for _ in 0..3 {
      vehicle_id = rng.choice(@station.vehicles.keys()) else panic("a drawn airport has vehicles")
      period = Period { starts_at, ends_at: starts_at + 1h * (20 + rng.below(40)) }
      starts_at = period.ends_at + [0s, 1us, 1h, 6h][rng.below(4)]
      body = bodies.postings([firefighter_id], period.starts_at, period.ends_at)
      reply = chief.post("/vehicles/{vehicle_id}/postings", body)
      if @station.vehicles[vehicle_id].seats.any(seat => person.qualifications.has(seat)) {
        expect reply.status() == 201
        @postings.push(Posting { vehicle_id, firefighter_id, period })
      } else {
        expect reply.text_at("code") == "not_qualified"
      }
    }
  }
}

fn Logbook.add_flight(edit self, chief: TestClient, edit rng: random.Rng) {
  movement = Movement { scheduled_at: random_moment(edit rng), category: 1 + rng.below(3) }
  body = bodies.flight("AB {@movements.size}", movement.scheduled_at, movement.category)
  @movements[created(chief.post("/flights", body))] = movement
}

// ## Bookings

pub data Booking { spared: Resource, period: Period }

pub fn Booking.send(self, client: TestClient) -> Reply {
  body = bodies.booking(@period.starts_at, @period.ends_at, "planned")
  client.post("{path_of(@spared)}/bookings", body)
}

// It's mostly a whole window in `wanted`, or one that runs a microsecond over.
pub fn Logbook.random_booking(self, wanted: Period, edit rng: random.Rng) -> Booking {
  spared = rng.choice(resources_of(@station)) else panic("a drawn airport has vehicles")
  window = rng.choice(@windows(spared, wanted)) else wanted
  period = match rng.below(6) {
    0 => wanted
    1 => Period { ..window, starts_at: window.starts_at - 1us }
    2 => Period { ..window, ends_at: window.ends_at + 1us }
    else => window
  }

  Booking { spared, period }
}

// Returns false, and records nothing, unless the booking is inside a window.
pub fn Logbook.book(edit self, booking: Booking) -> Bool {
  if @windows(booking.spared, booking.period) != [booking.period] { return false }
  @station = sent_away(@station, booking.spared, booking.period)
  true
}

// Each end stays, moves a little or a lot, or goes to about when something else starts or ends.
pub fn Logbook.random_change(self, held: Period, edit rng: random.Rng) -> Period {
  var ends: List<Moment> = [held.starts_at, held.ends_at]
  for edit end in ends {
    end = match rng.below(4) {
      0 => end
      1 => end - random_length(edit rng)
      2 => end + random_length(edit rng)
      else => (rng.choice(@events()) else end) + random_nudge(edit rng)
    }
  }

  ends.sort()
  if ends[0] == ends[1] { held } else { Period { starts_at: ends[0], ends_at: ends[1] } }
}

// Returns the status for giving a booking this period. At each moment that it gains, they have to
// be there to be spared, and each flight on standby has to be covered once it's changed.
pub fn Logbook.change(edit self, held: Booking, period: Period) -> Int {
  if period.ends_at - period.starts_at > 24h * 31 { return 400 }

  var after = copy self
  edit away = match held.spared {
    :vehicle(id) => after.station.vehicles[id].away
    :firefighter(id) => after.station.firefighters[id].away
  }

  position = away.find(held.period) else panic("it was booked")
  away[position] = period
  for piece in @pieces(period) {
    at = piece.starts_at
    if falls_in([held.period], at) { continue }
    if not is_present(@station, held.spared, at) { return 409 }
    for flight in @flights() {
      if falls_in([flight.standby], at) and not after.is_covered(flight) { return 409 }
    }
  }

  @station = after.station
  200
}
