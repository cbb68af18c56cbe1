// Reads what the planner needs from the database, in one transaction.
import json { Json }
import sql { Row, Rows }
import server/db { Tx }
import server/row_ids { Id }
import ./access { Bookings }
import ./inputs { Liters }
import ./levels { Level }
import ./period { Period }
import ./station { Firefighter, Flight, Posting, Protection, Station, Vehicle }

pub data Listing is Json, Row { id: Int, number: Text, scheduled_at: Moment, category: Int }
pub data Scheduled { listing: Listing, flight: Flight }

// The postings are apart from the station, so that what mustn't depend on them isn't given them.
pub data Airport { station: Station, postings: List<Posting>, schedule: List<Scheduled> }

pub fn Airport.flights(self) -> List<Flight> { @schedule.map(scheduled => scheduled.flight) }

// Returns all that bears on `period`. A flight that's on standby then is judged on the whole of its
// standby period, so this reads further on each side, by the longest of those.
pub fn load(edit tx: Tx, period: Period, leaving_out: Id<Bookings>? = none) -> Airport {
  by_category =
    Map.of(tx.all<Level>("select * from {access.levels()}"), level => (Int(level.category), level))
  longest = by_category
      .map((_, level) => 1m * (level.standby_minutes_before + level.standby_minutes_after))
      .max()
    else 0s
  horizon = period.widened(longest)

  // A flight's own time may be outside the horizon while its standby period reaches in.
  nearby = horizon.widened(longest)
  listings = tx.all<Listing>("""
    select * from {access.flights()}
    where scheduled_at between {nearby.starts_at} and {nearby.ends_at}
    order by scheduled_at, id
    """)

  var bookings = access.bookings()
  if leaving_out is some(id) { bookings = bookings.where("id <> {id}") }

  Airport {
    station: Station {
      vehicles: load_vehicles(edit tx, horizon, bookings),
      firefighters: load_firefighters(edit tx, horizon, bookings),
      levels: by_category.map((_, level) => required_by(level)),
    },
    postings: tx.all<Posting>("""
      select * from {access.postings()}
      where starts_at < {horizon.ends_at} and ends_at > {horizon.starts_at}
      order by id
      """),
    schedule: listings.map(listing => Scheduled {
      listing,
      flight: flight_at(listing.scheduled_at, by_category[listing.category]),
    }),
  }
}

fn flight_at(scheduled_at: Moment, level: Level) -> Flight {
  Flight {
    standby: Period {
      starts_at: scheduled_at - 1m * level.standby_minutes_before,
      ends_at: scheduled_at + 1m * level.standby_minutes_after,
    },
    required: required_by(level),
  }
}

fn required_by(level: Level) -> Protection {
  Protection {
    vehicles: level.vehicles,
    water_liters: level.water_liters,
    foam_liters: level.foam_liters,
  }
}

data VehicleRow is Row { id: Int, water_liters: Liters, foam_liters: Liters, seats: List<Text> }
data FirefighterRow is Row { id: Int, qualifications: List<Text> }

// A period of the vehicle or the firefighter that has this id.
data PeriodOf is Row { id: Int, period: Period }

fn load_vehicles(edit tx: Tx, horizon: Period, bookings: Rows<Bookings>) -> Map<Int, Vehicle> {
  var vehicles = Map<Int, Vehicle>()
  for VehicleRow { id, water_liters, foam_liters, seats } in tx.all<VehicleRow>(
    "select * from {access.vehicles()} order by id"
  ) {
    vehicles[id] = Vehicle { water_liters, foam_liters, seats }
  }

  outages = tx.all<PeriodOf>("""
    select vehicle_id as id, starts_at, coalesce(ends_at, {horizon.ends_at}) as ends_at
    from {access.outages()}
    where starts_at < {horizon.ends_at} and (ends_at is null or ends_at > {horizon.starts_at})
    """)
  booked = tx.all<PeriodOf>("""
    select vehicle_id as id, starts_at, ends_at from {bookings}
    where vehicle_id is not null and starts_at < {horizon.ends_at} and ends_at > {horizon.starts_at}
    """)
  for away in outages + booked { vehicles[away.id].away.push(away.period) }
  vehicles
}

fn load_firefighters(
  edit tx: Tx,
  horizon: Period,
  bookings: Rows<Bookings>,
) -> Map<Int, Firefighter> {
  var firefighters = Map<Int, Firefighter>()
  for FirefighterRow { id, qualifications } in tx.all<FirefighterRow>(
    "select id, qualifications from {access.firefighters()} order by id"
  ) {
    firefighters[id] = Firefighter { qualifications, shifts: [] }
  }

  shifts = tx.all<PeriodOf>("""
    select firefighter_id as id, starts_at, ends_at from {access.shifts()}
    where starts_at < {horizon.ends_at} and ends_at > {horizon.starts_at}
    """)
  for shift in shifts { firefighters[shift.id].shifts.push(shift.period) }

  booked = tx.all<PeriodOf>("""
    select firefighter_id as id, starts_at, ends_at from {bookings}
    where firefighter_id is not null
      and starts_at < {horizon.ends_at} and ends_at > {horizon.starts_at}
    """)
  for away in booked { firefighters[away.id].away.push(away.period) }
  firefighters
}
