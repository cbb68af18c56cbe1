// Small stations for tests, and a slow model of what they can provide. The model is written from
// SPEC.md, and calls none of the planner's code.
import random
import ./period { Period }
import ./station { Firefighter, Flight, Protection, Station, Vehicle }

pub fn hour(n: Int) -> Moment { Moment.from_seconds(n * 3600) }

pub fn hours(from: Int, until: Int) -> Period {
  Period { starts_at: hour(from), ends_at: hour(until) }
}

pub fn truck(water: Int, foam: Int, seats: List<Text>) -> Vehicle {
  Vehicle { water_liters: water, foam_liters: foam, seats }
}

pub fn on_duty(qualifications: List<Text>) -> Firefighter {
  Firefighter { qualifications, shifts: [hours(0, 24)] }
}

pub fn level(vehicles: Int, water: Int, foam: Int) -> Protection {
  Protection { vehicles, water_liters: water, foam_liters: foam }
}

// Ids count from 1.
pub fn station_of(vehicles: List<Vehicle>, firefighters: List<Firefighter>) -> Station {
  var made = Station { vehicles: Map(), firefighters: Map() }
  for index, vehicle in vehicles { made.vehicles[index + 1] = vehicle }
  for index, firefighter in firefighters { made.firefighters[index + 1] = firefighter }
  made
}

// Everything in a random station happens on the hour, between 0 and 12.
pub fn random_period(edit rng: random.Rng) -> Period {
  from = rng.below(12)
  hours(from, from + 1 + rng.below(min(12 - from, 5)))
}

fn random_periods(edit rng: random.Rng) -> List<Period> {
  List.filled_by(max(rng.below(5) - 2, 0), _ => random_period(edit rng))
}

pub fn random_station(edit rng: random.Rng) -> Station {
  skills: List<Text> = ["driver", "turret", "ladder"]
  vehicles = List.filled_by(rng.below(6), _ => {
    seats = List.filled_by(1 + rng.below(3), _ => copy skills[rng.below(3)])
    Vehicle { ..truck(rng.below(6), rng.below(6), seats), away: random_periods(edit rng) }
  })

  firefighters = List.filled_by(rng.below(8), _ => Firefighter {
    qualifications: skills.filter(_ => rng.below(3) > 0),
    shifts: [hours(rng.below(3), 6), hours(6 + rng.below(2), 10 + rng.below(3))]
      + random_periods(edit rng),
    away: random_periods(edit rng),
  })

  station_of(vehicles, firefighters)
}

pub fn random_flights(edit rng: random.Rng) -> List<Flight> {
  List.filled_by(rng.below(5), _ => Flight {
    standby: random_period(edit rng),
    required: level(rng.below(3), rng.below(6), rng.below(6)),
  })
}

// ## The model

pub fn falls_in(periods: [Period], at: Moment) -> Bool {
  periods.any(period => period.starts_at <= at and at < period.ends_at)
}

pub fn is_enough(has: Protection, needs: Protection) -> Bool {
  not (has.vehicles < needs.vehicles
    or has.water_liters < needs.water_liters
    or has.foam_liters < needs.foam_liters)
}

// Tries everyone in the first seat, and so on.
fn can_seat(seats: [Text], people: [Firefighter]) -> Bool {
  if seats.is_empty() { return true }
  if seats.size > people.size { return false }
  for index, person in people {
    if not person.qualifications.has(seats[0]) { continue }
    var others = copy people
    _ = others.remove(index)
    if can_seat(seats[1..], others) { return true }
  }

  false
}

// What each set of serviceable vehicles provides, if the people on duty can crew all of it.
pub fn achievable(given: Station, at: Moment) -> List<Protection> {
  vehicles = given.vehicles.values().filter(vehicle => not falls_in(vehicle.away, at))
  people = given.firefighters.values()
    .filter(person => falls_in(person.shifts, at) and not falls_in(person.away, at))
  var found = List<Protection>()
  for bits in 0..(1 << vehicles.size) {
    var chosen = List<Vehicle>()
    for index, vehicle in vehicles {
      if (bits >> index) % 2 == 1 { chosen.push(vehicle) }
    }

    if can_seat(chosen.flat_map(vehicle => copy vehicle.seats), people) {
      found.push(
        level(
          chosen.size,
          chosen.sum(v => Int(v.water_liters)),
          chosen.sum(v => Int(v.foam_liters)),
        )
      )
    }
  }

  found
}

// Whether some choice of crews covers every flight that's on standby.
pub fn can_cover_all(given: Station, flights: [Flight], at: Moment) -> Bool {
  achievable(given, at).any(has => {
    flights.all(flight => not falls_in([flight.standby], at) or is_enough(has, flight.required))
  })
}
