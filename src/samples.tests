// Stations for tests, and slow models of what they can provide. The models are written from
// SPEC.md, and call none of the planner's code.
import random
import ./period { Period }
import ./station {
  Crew, Firefighter, Flight, Move, Posting, Protection, Resource, Station, Vehicle,
}

pub fn hour(n: Int) -> Moment { Moment.from_seconds(n * 3600) }

pub fn hours(from: Int, until: Int) -> Period {
  Period { starts_at: hour(from), ends_at: hour(until) }
}

pub fn truck(water: Int, foam: Int, seats: List<Text>) -> Vehicle {
  Vehicle { water_liters: water, foam_liters: foam, seats }
}

pub fn on_duty(qualifications: List<Text>) -> Firefighter {
  Firefighter { qualifications, shifts: [hours(0, 24)] }
}

pub fn level(vehicles: Int, water: Int, foam: Int) -> Protection {
  Protection { vehicles, water_liters: water, foam_liters: foam }
}

// Ids count from 1.
pub fn station_of(
  vehicles: List<Vehicle>,
  firefighters: List<Firefighter>,
  levels: List<Protection> = [],
) -> Station {
  var made = Station { vehicles: Map(), firefighters: Map(), levels }
  for index, vehicle in vehicles { made.vehicles[index + 1] = vehicle }
  for index, firefighter in firefighters { made.firefighters[index + 1] = firefighter }
  made
}

// Everything in a random station happens on the hour, between 0 and 12.
pub fn random_period(edit rng: random.Rng) -> Period {
  from = rng.below(12)
  hours(from, from + 1 + rng.below(min(12 - from, 5)))
}

fn random_periods(edit rng: random.Rng) -> List<Period> {
  List.filled_by(max(rng.below(5) - 2, 0), _ => random_period(edit rng))
}

pub fn random_station(edit rng: random.Rng) -> Station {
  skills: List<Text> = ["driver", "turret", "ladder"]
  vehicles = List.filled_by(rng.below(6), _ => {
    seats = List.filled_by(1 + rng.below(3), _ => copy skills[rng.below(3)])
    Vehicle { ..truck(rng.below(6), rng.below(6), seats), away: random_periods(edit rng) }
  })

  firefighters = List.filled_by(rng.below(8), _ => Firefighter {
    qualifications: skills.filter(_ => rng.below(3) > 0),
    shifts: [hours(rng.below(3), 6), hours(6 + rng.below(2), 10 + rng.below(3))]
      + random_periods(edit rng),
    away: random_periods(edit rng),
  })

  // These are all the levels that `random_flights` can draw.
  station_of(
    vehicles,
    firefighters,
    List.filled_by(3 * 6 * 6, n => level(n / 36, n / 6 % 6, n % 6)),
  )
}

pub fn random_flights(edit rng: random.Rng) -> List<Flight> {
  List.filled_by(rng.below(5), _ => Flight {
    standby: random_period(edit rng),
    required: level(rng.below(3), rng.below(6), rng.below(6)),
  })
}

// Most people are posted, and may change vehicles once. Some can take none of their vehicle's
// seats.
pub fn random_postings(given: Station, edit rng: random.Rng) -> List<Posting> {
  var postings = List<Posting>()
  for firefighter_id in given.firefighters.keys() {
    change = 1 + rng.below(11)
    for period in [hours(0, change), hours(change, 12)] {
      vehicle_id = rng.choice(given.vehicles.keys()) else return []
      if rng.below(4) > 0 {
        postings.push(Posting { vehicle_id, firefighter_id, period })
      }
    }
  }

  rng.shuffle(edit postings)
  postings
}

// The largest fleet allowed, with too few people for it. Some qualifications are scarce, some
// vehicles are twins, and in some fleets more water means less foam.
pub fn random_large_station(edit rng: random.Rng, people: Int) -> Station {
  skills = List.filled_by(1 + rng.below(4), n => "skill-{n}")
  (fewest_seats, is_trade_off) = (1 + rng.below(8), rng.below(3) == 0)
  var vehicles = List<Vehicle>()
  for n in 0..20 {
    water = rng.below(40)
    foam = if is_trade_off { 40 - water } else { rng.below(40) }
    seats = List.filled_by(
      fewest_seats + rng.below(9 - fewest_seats),
      _ => copy skills[rng.below(skills.size)],
    )
    is_twin = n > 0 and rng.below(4) == 0
    vehicles.push(if is_twin { copy vehicles[rng.below(n)] } else { truck(water, foam, seats) })
  }

  percent_holding = Map.of(skills, skill => (copy skill, 15 + rng.below(70)))
  firefighters = List.filled_by(
    people,
    _ => on_duty(skills.filter(skill => rng.below(100) < percent_holding[skill])),
  )
  station_of(vehicles, firefighters)
}

// ## The model

pub fn falls_in(periods: [Period], at: Moment) -> Bool {
  periods.any(period => period.starts_at <= at and at < period.ends_at)
}

pub fn is_enough(has: Protection, needs: Protection) -> Bool {
  not (has.vehicles < needs.vehicles
    or has.water_liters < needs.water_liters
    or has.foam_liters < needs.foam_liters)
}

fn serviceable(given: Station, at: Moment) -> List<Vehicle> {
  given.vehicles.values().filter(vehicle => not falls_in(vehicle.away, at))
}

fn present(given: Station, at: Moment) -> List<Firefighter> {
  given.firefighters.values()
    .filter(person => falls_in(person.shifts, at) and not falls_in(person.away, at))
}

// Tries everyone in the first seat, and so on.
fn can_seat(seats: [Text], people: [Firefighter]) -> Bool {
  if seats.is_empty() { return true }
  if seats.size > people.size { return false }
  for index, person in people {
    if not person.qualifications.has(seats[0]) { continue }
    var others = copy people
    _ = others.remove(index)
    if can_seat(seats[1..], others) { return true }
  }

  false
}

// What each set of serviceable vehicles provides, if the people on duty can crew all of it.
pub fn achievable(given: Station, at: Moment) -> List<Protection> {
  (vehicles, people) = (serviceable(given, at), present(given, at))
  var found = List<Protection>()
  for bits in 0..(1 << vehicles.size) {
    var chosen = List<Vehicle>()
    for index, vehicle in vehicles {
      if (bits >> index) % 2 == 1 { chosen.push(vehicle) }
    }

    if can_seat(chosen.flat_map(vehicle => copy vehicle.seats), people) {
      found.push(
        level(
          chosen.size,
          chosen.sum(v => Int(v.water_liters)),
          chosen.sum(v => Int(v.foam_liters)),
        )
      )
    }
  }

  found
}

// Whether some choice of crews covers every flight that's on standby.
pub fn can_cover_all(given: Station, flights: [Flight], at: Moment) -> Bool {
  achievable(given, at).any(has => {
    flights.all(flight => not falls_in([flight.standby], at) or is_enough(has, flight.required))
  })
}

// What the assigned crews provide, by the rule in NOTES.md.
pub fn provided(given: Station, flights: [Flight], at: Moment) -> Protection {
  waiting = flights.filter(flight => falls_in([flight.standby], at))
  best_for(waiting.map(flight => flight.required), achievable(given, at))
}

// `required` has the level of each flight on standby.
pub fn best_for(required: [Protection], possible: [Protection]) -> Protection {
  is_short = not possible.any(has => required.all(needs => is_enough(has, needs)))
  possible.max_by(has => {
    met = required.count(needs => is_enough(has, needs))
    share = if is_short { lowest_percentage(has, required) } else { 0 }
    (met, share, has.vehicles, has.water_liters, has.foam_liters)
  }) else panic("it's always possible to crew nothing")
}

fn lowest_percentage(has: Protection, required: [Protection]) -> Int {
  var percentages = List<Int>()
  for needs in required {
    for (got, needed) in [
      (has.vehicles, needs.vehicles),
      (has.water_liters, needs.water_liters),
      (has.foam_liters, needs.foam_liters),
    ] {
      if needed > 0 { percentages.push(got * 100 / needed) }
    }
  }

  percentages.min() else panic("a flight that's short needs something")
}

pub fn sent_away(given: Station, spared: Resource, period: Period) -> Station {
  var changed = copy given
  match spared {
    :vehicle(id) => changed.vehicles[id].away.push(period)
    :firefighter(id) => changed.firefighters[id].away.push(period)
  }

  changed
}

pub fn is_present(given: Station, spared: Resource, at: Moment) -> Bool {
  match spared {
    :vehicle(id) => not falls_in(given.vehicles[id].away, at)
    :firefighter(id) =>
      falls_in(given.firefighters[id].shifts, at) and not falls_in(given.firefighters[id].away, at)
  }
}

pub fn resources_of(given: Station) -> List<Resource> {
  given.vehicles.keys().map(id => Resource.vehicle(id))
    + given.firefighters.keys().map(id => Resource.firefighter(id))
}

// ## A model of postings

// The vehicle of their posting that's in force, if they have one.
fn home_of(given: Station, postings: [Posting], id: Int, at: Moment) -> Int? {
  posting = try postings.first_where(one => one.firefighter_id == id and falls_in([one.period], at))
  is_in_force = is_present(given, :firefighter(id), at)
    and is_present(given, :vehicle(posting.vehicle_id), at)
    and given.firefighters[id].qualifications.any(
      skill => given.vehicles[posting.vehicle_id].seats.has(skill)
    )
  if is_in_force { posting.vehicle_id } else { none }
}

// All that the choice between assignments goes by.
pub data Score { moved: Int = 0, has: Protection = Protection {}, at_home: Int = 0 }

fn Score.with_rider(self, home: Int?, vehicle_id: Int) -> Score {
  if home is none { return self }
  if home == vehicle_id {
    Score { ..self, at_home: @at_home + 1 }
  } else {
    Score { ..self, moved: @moved + 1 }
  }
}

fn Score.with_vehicle(self, vehicle: Vehicle) -> Score {
  has = level(
    @has.vehicles + 1,
    @has.water_liters + vehicle.water_liters,
    @has.foam_liters + vehicle.foam_liters,
  )
  Score { ..self, has }
}

pub fn score_of(given: Station, postings: [Posting], crews: [Crew], at: Moment) -> Score {
  var score = Score {}
  for crew in crews {
    score = score.with_vehicle(given.vehicles[crew.vehicle_id])
    for id in crew.firefighter_ids {
      score = score.with_rider(home_of(given, postings, id, at), crew.vehicle_id)
    }
  }

  score
}

pub fn moves_of(given: Station, postings: [Posting], crews: [Crew], at: Moment) -> List<Move> {
  given.firefighters.keys().sorted().filter_map(firefighter_id => {
    from_vehicle_id = try home_of(given, postings, firefighter_id, at)
    ridden = try crews.first_where(crew => crew.firefighter_ids.has(firefighter_id))
    if ridden.vehicle_id == from_vehicle_id { return none }
    some(Move { firefighter_id, from_vehicle_id, to_vehicle_id: ridden.vehicle_id })
  })
}

// Tries each vehicle both idle and crewed, with everyone in each of its seats.
pub fn possible_scores(given: Station, postings: [Posting], at: Moment) -> List<Score> {
  people = given.firefighters.keys().filter(id => is_present(given, :firefighter(id), at))
  homes = people.map(id => home_of(given, postings, id, at))

  // Beside each score is a bit for each person who has a seat.
  var reached = Set.of([(0, Score {})])
  for vehicle_id, vehicle in given.vehicles {
    if falls_in(vehicle.away, at) { continue }
    var crewed = reached.map(((seated, score)) => (seated, score.with_vehicle(vehicle)))
    for seat in vehicle.seats {
      var filled = Set<(Int, Score)>()
      for n, id in people {
        if not given.firefighters[id].qualifications.has(seat) { continue }
        for (seated, score) in crewed {
          if (seated >> n) % 2 == 1 { continue }
          filled.add((seated + (1 << n), score.with_rider(homes[n], vehicle_id)))
        }
      }

      crewed = filled.keys()
    }

    reached.extend(crewed)
  }

  Set.of(reached.map(((_, score)) => score)).keys()
}

pub fn best_of(scores: [Score]) -> Score? {
  scores.max_by(score => {
    (-score.moved, score.has.vehicles, score.has.water_liters, score.has.foam_liters, score.at_home)
  })
}

// The score of the assigned crews, by the rules in NOTES.md.
pub fn best_score(given: Station, postings: [Posting], flights: [Flight], at: Moment) -> Score {
  waiting = flights.filter(flight => falls_in([flight.standby], at))
  possible = possible_scores(given, postings, at)
  covering = possible.filter(score => waiting.all(flight => is_enough(score.has, flight.required)))
  if best_of(covering) is some(best) { return best }

  most = provided(given, flights, at)
  best_of(possible.filter(score => score.has == most)) else panic("some seating provides that")
}

// ## A model for large fleets

// Leaves out each protection that another is at least as good as, and sorts the rest.
pub fn unbeaten(protections: [Protection]) -> List<Protection> {
  var kept = List<Protection>()
  for has in protections.sorted_by(has => (-has.vehicles, -has.water_liters, -has.foam_liters)) {
    if not kept.any(better => is_enough(better, has)) { kept.push(has) }
  }

  kept
}

// The unbeaten part of `achievable`, worked out without seating anyone. By Hall's theorem, some
// vehicles can all be crewed just when each group of qualifications has no more seats on them than
// there are people who hold any of that group.
pub fn best_achievable(given: Station, at: Moment) -> List<Protection> {
  (vehicles, people) = (serviceable(given, at), present(given, at))
  var groups: List<List<Text>> = [[]]
  for skill in Set.of(vehicles.flat_map(vehicle => copy vehicle.seats)) {
    groups += groups.map(group => group + [copy skill])
  }

  // A key says how many people each group has to spare.
  holders = groups.map(
    group => people.count(person => group.any(skill => person.qualifications.has(skill)))
  )
  var reached = Map<List<Int>, List<Protection>>()
  reached[holders] = [level(0, 0, 0)]
  for vehicle in vehicles {
    seats = groups.map(group => vehicle.seats.count(seat => group.has(seat)))
    for spare, protections in copy reached {
      left = List.filled_by(groups.size, group => spare[group] - seats[group])
      if left.any(count => count < 0) { continue }
      larger = protections.map(
        has => level(
          has.vehicles + 1,
          has.water_liters + vehicle.water_liters,
          has.foam_liters + vehicle.foam_liters,
        )
      )
      edit known = reached.get_or_insert(left, [])
      known = unbeaten(known + larger)
    }
  }

  unbeaten(reached.values().flat_map(protections => copy protections))
}
