import random
import tasks
import ./samples {
  achievable, best_achievable, best_for, best_score, can_cover_all, falls_in, hour, hours,
  is_enough, level, moves_of, on_duty, random_flights, random_period, random_large_station,
  random_postings, random_station, score_of, station_of, truck,
}
import ./station { Firefighter }

fn spell_at(spells: [Spell], at: Moment) -> Spell {
  spells.first_where(spell => falls_in([spell.period], at)) else panic("no spell has that moment")
}

test "a spell ends only when the crews change" {
  given = station_of(
    [truck(9, 9, ["driver"])],
    [Firefighter { qualifications: ["driver"], shifts: [hours(2, 4), hours(4, 6)] }],
  )
  spells =
    assign(given, [], [Flight { standby: hours(3, 5), required: level(1, 1, 1) }], hours(0, 9))
  expect spells.map(spell => (spell.period, spell.crews.size))
    == [(hours(0, 2), 0), (hours(2, 6), 1), (hours(6, 9), 0)]
}

test "flights that overlap are covered by one assignment" {
  given = station_of(
    [truck(9, 1, ["driver"]), truck(1, 9, ["driver"]), truck(5, 5, ["driver"])],
    [on_duty(["driver"])],
    [level(1, 5, 1), level(1, 1, 5)],
  )
  flights = [
    Flight { standby: hours(0, 2), required: level(1, 5, 1) },
    Flight { standby: hours(1, 3), required: level(1, 1, 5) },
  ]
  expect spell_at(assign(given, [], flights, hours(0, 3)), hour(1)).protection == level(1, 5, 5)
}

test "every flight is covered whenever some choice of crews could do it" (seed: u32) {
  var rng = random.new(seed)
  (given, flights) = (random_station(edit rng), random_flights(edit rng))
  spells = assign(given, [], flights, hours(0, 12))
  for n in 0..12 {
    has = spell_at(spells, hour(n)).protection
    waiting = flights.filter(flight => falls_in([flight.standby], hour(n)))
    expect waiting.all(flight => is_enough(has, flight.required))
      == can_cover_all(given, flights, hour(n))
  }
}

// Each level is near what some crews provide, and may be out of reach, or need none of a measure.
// Several flights share one.
fn flights_near(possible: [Protection], edit rng: random.Rng) -> List<Flight> {
  levels = List.filled_by(1 + rng.below(4), _ => {
    near = possible[rng.below(possible.size)]
    percents = List.filled_by(3, _ => [0, 70, 100, 100, 100, 105, 130, 250][rng.below(8)])
    level(
      near.vehicles * percents[0] / 100,
      near.water_liters * percents[1] / 100,
      near.foam_liters * percents[2] / 100,
    )
  })

  List.filled_by(12, _ => Flight {
    standby: random_period(edit rng),
    required: levels[rng.below(levels.size)],
  })
}

// Nobody comes or goes at `given`, and `possible` has the best that its crews can provide.
fn expect_best_protection(given: Station, possible: [Protection], edit rng: random.Rng) {
  flights = flights_near(possible, edit rng)
  levels = Set.of(flights.map(flight => flight.required)).keys()
  spells = assign(Station { ..given, levels }, [], flights, hours(0, 12))
  for at in List.filled_by(12, hour) {
    waiting = flights.filter(flight => falls_in([flight.standby], at))
    expect spell_at(spells, at).protection
      == best_for(waiting.map(flight => flight.required), possible)
  }
}

test "no other seating does better for flights that compete for a few drivers" (seed: u32) {
  var rng = random.new(seed)
  most_liters = [4, 40, 12_000][rng.below(3)]
  vehicles = List.filled_by(2 + rng.below(5), _ => {
    truck(rng.below(most_liters), rng.below(most_liters), List.filled(1 + rng.below(2), "driver"))
  })

  given = station_of(vehicles, List.filled(1 + rng.below(4), on_duty(["driver"])))
  expect_best_protection(given, achievable(given, hour(0)), edit rng)
}

test "no other crews of the largest fleet do better for flights that compete for them" (seed: u32) {
  set_time_limit(120s)
  var rng = random.new(seed)
  given = random_large_station(edit rng, people: 8 + rng.below(40))
  expect_best_protection(given, best_achievable(given, hour(0)), edit rng)
}

test "the crews don't depend on the period that's asked about" (seed: u32) {
  var rng = random.new(seed)
  (given, flights, part) =
    (random_station(edit rng), random_flights(edit rng), random_period(edit rng))
  postings = if each(false, true) { random_postings(given, edit rng) } else { [] }
  whole = assign(given, postings, flights, hours(0, 12))
  for spell in assign(given, postings.reversed(), flights, part) {
    expect spell.crews == spell_at(whole, spell.period.starts_at).crews
  }
}

test "a spell ends when its moves change, though its crews don't" {
  given = station_of([truck(9, 9, ["driver"]), truck(1, 1, ["driver"])], [on_duty(["driver"])])
  postings = [Posting { vehicle_id: 2, firefighter_id: 1, period: hours(2, 4) }]
  spells = assign(
    given,
    postings,
    [Flight { standby: hours(0, 9), required: level(1, 9, 9) }],
    hours(0, 9),
  )
  expect spells.map(spell => (spell.period, spell.crews[0].vehicle_id, spell.moves.size))
    == [(hours(0, 2), 1, 0), (hours(2, 4), 1, 1), (hours(4, 9), 1, 0)]
}

test "posted crews are the model's best, and each of their moves is listed" (seed: u32) {
  var rng = random.new(seed)
  (given, flights) = (random_station(edit rng), random_flights(edit rng))
  postings = random_postings(given, edit rng)
  spells = assign(given, postings, flights, hours(0, 12))
  for at in List.filled_by(12, hour) {
    spell = spell_at(spells, at)
    expect score_of(given, postings, spell.crews, at) == best_score(given, postings, flights, at)
    expect spell.moves == moves_of(given, postings, spell.crews, at)
  }
}

// A month can have thousands of searches, and trying every set of 20 vehicles takes seconds.
fn expect_quick_assignment(given: Station) {
  spells = tasks.isolated(
    limits: tasks.Limits { cpu: :total(500ms) },
    () => assign(given, [], [], hours(0, 1)),
  )
  expect spells.map(spell => spell.period) == [hours(0, 1)]
}

test "the largest fleet is crewed quickly if it has only a few makes" (seed: u32) {
  var rng = random.new(seed)
  var given = random_large_station(edit rng, people: 8 + rng.below(120))
  makes = 1 + rng.below(3)
  for id in given.vehicles.keys() {
    given.vehicles[id] = copy given.vehicles[1 + (id - 1) % makes]
  }

  expect_quick_assignment(given)
}

test "the largest fleet is crewed quickly if more water always means less foam" {
  vehicles = List.filled_by(20, n => truck(1 << n, 1_000_000 - (1 << n), ["driver"]))
  expect_quick_assignment(station_of(vehicles, List.filled(10, on_duty(["driver"]))))
}

test "the largest fleet is crewed quickly, whatever its tanks hold" (seed: u32) {
  var rng = random.new(seed)

  // Foam rises with water, falls with it or ignores it, either exactly or roughly.
  (slope, scatter) = (rng.below(3) - 1, [1, 1000, 300_000][rng.below(3)])
  seats: List<Text> = List.filled(1 + rng.below(8), "driver")
  vehicles = List.filled_by(20, _ => {
    water = rng.below(300_000)
    truck(water, 300_000 + slope * water + rng.below(scatter), seats)
  })

  expect_quick_assignment(
    station_of(vehicles, List.filled(rng.below(21 * seats.size), on_duty(["driver"])))
  )
}
