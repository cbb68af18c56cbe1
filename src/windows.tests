import random
import tasks
import ./samples {
  can_cover_all, falls_in, hour, hours, is_enough, is_present, level, on_duty, provided,
  random_flights, random_period, random_station, resources_of, sent_away, station_of, truck,
}
import ./station { Firefighter, Vehicle }

const sample: Station = station_of(
  [truck(6, 2, ["driver"]), Vehicle { ..truck(4, 1, ["driver"]), away: [hours(8, 9)] }],
  [on_duty(["driver"]), Firefighter { qualifications: ["driver"], shifts: [hours(1, 11)] }],
)

test "a vehicle is spared while the other is enough" {
  flights = [
    Flight { standby: hours(2, 3), required: level(1, 4, 1) },
    Flight { standby: hours(4, 5), required: level(1, 4, 2) },
  ]
  expect find(sample, flights, :vehicle(1), hours(0, 12)) == [hours(0, 4), hours(5, 12)]
  expect find(sample, flights, :vehicle(2), hours(0, 12)) == [hours(0, 8), hours(9, 12)]
}

test "a firefighter is spared only from a shift" {
  expect find(sample, [], :firefighter(2), hours(0, 12)) == [hours(1, 11)]
}

test "no window touches a flight that's short at some other time" {
  flights = [Flight { standby: hours(5, 9), required: level(2, 0, 0) }]
  idle = Station {
    ..sample,
    firefighters: Map.of_pairs([1, 2, 3].map(id => (id, on_duty(["driver"])))),
  }

  expect find(idle, flights, :firefighter(3), hours(0, 7)) == [hours(0, 5)]
}

test "taking a whole window leaves no flight that it touches short" (seed: u32) {
  var rng = random.new(seed)
  (given, flights) = (random_station(edit rng), random_flights(edit rng))
  for spared in resources_of(given) {
    for window in find(given, flights, spared, random_period(edit rng)) {
      findings = coverage.assess(sent_away(given, spared, window), [], flights, window)
      expect findings.all(finding => finding.shortfalls.is_empty())
    }
  }
}

test "every hour that the model can spare is offered" (seed: u32) {
  var rng = random.new(seed)
  (given, flights) = (random_station(edit rng), random_flights(edit rng))
  spared = rng.choice(resources_of(given)) else return
  offered = find(given, flights, spared, hours(0, 12))
  for n in 0..12 {
    reduced = sent_away(given, spared, hours(n, n + 1))
    touched =
      flights.filter(flight => falls_in([flight.standby], hour(n))).map(flight => flight.standby)
    is_safe = List.filled_by(12, hour)
      .all(at => not falls_in(touched, at) or can_cover_all(reduced, flights, at))
    if is_safe and is_present(given, spared, hour(n)) { expect falls_in(offered, hour(n)) }
  }
}

// They're there in each hour that's gained, and the flights in those hours end up covered.
fn model_allows(
  given: Station,
  flights: [Flight],
  spared: Resource,
  held: Period,
  wanted: Period,
) -> Bool {
  (day, changed) = (List.filled_by(12, hour), sent_away(given, spared, wanted))
  gained = day.filter(at => falls_in([wanted], at) and not falls_in([held], at))
  touched = flights.filter(flight => gained.any(at => falls_in([flight.standby], at)))
  gained.all(at => is_present(given, spared, at)) and touched.all(flight => {
    standby = day.filter(at => falls_in([flight.standby], at))
    standby.all(at => is_enough(provided(changed, flights, at), flight.required))
  })
}

test "a change is allowed just when the model allows it" (seed: u32) {
  var rng = random.new(seed)
  (given, flights) = (random_station(edit rng), random_flights(edit rng))
  for spared in resources_of(given) {
    (held, wanted) = (random_period(edit rng), random_period(edit rng))
    expect allow_change(given, flights, spared, held, wanted)
      == model_allows(given, flights, spared, held, wanted)
  }
}

// The answer then hangs on whether the booking keeps that hour, which drawn stations seldom show.
test "each change is judged as in the model, when a flight needs the truck for just one hour" {
  flights = [Flight { standby: hours(6, 11), required: level(1, 4, 1) }]
  var periods = List<Period>()
  for until in 5..=12 {
    for from in 4..until { periods.push(hours(from, until)) }
  }

  for held in periods {
    for wanted in periods {
      expect allow_change(sample, flights, :vehicle(1), held, wanted)
        == model_allows(sample, flights, :vehicle(1), held, wanted)
    }
  }
}

// A request has 256 MB for 77,500 flights, and this allows about as much for each.
fn find_in_limited_memory(
  given: Station,
  flights: [Flight],
  spared: Resource,
  asked: Period,
) -> List<Period> {
  limits = tasks.Limits { memory: 3500 * flights.size }
  tasks.isolated(limits: limits, () => find(given, flights, spared, asked))
}

// Two drivers take turns by the hour, so the crews change every hour until `until`.
fn drivers_in_turn(until: Int) -> List<Firefighter> {
  List.filled_by(2, first => Firefighter {
    qualifications: ["driver"],
    shifts: List.filled_by(until / 2, n => hours(2 * n + first, 2 * n + first + 1)),
  })
}

test "windows are found when many short flights outlast many crews" {
  given = station_of([truck(1, 1, ["driver"])], drivers_in_turn(until: 400))
  flights = List.filled(1000, Flight { standby: hours(0, 399), required: level(2, 0, 0) })
  expect find_in_limited_memory(given, flights, :vehicle(1), hours(0, 400)) == [hours(399, 400)]
}

test "windows take memory in proportion to the flights, however those overlap" (seed: u32) {
  var rng = random.new(seed)
  given = station_of([truck(1, 1, ["driver"])], drivers_in_turn(until: 400))

  // The flights can spare the truck, need it, or are short even with it.
  needed = each(0, 1, 2)
  flights = List.filled_by(1000, _ => Flight {
    standby: hours(1 + rng.below(199), 200 + rng.below(199)),
    required: level(needed, 0, 0),
  })

  found = find_in_limited_memory(given, flights, :vehicle(1), hours(0, 400))
  standby = flights.map(flight => flight.standby)
  for n in 0..400 {
    expect falls_in(found, hour(n)) == (needed == 0 or not falls_in(standby, hour(n)))
  }
}
