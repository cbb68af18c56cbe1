import random
import ./inspection { inspect }
import ./samples {
  achievable, best_achievable, hour, hours, is_enough, level, on_duty, random_large_station,
  random_station, station_of, truck, unbeaten,
}
import ./station { Station }

fn lineups_of(given: Station, at: Moment, levels: [Protection]) -> List<Lineup> {
  best_lineups(given.ready_vehicles(at), given.ready_firefighters(at), levels)
}

fn chosen(given: Station, levels: List<Protection>) -> Lineup {
  copy choose(lineups_of(given, hour(0), levels), levels)
}

test "the only driver is moved from the turret to the wheel" {
  given = station_of(
    [truck(9, 9, ["turret", "driver"])],
    [on_duty(["turret", "driver"]), on_duty(["turret"])],
  )
  expect chosen(given, []).crews == [Crew { vehicle_id: 1, firefighter_ids: [2, 1] }]
}

test "a vehicle that's one firefighter short provides nothing" {
  given = station_of([truck(9, 9, ["driver", "turret"])], [on_duty(["driver", "turret", "turret"])])
  expect chosen(given, []) == Lineup { crews: [], protection: level(0, 0, 0) }
}

test "the level decides between one large vehicle and two small ones" {
  given = station_of(
    [truck(10, 1, ["driver", "driver"]), truck(3, 1, ["driver"]), truck(3, 1, ["driver"])],
    [on_duty(["driver"]), on_duty(["driver"])],
  )
  expect chosen(given, []).protection == level(2, 6, 2)
  expect chosen(given, [level(1, 10, 1)]).protection == level(1, 10, 1)
  expect chosen(given, [level(1, 10, 1), level(3, 99, 9)]).protection == level(1, 10, 1)
}

test "the search finds all that trying every seating does, and no more" (seed: u32) {
  var rng = random.new(seed)
  for _ in 0..10 {
    (given, at) = (random_station(edit rng), hour(rng.below(12)))
    possible = achievable(given, at)
    found = lineups_of(given, at, levels: possible)
    expect found.all(lineup => possible.has(lineup.protection))
    expect possible.all(protection => found.any(lineup => is_enough(lineup.protection, protection)))
  }
}

test "the model for large fleets agrees with trying every seating" (seed: u32) {
  var rng = random.new(seed)
  (given, at) = (random_station(edit rng), hour(rng.below(12)))
  expect best_achievable(given, at) == unbeaten(achievable(given, at))
}

test "the search finds just the best lineups of the largest fleet, short of crew" (seed: u32) {
  set_time_limit(120s)
  var rng = random.new(seed)
  given = random_large_station(edit rng, people: 8 + rng.below(60))
  best = best_achievable(given, hour(0))
  found = lineups_of(given, hour(0), levels: best)
  expect unbeaten(found.map(lineup => lineup.protection)) == best
  expect found.size == best.size
  expect found.all(lineup => inspect(given, lineup.crews, hours(0, 1)) == lineup.protection)
}

test "whichever of the chief's levels are required, the largest fleet's best lineup is chosen" (
  seed: u32,
) {
  set_time_limit(120s)
  var rng = random.new(seed)
  given = random_large_station(edit rng, people: 8 + rng.below(60))
  best = best_achievable(given, hour(0))

  // Each level is close to what some lineup provides, and may be just out of reach.
  levels = List.filled_by(1 + rng.below(10), _ => {
    near = best[rng.below(best.size)]
    level(
      near.vehicles - rng.below(2),
      near.water_liters + 1 - rng.below(8),
      near.foam_liters + 1 - rng.below(8),
    )
  })

  found = lineups_of(given, hour(0), levels)
  for _ in 0..20 {
    required = levels.filter(_ => rng.below(3) == 0)
    expect choose(found, required).protection == best.max_by(has => {
      (
        required.count(needs => is_enough(has, needs)),
        has.vehicles,
        has.water_liters,
        has.foam_liters,
      )
    })
  }
}
