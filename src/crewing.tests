import random
import ./samples { achievable, hour, is_enough, level, on_duty, random_station, station_of, truck }

fn chosen(given: Station, levels: List<Protection>) -> Lineup {
  copy choose(best_lineups(given, hour(0)), levels)
}

test "the only driver is moved from the turret to the wheel" {
  given = station_of(
    [truck(9, 9, ["turret", "driver"])],
    [on_duty(["turret", "driver"]), on_duty(["turret"])],
  )
  expect chosen(given, []).crews == [Crew { vehicle_id: 1, firefighter_ids: [2, 1] }]
}

test "a vehicle that's one firefighter short provides nothing" {
  given = station_of([truck(9, 9, ["driver", "turret"])], [on_duty(["driver", "turret", "turret"])])
  expect chosen(given, []) == Lineup { crews: [], protection: level(0, 0, 0) }
}

test "the level decides between one large vehicle and two small ones" {
  given = station_of(
    [truck(10, 1, ["driver", "driver"]), truck(3, 1, ["driver"]), truck(3, 1, ["driver"])],
    [on_duty(["driver"]), on_duty(["driver"])],
  )
  expect chosen(given, []).protection == level(2, 6, 2)
  expect chosen(given, [level(1, 10, 1)]).protection == level(1, 10, 1)
  expect chosen(given, [level(1, 10, 1), level(3, 99, 9)]).protection == level(1, 10, 1)
}

test "the search finds all that trying every seating does, and no more" (seed: u32) {
  var rng = random.new(seed)
  for _ in 0..10 {
    (given, at) = (random_station(edit rng), hour(rng.below(12)))
    (found, possible) = (best_lineups(given, at), achievable(given, at))
    expect found.all(lineup => possible.has(lineup.protection))
    expect possible.all(protection => found.any(lineup => is_enough(lineup.protection, protection)))
  }
}
