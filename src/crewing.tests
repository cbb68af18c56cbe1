import random
import tasks
import ./inspection { inspect }
import ./muster { Muster }
import ./samples {
  achievable, best_achievable, best_for, best_of, hour, hours, is_enough, level, on_duty,
  possible_scores, random_large_station, random_postings, random_station, score_of, station_of,
  truck, unbeaten,
}
import ./station { Flight, Station }

fn lineups_of(given: Station, at: Moment, station_levels: [Protection]) -> List<Lineup> {
  best_lineups(given.ready_vehicles(at), given.ready_firefighters(at), station_levels)
}

fn demand_for(flight_levels: [Protection]) -> Demand {
  Demand(flight_levels.map(required => Flight { standby: hours(0, 1), required }), hour(0))
}

fn chosen(given: Station, levels: List<Protection>) -> Lineup {
  copy choose(lineups_of(given, hour(0), levels), demand_for(levels))
}

test "the only driver is moved from the turret to the wheel" {
  given = station_of(
    [truck(9, 9, ["turret", "driver"])],
    [on_duty(["turret", "driver"]), on_duty(["turret"])],
  )
  expect chosen(given, []).crews == [Crew { vehicle_id: 1, firefighter_ids: [2, 1] }]
}

test "a vehicle that's one firefighter short provides nothing" {
  given = station_of([truck(9, 9, ["driver", "turret"])], [on_duty(["driver", "turret", "turret"])])
  expect chosen(given, []) == Lineup { crews: [], protection: level(0, 0, 0) }
}

test "the level decides between one large vehicle and two small ones" {
  given = station_of(
    [truck(10, 1, ["driver", "driver"]), truck(3, 1, ["driver"]), truck(3, 1, ["driver"])],
    [on_duty(["driver"]), on_duty(["driver"])],
  )
  expect chosen(given, []).protection == level(2, 6, 2)
  expect chosen(given, [level(1, 10, 1)]).protection == level(1, 10, 1)
  expect chosen(given, [level(1, 10, 1), level(3, 99, 9)]).protection == level(1, 10, 1)
}

test "the search finds all that trying every seating does, and no more" (seed: u32) {
  var rng = random.new(seed)
  for _ in 0..10 {
    (given, at) = (random_station(edit rng), hour(rng.below(12)))
    possible = achievable(given, at)
    found = lineups_of(given, at, station_levels: possible)
    expect found.all(lineup => possible.has(lineup.protection))
    expect possible.all(protection => found.any(lineup => is_enough(lineup.protection, protection)))
  }
}

test "the model for large fleets agrees with trying every seating" (seed: u32) {
  var rng = random.new(seed)
  (given, at) = (random_station(edit rng), hour(rng.below(12)))
  expect best_achievable(given, at) == unbeaten(achievable(given, at))
}

test "the search finds just the best lineups of the largest fleet, short of crew" (seed: u32) {
  set_time_limit(120s)
  var rng = random.new(seed)
  given = random_large_station(edit rng, people: 8 + rng.below(60))
  best = best_achievable(given, hour(0))
  found = lineups_of(given, hour(0), station_levels: best)
  expect unbeaten(found.map(lineup => lineup.protection)) == best
  expect found.size == best.size
  expect found.all(lineup => inspect(given, lineup.crews, hours(0, 1)) == lineup.protection)
}

test "whichever of the chief's levels are required, the largest fleet's best lineup is chosen" (
  seed: u32,
) {
  set_time_limit(120s)
  var rng = random.new(seed)
  given = random_large_station(edit rng, people: 8 + rng.below(60))
  best = best_achievable(given, hour(0))

  // Each level is close to what some lineup provides, and may be just out of reach.
  levels = List.filled_by(1 + rng.below(10), _ => {
    near = best[rng.below(best.size)]
    level(
      near.vehicles - rng.below(2),
      near.water_liters + 1 - rng.below(8),
      near.foam_liters + 1 - rng.below(8),
    )
  })

  var muster = Muster(Station { ..given, levels }, [], hour(0))
  for _ in 0..20 {
    required = levels.filter(_ => rng.below(3) == 0)
    expect muster.unposted_for(demand_for(required)).protection == best_for(required, best)
  }
}

// ## Postings

fn posted(firefighter_id: Int, vehicle_id: Int) -> Posting {
  Posting { vehicle_id, firefighter_id, period: hours(0, 24) }
}

fn reseated(given: Station, postings: [Posting], goal: Protection) -> List<Crew> {
  at = hour(0)
  least_moved(
    given.ready_vehicles(at),
    given.ready_firefighters(at),
    lineups_of(given, at, [goal]),
    given.postings_in_force(postings, at),
    goal,
  )
}

test "someone changes seats on their own vehicle, so that nobody has to be moved" {
  given = station_of(
    [truck(9, 9, ["turret", "driver"]), truck(1, 1, ["driver"]), truck(1, 1, ["driver", "hose"])],
    [on_duty(["driver"]), on_duty(["driver", "turret"]), on_duty(["driver"]), on_duty(["turret"])],
  )
  expect reseated(given, [posted(1, 3), posted(2, 1)], level(2, 0, 0)) == [
    Crew { vehicle_id: 1, firefighter_ids: [4, 2] },
    Crew { vehicle_id: 2, firefighter_ids: [3] },
  ]
}

// There are too few people for the seats, and the tanks often tie.
fn random_short_station(edit rng: random.Rng) -> Station {
  skills = List.filled_by(1 + rng.below(4), n => "skill-{n}")
  sizes = 1 + rng.below(6)
  vehicles = List.filled_by(2 + rng.below(7), _ => {
    seats = List.filled_by(1 + rng.below(3), _ => copy skills[rng.below(skills.size)])
    truck(rng.below(sizes), rng.below(sizes), seats)
  })

  station_of(
    vehicles,
    List.filled_by(3 + rng.below(7), _ => on_duty(skills.filter(_ => rng.below(3) > 0))),
  )
}

test "for any goal, the posted crews are as good as trying every seating" (seed: u32) {
  var rng = random.new(seed)
  for given in [random_station(edit rng), random_short_station(edit rng)] {
    postings = random_postings(given, edit rng)
    possible = possible_scores(given, postings, hour(0))
    for goal in Set.of(possible.map(score => score.has)) {
      crews = reseated(given, postings, goal)
      expect inspect(given, crews, hours(0, 1)) is not none
      expect score_of(given, postings, crews, hour(0))
        == best_of(possible.filter(score => is_enough(score.has, goal)))
    }
  }
}

test "crews that are already enough for a goal keep their seats" (seed: u32) {
  var rng = random.new(seed)
  given = random_short_station(edit rng)
  postings = random_postings(given, edit rng)
  at_rest = reseated(given, postings, level(0, 0, 0))
  expect reseated(given, postings, score_of(given, postings, at_rest, hour(0)).has) == at_rest
}

test "the largest fleet's posted crews provide as much, and do no worse than an unposted lineup" (
  seed: u32,
) {
  set_time_limit(120s)
  var rng = random.new(seed)
  given = random_large_station(edit rng, people: 8 + rng.below(40))
  (postings, unposted) = (random_postings(given, edit rng), chosen(given, []))
  crews = reseated(given, postings, unposted.protection)
  expect inspect(given, crews, hours(0, 1)) == unposted.protection
  score = score_of(given, postings, crews, hour(0))
  expect best_of([score, score_of(given, postings, unposted.crews, hour(0))]) == score

  // Once everyone is posted to where they ride, they all stay there.
  settled = crews.flat_map(crew => crew.firefighter_ids.map(id => posted(id, crew.vehicle_id)))
  expect score_of(given, settled, reseated(given, settled, unposted.protection), hour(0)).at_home
    == settled.size
}

test "a few postings don't make the search try every set of 20 like vehicles" {
  given = station_of(
    List.filled(20, truck(9, 9, ["driver", "turret", "hose"])),
    List.filled(20, on_duty(["driver", "turret"])) + List.filled(40, on_duty(["hose"])),
  )
  postings = [posted(1, 20), posted(2, 20), posted(3, 7)]
  crews = tasks.isolated(
    limits: tasks.Limits { cpu: :total(500ms) },
    () => reseated(given, postings, level(0, 0, 0)),
  )
  expect crews.size == 10 and score_of(given, postings, crews, hour(0)).at_home == 3
}
