// Finds the best ways to crew the vehicles at one moment.
//
// Filling the largest vehicle first isn't enough: two small ones may carry more, and the only
// driver may be sitting at a turret. So this searches the sets of vehicles, and for each one
// matches firefighters to seats.
part seating, reseating

import ./choice { preferred, share_of_flights, share_of_level }
import ./demand { Demand }
import ./rules { is_at_least }
import ./station { Crew, Posting, Protection, ReadyFirefighter, ReadyVehicle }

pub data Lineup { crews: List<Crew>, protection: Protection }

// Returns lineups that include the best one to `choose` for any flights whose levels are among
// `station_levels`, and can all be met. There's always at least one.
pub fn best_lineups(
  vehicles: [ReadyVehicle],
  firefighters: [ReadyFirefighter],
  station_levels: [Protection],
) -> List<Lineup> {
  Search { pool: Pool(vehicles, firefighters), station_levels, needed: none }.run()
}

// The same, for any flights whose levels can't all be met, and whose highest needs are `needed`.
// That's all that a share depends on. `lineups` come from `best_lineups`.
pub fn nearest_lineups(
  vehicles: [ReadyVehicle],
  firefighters: [ReadyFirefighter],
  lineups: [Lineup],
  station_levels: [Protection],
  needed: Protection,
) -> List<Lineup> {
  Search {
    pool: Pool(vehicles, firefighters, known_most: most_crewed(lineups)),
    station_levels: station_levels.filter(level => needed.meets(level)),
    needed,
  }.run()
}

fn most_crewed(lineups: [Lineup]) -> Int {
  lineups.map(lineup => lineup.crews.size).max() else panic("there's always a lineup")
}

// Returns the lineup that meets the levels of the most flights. Ties go to the highest share of
// what they require, and then to the most vehicles, then water, then foam.
pub fn choose(lineups: [Lineup], demand: Demand) -> read Lineup {
  claim result == preferred(lineups, demand.flight_levels())

  // No level goes unmet if some lineup would have met them all.
  claim if any lineup in lineups {
    every level in demand.flight_levels() { is_at_least(lineup.protection, level) }
  } {
    every level in demand.flight_levels() { is_at_least(result.protection, level) }
  }

  needed = demand.highest()
  prove every has: Protection {
    if is_at_least(has, Protection {}) {
      share_of_flights(has, demand.flight_levels()) == share_of_level(has, needed)
    }
  } by {
    choice.highest_needs_set_the_share(has, demand.flight_levels())
  }

  lineups.max_by(lineup => {
    has = lineup.protection
    (demand.flights_met_by(has), has.share_of_level(needed), tie_break(has))
  }) else panic("there's always a lineup, even if it has no crews")
}

fn tie_break(has: Protection) -> (Int, Int, Int) {
  (has.vehicles, has.water_liters, has.foam_liters)
}

// Ties go to the higher share of `needed`. That's none if the flights' levels can all be met, since
// every lineup that meets them has the same share.
type Search { pool: Pool, station_levels: List<Protection>, needed: Protection? }

fn Search.run(self) -> List<Lineup> {
  var best = List<Lineup>()
  @extend(@pool.empty_seating(), List.filled_by(@pool.trucks.size, truck => truck), edit best)
  best
}

// Adds to `best` the lineups that have the trucks of `seating` and any of `candidates`.
fn Search.extend(self, seating: Seating, candidates: [Size], edit best: List<Lineup>) {
  var larger = Map<Size, Seating>()
  for truck in candidates {
    larger[truck] = @pool.with_truck(seating, truck) else continue
  }

  var possible = larger.keys()
  if possible.is_empty() and not @is_matched(best, seating.protection) {
    found = [@pool.lineup(seating)]
    best.retain(lineup => not @is_matched(found, lineup.protection))
    best.extend(found)
  }

  while not possible.is_empty() {
    if @is_matched(best, @upper_bound(seating, possible)) { return }
    next = possible.remove(0)

    // allow(may-not-terminate): each call has fewer candidates.
    @extend(larger[next], possible, edit best)

    // The lineups that remain leave `next` idle, so they needn't try a truck that it could replace.
    possible.retain(
      truck => not can_replace(@pool.trucks[next].vehicle, @pool.trucks[truck].vehicle)
    )
  }
}

// Whether one of `lineups` meets every level that `protection` does, and wouldn't lose a tie to it.
fn Search.is_matched(self, lineups: [Lineup], protection: Protection) -> Bool {
  met = @station_levels.filter(level => protection.meets(level))
  rank = @rank(protection)
  lineups.any(lineup => {
    @rank(lineup.protection) >= rank and met.all(level => lineup.protection.meets(level))
  })
}

fn Search.rank(self, has: Protection) -> (Int, (Int, Int, Int)) {
  share = if @needed is some(needed) { has.share_of_level(needed) } else { 100 }
  (share, tie_break(has))
}

// Adding some of `candidates` to `seating` can't give more than this.
fn Search.upper_bound(self, seating: Seating, candidates: [Size]) -> Protection {
  room = min(@pool.most_trucks - seating.trucks.size, candidates.size)
  @pool.with_largest(seating, candidates, room)
}
