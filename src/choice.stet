// Which crews are assigned at a moment, in the terms that claims use. None of this runs. It takes
// the searches' answers as they come, and calls no other code.
//
// `station_levels` has every level that the chief has set. `flight_levels` has one for each flight
// on standby, so a level that several flights share is repeated.
part proofs/choice

import ./crewing { Lineup }
import ./period { Period }
import ./rules {
  are_enough, can_stand_by, is_after_booking, is_at_least, is_during, is_on_duty, is_serviceable,
  share_a_moment, is_ready, is_there, water_of, foam_of, is_in_force, is_move, protect_alike,
  is_only_in,
}
import ./station {
  Crew, Flight, Move, Posting, Protection, ReadyFirefighter, ReadyVehicle, Resource, Station,
}

// There's one assignment for each moment, whatever period or flight is asked about.
pub spec fn assigned(
  station: Station,
  postings: [Posting],
  flights: [Flight],
  moment: Moment,
) -> [Crew] {
  crews_among(
    vehicles_at(station, moment),
    firefighters_at(station, moment),
    lineups_at(station, moment),
    postings_at(station, postings, moment),
    best_at(station, flights, moment),
    flight_levels_at(flights, moment),
  )
}

// The crews that would be assigned if nobody were posted.
pub spec fn unposted(station: Station, flights: [Flight], moment: Moment) -> [Crew] {
  best_at(station, flights, moment).crews
}

pub spec fn best_at(station: Station, flights: [Flight], moment: Moment) -> Lineup {
  best_among(
    vehicles_at(station, moment),
    firefighters_at(station, moment),
    lineups_at(station, moment),
    station.levels,
    flight_levels_at(flights, moment),
  )
}

// These crews cover the same flights as the unposted ones, and leave the rest short by as much.
pub spec fn keep_cover(crews: [Crew], station: Station, flights: [Flight], moment: Moment) -> Bool {
  every flight in flights {
    if is_during(moment, flight.standby) {
      protect_alike(station, crews, unposted(station, flights, moment), flight.required)
    }
  }
}

// Each move is listed once, in order of firefighter.
pub spec fn are_moves_of(moves: [Move], in_force: [Posting], crews: [Crew]) -> Bool {
  (every move: Move { moves.has(move) == is_move(move, in_force, crews) })
    and moves.all_distinct(move => move)
    and every i in 1..moves.size { moves[i - 1].firefighter_id <= moves[i].firefighter_id }
}

pub spec fn moves_at_most(
  most: Int,
  station: Station,
  postings: [Posting],
  flights: [Flight],
  moment: Moment,
) -> Bool {
  crews = assigned(station, postings, flights, moment)
  any moves: List<Move> {
    are_moves_of(moves, postings_at(station, postings, moment), crews) and moves.size <= most
  }
}

// The unposted crews keep the rules, and are enough for this flight. Then so are those that
// `timeline.assign` gives for any postings, since they `keep_cover`.
pub spec fn is_covered(
  station: Station,
  flights: [Flight],
  flight: Flight,
  moment: Moment,
) -> Bool {
  crews = unposted(station, flights, moment)
  can_stand_by(station, crews, moment) and are_enough(station, crews, flight)
}

// They're there to be spared. Once it's booked, each flight that it touches is covered throughout
// its standby period, and no other flight loses its cover at any moment.
pub spec fn is_safe_to_book(
  station: Station,
  flights: [Flight],
  spared: Resource,
  period: Period,
) -> Bool {
  (every moment: Moment {
    if is_during(moment, period) { is_there(station, spared, moment) }
  })
    and every booked: Station {
      if is_after_booking(booked, station, spared, period) {
        every flight in flights {
          every moment: Moment {
            if is_during(moment, flight.standby)
                and (share_a_moment(period, flight.standby)
                  or is_covered(station, flights, flight, moment)) {
              is_covered(booked, flights, flight, moment)
            }
          }
        }
      }
    }
}

// `station` leaves out a booking that goes from `held` to `wanted`. They're there to be spared in
// the time that it gains, and each flight which that touches is then covered throughout its standby
// period. No other flight loses its cover, except as it might by canceling the time that's given
// up.
pub spec fn is_safe_to_change(
  station: Station,
  flights: [Flight],
  spared: Resource,
  held: Period,
  wanted: Period,
) -> Bool {
  (every moment: Moment {
    if is_only_in(moment, wanted, held) { is_there(station, spared, moment) }
  })
    and every before: Station {
      every after: Station {
        if is_after_booking(before, station, spared, held)
            and is_after_booking(after, station, spared, wanted) {
          every flight in flights {
            every moment: Moment {
              if is_owed_cover(before, flights, flight, held, wanted, moment) {
                is_covered(after, flights, flight, moment)
              }
            }
          }
        }
      }
    }
}

pub spec fn is_owed_cover(
  before: Station,
  flights: [Flight],
  flight: Flight,
  held: Period,
  wanted: Period,
  moment: Moment,
) -> Bool {
  is_touched = any gained: Moment {
    is_only_in(gained, wanted, held) and is_during(gained, flight.standby)
  }

  had_cover = is_covered(before, flights, flight, moment) and not is_only_in(moment, held, wanted)
  is_during(moment, flight.standby) and (is_touched or had_cover)
}

pub spec fn lineups_at(station: Station, moment: Moment) -> [Lineup] {
  searched(vehicles_at(station, moment), firefighters_at(station, moment), station.levels) else []
}

// To a proof, this is none if the search doesn't return.
fn searched(
  vehicles: [ReadyVehicle],
  firefighters: [ReadyFirefighter],
  flight_levels: [Protection],
) -> List<Lineup>? {
  crewing.best_lineups(vehicles, firefighters, flight_levels)
}

// If no lineup meets all of `flight_levels`, there's a second search, for those that come nearest.
pub spec fn best_among(
  vehicles: [ReadyVehicle],
  firefighters: [ReadyFirefighter],
  lineups: [Lineup],
  station_levels: [Protection],
  flight_levels: [Protection],
) -> Lineup {
  needed = highest_of(flight_levels)
  if any lineup in lineups { is_at_least(lineup.protection, needed) } {
    return preferred(lineups, flight_levels)
  }

  preferred(nearest(vehicles, firefighters, lineups, station_levels, needed), flight_levels)
}

pub spec fn nearest(
  vehicles: [ReadyVehicle],
  firefighters: [ReadyFirefighter],
  lineups: [Lineup],
  station_levels: [Protection],
  needed: Protection,
) -> [Lineup] {
  opaque
  searched_for_nearest(vehicles, firefighters, lineups, station_levels, needed) else []
}

fn searched_for_nearest(
  vehicles: [ReadyVehicle],
  firefighters: [ReadyFirefighter],
  lineups: [Lineup],
  station_levels: [Protection],
  needed: Protection,
) -> List<Lineup>? {
  crewing.nearest_lineups(vehicles, firefighters, lineups, station_levels, needed)
}

pub spec fn crews_among(
  vehicles: [ReadyVehicle],
  firefighters: [ReadyFirefighter],
  lineups: [Lineup],
  in_force: [Posting],
  best: Lineup,
  flight_levels: [Protection],
) -> [Crew] {
  if in_force.is_empty() { return best.crews }
  reseated(vehicles, firefighters, lineups, in_force, goal_of(best.protection, flight_levels))
}

// Posted crews have to meet every level, or else give what the best lineup does.
pub spec fn goal_of(best: Protection, flight_levels: [Protection]) -> Protection {
  if every level in flight_levels { is_at_least(best, level) } {
    highest_of(flight_levels)
  } else {
    best
  }
}

pub spec fn highest_of(flight_levels: [Protection]) -> Protection {
  claim every has: Protection {
    is_at_least(has, result)
      == (is_at_least(has, Protection {})
        and every level in flight_levels { is_at_least(has, level) })
  }

  last = flight_levels.last() else return Protection {}
  others = highest_of(flight_levels[..flight_levels.size - 1])
  Protection {
    vehicles: max(others.vehicles, last.vehicles),
    water_liters: max(others.water_liters, last.water_liters),
    foam_liters: max(others.foam_liters, last.foam_liters),
  }
}

pub spec fn reseated(
  vehicles: [ReadyVehicle],
  firefighters: [ReadyFirefighter],
  lineups: [Lineup],
  in_force: [Posting],
  goal: Protection,
) -> [Crew] {
  opaque
  if in_force.size > Size.max_items() { return [] }  // Only a proof's list can be that long.
  searched_with_postings(vehicles, firefighters, lineups, in_force, goal) else []
}

fn searched_with_postings(
  vehicles: [ReadyVehicle],
  firefighters: [ReadyFirefighter],
  lineups: [Lineup],
  in_force: [Posting],
  goal: Protection,
) -> List<Crew>? {
  crewing.least_moved(vehicles, firefighters, lineups, in_force, goal)
}

pub spec fn postings_at(station: Station, postings: [Posting], moment: Moment) -> [Posting] {
  postings.filter(posting => is_in_force(station, posting, moment))
}

pub spec fn vehicles_at(station: Station, moment: Moment) -> [ReadyVehicle] {
  station.vehicles.keys().filter_map(id => ready_vehicle(station, id, moment))
}

pub spec fn ready_vehicle(station: Station, id: Int, moment: Moment) -> ReadyVehicle? {
  vehicle = try station.vehicles.get(id)
  if not is_serviceable(vehicle, moment) { return none }
  ReadyVehicle {
    id,
    water_liters: vehicle.water_liters,
    foam_liters: vehicle.foam_liters,
    seats: vehicle.seats,
  }
}

pub spec fn firefighters_at(station: Station, moment: Moment) -> [ReadyFirefighter] {
  station.firefighters.keys().filter_map(id => ready_firefighter(station, id, moment))
}

pub spec fn ready_firefighter(station: Station, id: Int, moment: Moment) -> ReadyFirefighter? {
  firefighter = try station.firefighters.get(id)
  if not is_on_duty(firefighter, moment) { return none }
  ReadyFirefighter { id, qualifications: firefighter.qualifications }
}

pub spec fn is_required(level: Protection, flights: [Flight], moment: Moment) -> Bool {
  any flight in flights {
    flight.required == level and is_during(moment, flight.standby)
  }
}

pub spec fn flight_levels_at(flights: [Flight], moment: Moment) -> [Protection] {
  claim every level: Protection { result.has(level) == is_required(level, flights, moment) }

  flights.filter(flight => is_during(moment, flight.standby)).map(flight => flight.required)
}

// The first lineup that no other outranks.
pub spec fn preferred(lineups: [Lineup], flight_levels: [Protection]) -> Lineup {
  if lineups.find_where(lineup => is_unbeaten(lineup, lineups, flight_levels)) is some(best) {
    lineups[best]
  } else {
    Lineup { crews: [], protection: Protection {} }
  }
}

pub spec fn is_unbeaten(lineup: Lineup, lineups: [Lineup], flight_levels: [Protection]) -> Bool {
  every other in lineups {
    not outranks(other.protection, lineup.protection, flight_levels)
  }
}

// It meets the levels of more flights. Ties go to the highest share, and then to the most vehicles,
// then water, then foam.
pub spec fn outranks(one: Protection, other: Protection, flight_levels: [Protection]) -> Bool {
  if flights_met(one, flight_levels) != flights_met(other, flight_levels) {
    return flights_met(one, flight_levels) > flights_met(other, flight_levels)
  }

  if share_of_flights(one, flight_levels) != share_of_flights(other, flight_levels) {
    return share_of_flights(one, flight_levels) > share_of_flights(other, flight_levels)
  }

  if one.vehicles != other.vehicles { return one.vehicles > other.vehicles }
  if one.water_liters != other.water_liters { return one.water_liters > other.water_liters }
  one.foam_liters > other.foam_liters
}

pub spec fn flights_met(provided: Protection, flight_levels: [Protection]) -> Int {
  flight_levels.count(level => is_at_least(provided, level))
}

// The lowest percentage that's provided of any need. It stops at 100, so that it doesn't choose
// between crews that meet every level.
pub spec fn share_of_flights(provided: Protection, flight_levels: [Protection]) -> Int {
  last = flight_levels.last() else return 100
  min(
    share_of_flights(provided, flight_levels[..flight_levels.size - 1]),
    share_of_level(provided, last),
  )
}

pub spec fn share_of_level(provided: Protection, level: Protection) -> Int {
  min(
    percentage(provided.vehicles, level.vehicles),
    min(
      percentage(provided.water_liters, level.water_liters),
      percentage(provided.foam_liters, level.foam_liters),
    ),
  )
}

pub spec fn percentage(provided: Int, needed: Int) -> Int {
  if needed > 0 { min(100 * provided / needed, 100) } else { 100 }
}
