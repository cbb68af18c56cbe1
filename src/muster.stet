// Chooses crews from the vehicles and firefighters that are there, as flights come and go.
import ./choice {
  are_moves_of, best_among, crews_among, firefighters_at, lineups_at, nearest, postings_at,
  reseated, vehicles_at,
}
import ./crewing { Lineup }
import ./demand { Demand }
import ./rules { is_move }
import ./station { Crew, Move, Posting, Protection, ReadyFirefighter, ReadyVehicle, Station }

// `lineups` come from `best_lineups`, and `postings` are those in force. Many flights share a
// level, so the other two searches' answers are kept: `nearest_to` has those of `nearest_lineups`
// by the highest needs, and `reseated_for` has those of `least_moved` by the goal.
pub type Muster {
  pub readonly vehicles: List<ReadyVehicle>,
  pub readonly firefighters: List<ReadyFirefighter>,
  pub readonly station_levels: List<Protection>,
  pub readonly lineups: List<Lineup>,
  pub readonly postings: List<Posting>,
  nearest_to: Map<Protection, List<Lineup>> = Map(),
  reseated_for: Map<Protection, List<Crew>> = Map(),
}
  claim every needed, lineups in @nearest_to {
    lineups == nearest(@vehicles, @firefighters, @lineups, @station_levels, needed)
  }
  claim every goal, crews in @reseated_for {
    crews == reseated(@vehicles, @firefighters, @lineups, @postings, goal)
  }

pub spec fn Muster.is_at(self, station: Station, postings: [Posting], moment: Moment) -> Bool {
  @vehicles == vehicles_at(station, moment)
    and @firefighters == firefighters_at(station, moment)
    and @station_levels == station.levels
    and @lineups == lineups_at(station, moment)
    and @postings == postings_at(station, postings, moment)
}

pub fn Muster.new(station: Station, postings: [Posting], at: Moment) -> Muster {
  claim result.is_at(station, postings, at)

  (vehicles, firefighters) = (station.ready_vehicles(at), station.ready_firefighters(at))
  lineups = crewing.best_lineups(vehicles, firefighters, station.levels)
  Muster {
    vehicles,
    firefighters,
    station_levels: station.levels,
    lineups,
    postings: station.postings_in_force(postings, at),
  }
}

// The lineup that would be chosen if nobody were posted.
pub fn Muster.unposted_for(edit self, demand: Demand) -> Lineup {
  claim identical(self, Muster { ..old self, nearest_to: @nearest_to })
  claim result
    == best_among(@vehicles, @firefighters, @lineups, @station_levels, demand.flight_levels())

  needed = demand.highest()
  if @lineups.any(lineup => lineup.protection.meets(needed)) {
    return crewing.choose(@lineups, demand)
  }

  if not @nearest_to.has(needed) {
    @nearest_to[needed] =
      crewing.nearest_lineups(@vehicles, @firefighters, @lineups, @station_levels, needed)
  }

  crewing.choose(@nearest_to[needed], demand)
}

pub fn Muster.crews_for(edit self, unposted: Lineup, demand: Demand) -> List<Crew> {
  claim identical(self, Muster { ..old self, reseated_for: @reseated_for })
  claim result
    == crews_among(@vehicles, @firefighters, @lineups, @postings, unposted, demand.flight_levels())

  if @postings.is_empty() { return unposted.crews }

  // If a flight is short anyway, protection comes first. Crews that give at least as much as the
  // unposted lineup give exactly as much, or else they'd have been chosen over it.
  can_cover = demand.distinct_levels().all(level => unposted.protection.meets(level))
  goal = if can_cover { demand.highest() } else { unposted.protection }
  prove goal == choice.goal_of(unposted.protection, demand.flight_levels())
  if not @reseated_for.has(goal) {
    @reseated_for[goal] = crewing.least_moved(@vehicles, @firefighters, @lineups, @postings, goal)
  }

  @reseated_for[goal]
}

pub fn Muster.moves_in(self, crews: [Crew]) -> List<Move> {
  claim are_moves_of(result, @postings, crews)

  var moves = Set<Move>()
  for done, crew in crews {
    invariant every move: Move { moves.has(move) == is_move(move, @postings, crews[..done]) }

    for seen, posting in @postings {
      invariant every move: Move {
        moves.has(move)
          == (is_move(move, @postings, crews[..done]) or is_move(move, @postings[..seen], [crew]))
      }

      Posting { firefighter_id, vehicle_id, .. } = posting
      if vehicle_id != crew.vehicle_id and crew.firefighter_ids.has(firefighter_id) {
        moves.add(Move {
          firefighter_id,
          from_vehicle_id: vehicle_id,
          to_vehicle_id: crew.vehicle_id,
        })
      }
    }
  }

  moves.keys().sorted_by(move => move.firefighter_id)
}
