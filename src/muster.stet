// Chooses crews from the vehicles and firefighters that are there, as flights come and go.
import ./choice {
  are_moves_of, crews_among, firefighters_at, highest_of, lineups_at, postings_at, reseated,
  vehicles_at,
}
import ./crewing { Lineup }
import ./rules { is_move }
import ./station { Crew, Move, Posting, Protection, ReadyFirefighter, ReadyVehicle, Station }

// `postings` are those in force. `found` keeps each goal's crews, since many flights share a level.
pub type Muster {
  pub readonly vehicles: List<ReadyVehicle>,
  pub readonly firefighters: List<ReadyFirefighter>,
  pub readonly lineups: List<Lineup>,
  pub readonly postings: List<Posting>,
  found: Map<Protection, List<Crew>> = Map(),
}
  claim every goal, crews in @found {
    crews == reseated(@vehicles, @firefighters, @lineups, @postings, goal)
  }

pub spec fn Muster.is_at(self, station: Station, postings: [Posting], moment: Moment) -> Bool {
  @vehicles == vehicles_at(station, moment)
    and @firefighters == firefighters_at(station, moment)
    and @lineups == lineups_at(station, moment)
    and @postings == postings_at(station, postings, moment)
}

pub fn Muster.new(station: Station, postings: [Posting], at: Moment) -> Muster {
  claim result.is_at(station, postings, at)

  (vehicles, firefighters) = (station.ready_vehicles(at), station.ready_firefighters(at))
  lineups = crewing.best_lineups(vehicles, firefighters, station.levels)
  Muster { vehicles, firefighters, lineups, postings: station.postings_in_force(postings, at) }
}

pub fn Muster.crews_for(edit self, levels: [Protection]) -> List<Crew> {
  claim identical(self, Muster { ..old self, found: @found })
  claim result == crews_among(@vehicles, @firefighters, @lineups, @postings, levels)

  unposted = crewing.choose(@lineups, levels)
  if @postings.is_empty() { return unposted.crews }

  // If a flight is short anyway, protection comes first. Crews that give at least as much as the
  // unposted lineup give exactly as much, or else they'd have been chosen over it.
  can_cover = levels.all(level => unposted.protection.meets(level))
  goal = if can_cover { highest(levels) } else { unposted.protection }
  if not @found.has(goal) {
    @found[goal] = crewing.least_moved(@vehicles, @firefighters, @lineups, @postings, goal)
  }

  @found[goal]
}

// The least protection that meets all of `levels`.
fn highest(levels: [Protection]) -> Protection {
  claim result == highest_of(levels)

  var most = Protection {}
  for level in levels {
    most = Protection {
      vehicles: max(most.vehicles, level.vehicles),
      water_liters: max(most.water_liters, level.water_liters),
      foam_liters: max(most.foam_liters, level.foam_liters),
    }
  }

  most
}

pub fn Muster.moves_in(self, crews: [Crew]) -> List<Move> {
  claim are_moves_of(result, @postings, crews)

  var moves = Set<Move>()
  for done, crew in crews {
    invariant every move: Move { moves.has(move) == is_move(move, @postings, crews[..done]) }

    for seen, posting in @postings {
      invariant every move: Move {
        moves.has(move)
          == (is_move(move, @postings, crews[..done]) or is_move(move, @postings[..seen], [crew]))
      }

      Posting { firefighter_id, vehicle_id, .. } = posting
      if vehicle_id != crew.vehicle_id and crew.firefighter_ids.has(firefighter_id) {
        moves.add(Move {
          firefighter_id,
          from_vehicle_id: vehicle_id,
          to_vehicle_id: crew.vehicle_id,
        })
      }
    }
  }

  moves.keys().sorted_by(move => move.firefighter_id)
}
