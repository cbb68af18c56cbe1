// Checks an assignment of crews against the rules, so that nothing has to trust the search.
import ./period { Period }
import ./rules {
  can_stand_by, counts_each_once, is_during, is_on_duty, is_ready, is_total_of, protect_alike,
}
import ./station { Crew, Firefighter, Protection, Station }

// Returns what `crews` provide, or none if they break a rule at any moment of `period`.
pub fn inspect(station: Station, crews: [Crew], period: Period) -> Protection? {
  claim if result is some(protection) {
    is_total_of(protection, station, crews) and every moment: Moment {
      if is_during(moment, period) { can_stand_by(station, crews, moment) }
    }
  }

  if not has_no_repeats(crews) { return none }
  if not crews.all(crew => stays_ready(station, crew, period)) { return none }
  total_of(station, crews)
}

// Whether `crews` meet the same levels as `unposted`, and miss the others by just as much.
pub fn gives_same_cover(
  station: Station,
  crews: [Crew],
  unposted: [Crew],
  levels: [Protection],
) -> Bool {
  claim if result {
    every level in levels { protect_alike(station, crews, unposted, level) }
  }

  if crews == unposted { return true }
  has = total_of(station, crews) else return false
  had = total_of(station, unposted) else return false
  has == had or levels.all(level => has.meets(level) and had.meets(level))
}

fn total_of(station: Station, crews: [Crew]) -> Protection? {
  claim if result is some(protection) { is_total_of(protection, station, crews) }

  var protection = Protection {}
  for crew in crews {
    vehicle = try station.vehicles.get(crew.vehicle_id)
    protection = protection.plus_vehicle(vehicle.water_liters, vehicle.foam_liters)
  }

  protection
}

fn has_no_repeats(crews: [Crew]) -> Bool {
  claim result == counts_each_once(crews)

  for i, one in crews {
    for j, other in crews {
      if i != j and one.vehicle_id == other.vehicle_id { return false }
      for seat, id in one.firefighter_ids {
        if other.firefighter_ids.find(id) is some(found) and (i, seat) != (j, found) {
          return false
        }
      }
    }
  }

  true
}

fn stays_ready(station: Station, crew: Crew, period: Period) -> Bool {
  claim if result {
    every moment: Moment {
      if is_during(moment, period) { is_ready(station, crew, moment) }
    }
  }

  vehicle = station.vehicles.get(crew.vehicle_id) else return false
  if vehicle.away.any(away => away.overlaps(period)) { return false }
  if crew.firefighter_ids.size != vehicle.seats.size { return false }

  for seat, id in crew.firefighter_ids {
    firefighter = station.firefighters.get(id) else return false
    if not firefighter.qualifications.has(vehicle.seats[seat]) { return false }
    if not stays_on_duty(firefighter, period) { return false }
  }

  true
}

fn stays_on_duty(firefighter: Firefighter, period: Period) -> Bool {
  claim if result {
    every moment: Moment {
      if is_during(moment, period) { is_on_duty(firefighter, moment) }
    }
  }

  period.without(firefighter.shifts).is_empty()
    and not firefighter.away.any(away => away.overlaps(period))
}
