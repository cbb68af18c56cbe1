// SPEC.md's rules, in the terms that claims use. None of this runs, and it calls none of the code
// that it judges.
import ./period { Period }
import ./station {
  Crew, Firefighter, Flight, Move, Posting, Protection, Resource, Station, Vehicle,
}

pub spec fn is_during(moment: Moment, period: Period) -> Bool {
  period.starts_at <= moment and moment < period.ends_at
}

pub spec fn share_a_moment(one: Period, other: Period) -> Bool {
  max(one.starts_at, other.starts_at) < min(one.ends_at, other.ends_at)
}

pub spec fn lies_within(part: Period, whole: Period) -> Bool {
  whole.starts_at <= part.starts_at and part.ends_at <= whole.ends_at
}

pub spec fn is_only_in(moment: Moment, one: Period, other: Period) -> Bool {
  is_during(moment, one) and not is_during(moment, other)
}

pub spec fn is_serviceable(vehicle: Vehicle, moment: Moment) -> Bool {
  every period in vehicle.away { not is_during(moment, period) }
}

pub spec fn is_on_duty(firefighter: Firefighter, moment: Moment) -> Bool {
  (any shift in firefighter.shifts { is_during(moment, shift) })
    and every period in firefighter.away { not is_during(moment, period) }
}

// The vehicle is serviceable, and each of its seats has someone who is on duty and qualified for
// it.
pub spec fn is_ready(station: Station, crew: Crew, moment: Moment) -> Bool {
  station.vehicles.get(crew.vehicle_id) is some(vehicle)
    and is_serviceable(vehicle, moment)
    and crew.firefighter_ids.size == vehicle.seats.size
    and every seat in 0..vehicle.seats.size {
      station.firefighters.get(crew.firefighter_ids[seat]) is some(firefighter)
        and is_on_duty(firefighter, moment)
        and firefighter.qualifications.has(vehicle.seats[seat])
    }
}

// No vehicle is listed twice, and no firefighter is on two vehicles or in two seats.
pub spec fn counts_each_once(crews: [Crew]) -> Bool {
  every i, one in crews {
    every j, other in crews {
      (i == j or one.vehicle_id != other.vehicle_id) and every a, first in one.firefighter_ids {
        every b, second in other.firefighter_ids { first != second or (i == j and a == b) }
      }
    }
  }
}

pub spec fn can_stand_by(station: Station, crews: [Crew], moment: Moment) -> Bool {
  counts_each_once(crews) and every crew in crews { is_ready(station, crew, moment) }
}

pub spec fn water_of(station: Station, crews: [Crew]) -> Int {
  crews.sum(crew => if station.vehicles.get(crew.vehicle_id) is some(vehicle) {
    vehicle.water_liters
  } else {
    0
  })
}

pub spec fn foam_of(station: Station, crews: [Crew]) -> Int {
  crews.sum(crew => if station.vehicles.get(crew.vehicle_id) is some(vehicle) {
    vehicle.foam_liters
  } else {
    0
  })
}

pub spec fn is_total_of(protection: Protection, station: Station, crews: [Crew]) -> Bool {
  protection.vehicles == crews.size
    and protection.water_liters == water_of(station, crews)
    and protection.foam_liters == foam_of(station, crews)
}

pub spec fn is_at_least(provided: Protection, required: Protection) -> Bool {
  provided.vehicles >= required.vehicles
    and provided.water_liters >= required.water_liters
    and provided.foam_liters >= required.foam_liters
}

pub spec fn are_enough(station: Station, crews: [Crew], flight: Flight) -> Bool {
  provide(station, crews, flight.required)
}

pub spec fn provide(station: Station, crews: [Crew], level: Protection) -> Bool {
  crews.size >= level.vehicles
    and water_of(station, crews) >= level.water_liters
    and foam_of(station, crews) >= level.foam_liters
}

pub spec fn is_there(station: Station, resource: Resource, moment: Moment) -> Bool {
  match resource {
    :vehicle(id) => station.vehicles.get(id) is some(vehicle) and is_serviceable(vehicle, moment)
    :firefighter(id) =>
      station.firefighters.get(id) is some(firefighter) and is_on_duty(firefighter, moment)
  }
}

pub spec fn is_in_force(station: Station, posting: Posting, moment: Moment) -> Bool {
  is_during(moment, posting.period)
    and station.firefighters.get(posting.firefighter_id) is some(firefighter)
    and is_on_duty(firefighter, moment)
    and station.vehicles.get(posting.vehicle_id) is some(vehicle)
    and is_serviceable(vehicle, moment)
    and any seat in vehicle.seats { firefighter.qualifications.has(seat) }
}

// They're posted to one vehicle, and ride another.
pub spec fn is_move(move: Move, in_force: [Posting], crews: [Crew]) -> Bool {
  move.from_vehicle_id != move.to_vehicle_id
    and (any posting in in_force {
      posting.firefighter_id == move.firefighter_id and posting.vehicle_id == move.from_vehicle_id
    })
    and any crew in crews {
      crew.vehicle_id == move.to_vehicle_id and crew.firefighter_ids.has(move.firefighter_id)
    }
}

// Either both are enough for this level, or they provide just the same.
pub spec fn protect_alike(station: Station, one: [Crew], other: [Crew], level: Protection) -> Bool {
  (provide(station, one, level) and provide(station, other, level))
    or (one.size == other.size
      and water_of(station, one) == water_of(station, other)
      and foam_of(station, one) == foam_of(station, other))
}

// `after` is the same as `before`, except that `spared` is also away for `period`.
pub spec fn is_after_booking(
  after: Station,
  before: Station,
  spared: Resource,
  period: Period,
) -> Bool {
  after.vehicles.keys() == before.vehicles.keys()
    and after.firefighters.keys() == before.firefighters.keys()
    and after.levels == before.levels
    and (every id, was in before.vehicles {
      after.vehicles.get(id) is some(vehicle)
        and vehicle == Vehicle { ..was, away: vehicle.away }
        and has_added(vehicle.away, was.away, if spared == :vehicle(id) { period } else { none })
    })
    and every id, was in before.firefighters {
      after.firefighters.get(id) is some(firefighter)
        and firefighter == Firefighter { ..was, away: firefighter.away }
        and has_added(
          firefighter.away,
          was.away,
          if spared == :firefighter(id) { period } else { none },
        )
    }
}

pub spec fn has_added(after: [Period], before: [Period], added: Period?) -> Bool {
  every period: Period { after.has(period) == (before.has(period) or added == period) }
}
