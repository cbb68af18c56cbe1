// The station's vehicles and firefighters, and the flights that they protect, as the planner sees
// them.
import json { Json }
import sql { Row }
import ./choice { firefighters_at, postings_at, share_of_level, vehicles_at }
import ./inputs { Liters }
import ./period { Period, edges_of, has_edges_of }
import ./rules { is_after_booking }

pub data Vehicle {
  water_liters: Liters,
  foam_liters: Liters,
  seats: List<Text>,        // The qualification that each seat needs.
  away: List<Period> = [],  // Its outages and bookings.
}

// `away` has their bookings.
pub data Firefighter { qualifications: List<Text>, shifts: List<Period>, away: List<Period> = [] }

// The maps are keyed by id. `levels` has all that a flight may require, since the search for crews
// doesn't try to meet any other.
pub data Station {
  vehicles: Map<Int, Vehicle>,
  firefighters: Map<Int, Firefighter>,
  levels: List<Protection>,
}

// What the choice of crews may depend on, of a vehicle that's serviceable or a firefighter who is
// on duty. Neither has any times, so a booking can't affect the crews outside its own period.
pub data ReadyVehicle { id: Int, water_liters: Liters, foam_liters: Liters, seats: List<Text> }
pub data ReadyFirefighter { id: Int, qualifications: List<Text> }

pub data Posting is Row { vehicle_id: Int, firefighter_id: Int, period: Period }

// One vehicle or one firefighter, by id.
pub type Resource = vehicle(Int) | firefighter(Int)

// The firefighters are in the order of the vehicle's seats.
pub data Crew is Json { vehicle_id: Int, firefighter_ids: List<Int> }

// Someone rides another vehicle than the one that they're posted to.
pub data Move is Json { firefighter_id: Int, from_vehicle_id: Int, to_vehicle_id: Int }

// What some crewed vehicles provide, or what a flight requires.
pub data Protection { vehicles: Int = 0, water_liters: Int = 0, foam_liters: Int = 0 }
pub Protection is Json

pub data Flight { standby: Period, required: Protection }

pub fn Protection.meets(self, required: Protection) -> Bool {
  @vehicles >= required.vehicles
    and @water_liters >= required.water_liters
    and @foam_liters >= required.foam_liters
}

pub fn Protection.missing_from(self, required: Protection) -> Protection {
  Protection {
    vehicles: max(required.vehicles - @vehicles, 0),
    water_liters: max(required.water_liters - @water_liters, 0),
    foam_liters: max(required.foam_liters - @foam_liters, 0),
  }
}

// The lowest percentage that it has of the vehicles, water and foam that are required, up to 100.
pub fn Protection.share_of_level(self, required: Protection) -> Int {
  require @meets(Protection {})
  claim result == share_of_level(self, required)

  water = percent(@water_liters, required.water_liters)
  foam = percent(@foam_liters, required.foam_liters)
  min(percent(@vehicles, required.vehicles), min(water, foam))
}

fn percent(provided: Int, needed: Int) -> Int {
  if needed <= 0 or provided >= needed { 100 } else { 100 * provided / needed }
}

pub fn Protection.plus_vehicle(self, water: Liters, foam: Liters) -> Protection {
  Protection {
    vehicles: @vehicles + 1,
    water_liters: @water_liters + water,
    foam_liters: @foam_liters + foam,
  }
}

fn Vehicle.is_available(self, at: Moment) -> Bool { not @away.any(period => period.has(at)) }

fn Firefighter.is_available(self, at: Moment) -> Bool {
  @shifts.any(shift => shift.has(at)) and not @away.any(period => period.has(at))
}

pub fn Station.ready_vehicles(self, at: Moment) -> List<ReadyVehicle> {
  claim result == vehicles_at(self, at)

  @vehicles.filter_map((id, vehicle) => {
    if not vehicle.is_available(at) { return none }
    Vehicle { water_liters, foam_liters, seats, .. } = vehicle
    some(ReadyVehicle { id, water_liters, foam_liters, seats })
  })
}

pub fn Station.ready_firefighters(self, at: Moment) -> List<ReadyFirefighter> {
  claim result == firefighters_at(self, at)

  @firefighters.filter_map((id, firefighter) => {
    if not firefighter.is_available(at) { return none }
    some(ReadyFirefighter { id, qualifications: firefighter.qualifications })
  })
}

pub fn Station.postings_in_force(self, postings: [Posting], at: Moment) -> List<Posting> {
  claim result == postings_at(self, postings, at)

  postings.filter(posting => @is_in_force(posting, at))
}

fn Station.is_in_force(self, posting: Posting, at: Moment) -> Bool {
  posting.period.has(at)
    and @vehicles.get(posting.vehicle_id) is some(vehicle)
    and @firefighters.get(posting.firefighter_id) is some(firefighter)
    and vehicle.is_available(at)
    and firefighter.is_available(at)
    and vehicle.seats.any(seat => firefighter.qualifications.has(seat))
}

// Returns every moment at which a vehicle or a firefighter may come or go, in no order.
pub fn Station.changes(self) -> List<Moment> {
  claim @changes_only_at(result)

  var periods = List<Period>()
  for _, vehicle in @vehicles {
    invariant every id, done in @vehicles { _rest.has(id) or has_all(periods, done.away) }

    periods.extend(vehicle.away)
  }

  for _, firefighter in @firefighters {
    invariant every _, done in @vehicles { has_all(periods, done.away) }
    invariant every id, done in @firefighters {
      _rest.has(id) or (has_all(periods, done.shifts) and has_all(periods, done.away))
    }

    periods.extend(firefighter.shifts + firefighter.away)
  }

  edges_of(periods)
}

spec fn has_all(periods: [Period], wanted: [Period]) -> Bool {
  every period in wanted { periods.has(period) }
}

pub spec fn Station.changes_only_at(self, moments: [Moment]) -> Bool {
  (every _, vehicle in @vehicles { has_edges_of(moments, vehicle.away) })
    and every _, firefighter in @firefighters {
      has_edges_of(moments, firefighter.shifts) and has_edges_of(moments, firefighter.away)
    }
}

pub fn Station.has(self, resource: Resource) -> Bool {
  match resource {
    :vehicle(id) => @vehicles.has(id)
    :firefighter(id) => @firefighters.has(id)
  }
}

pub fn Station.with_booking(self, spared: Resource, period: Period) -> Station {
  require @has(spared)
  claim is_after_booking(result, self, spared, period)

  var booked = copy self
  match spared {
    :vehicle(id) => booked.vehicles[id].away.push(period)
    :firefighter(id) => booked.firefighters[id].away.push(period)
  }

  booked
}
