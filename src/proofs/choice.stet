part of choice

// The same vehicles and firefighters are ready in `one` at `moment` as in `other` at
// `other_moment`, for the same levels.
pub spec fn look_alike(one: Station, moment: Moment, other: Station, other_moment: Moment) -> Bool {
  one.vehicles.keys() == other.vehicles.keys()
    and one.firefighters.keys() == other.firefighters.keys()
    and one.levels == other.levels
    and every id: Int {
      ready_vehicle(one, id, moment) == ready_vehicle(other, id, other_moment)
        and ready_firefighter(one, id, moment) == ready_firefighter(other, id, other_moment)
    }
}

proof fn same_lineups(one: Station, moment: Moment, other: Station, other_moment: Moment) {
  require look_alike(one, moment, other, other_moment)
  claim vehicles_at(one, moment) == vehicles_at(other, other_moment)
  claim firefighters_at(one, moment) == firefighters_at(other, other_moment)
  claim lineups_at(one, moment) == lineups_at(other, other_moment)
}

// The lowest percentages are those of the highest needs.
pub proof fn highest_needs_set_the_share(has: Protection, flight_levels: [Protection]) {
  require is_at_least(has, Protection {})
  claim share_of_flights(has, flight_levels) == share_of_level(has, highest_of(flight_levels))

  if flight_levels.last() is some(last) {
    highest_needs_set_the_share(has, flight_levels[..flight_levels.size - 1])
    others = highest_of(flight_levels[..flight_levels.size - 1])
    percentage_of_higher(has.vehicles, others.vehicles, last.vehicles)
    percentage_of_higher(has.water_liters, others.water_liters, last.water_liters)
    percentage_of_higher(has.foam_liters, others.foam_liters, last.foam_liters)
  }
}

proof fn percentage_of_higher(provided: Int, one: Int, other: Int) {
  require provided >= 0
  claim percentage(provided, max(one, other))
    == min(percentage(provided, one), percentage(provided, other))
}

pub spec fn change_only_at(postings: [Posting], moments: [Moment]) -> Bool {
  every posting in postings {
    moments.has(posting.period.starts_at) and moments.has(posting.period.ends_at)
  }
}

pub proof fn muster_lasts(
  station: Station,
  postings: [Posting],
  changes: [Moment],
  now: Moment,
  later: Moment,
) {
  require station.changes_only_at(changes), change_only_at(postings, changes)
  require now <= later, every change in changes { change <= now or later < change }
  claim vehicles_at(station, later) == vehicles_at(station, now)
  claim firefighters_at(station, later) == firefighters_at(station, now)
  claim lineups_at(station, later) == lineups_at(station, now)
  claim postings_at(station, postings, later) == postings_at(station, postings, now)

  prove every posting in postings {
    is_in_force(station, posting, later) == is_in_force(station, posting, now)
  }

  same_lineups(station, now, station, later)
}

pub proof fn crews_last(
  station: Station,
  postings: [Posting],
  flights: [Flight],
  changes: [Moment],
  now: Moment,
  later: Moment,
) {
  require station.changes_only_at(changes), change_only_at(postings, changes)
  require every flight in flights {
    changes.has(flight.standby.starts_at) and changes.has(flight.standby.ends_at)
  }

  require now <= later, every change in changes { change <= now or later < change }
  claim assigned(station, postings, flights, later) == assigned(station, postings, flights, now)
  claim unposted(station, flights, later) == unposted(station, flights, now)
  claim postings_at(station, postings, later) == postings_at(station, postings, now)
  claim every flight in flights {
    is_during(later, flight.standby) == is_during(now, flight.standby)
  }

  muster_lasts(station, postings, changes, now, later)

  prove flight_levels_at(flights, later) == flight_levels_at(flights, now) by {
    filter_same(
      flights,
      flight => is_during(later, flight.standby),
      flight => is_during(now, flight.standby),
    )
  }
}

pub proof fn same_cover(
  one: Station,
  other: Station,
  flights: [Flight],
  flight: Flight,
  moment: Moment,
) {
  require look_alike(one, moment, other, moment), is_covered(one, flights, flight, moment)
  claim is_covered(other, flights, flight, moment)

  same_lineups(one, moment, other, moment)
  crews = unposted(one, flights, moment)
  prove every crew in crews { is_ready(other, crew, moment) } by {
    same_readiness(one, other, crew, moment)
  }

  prove every crew in crews {
    ready_vehicle(one, crew.vehicle_id, moment) == ready_vehicle(other, crew.vehicle_id, moment)
  }

  prove water_of(one, crews) == water_of(other, crews)
  prove foam_of(one, crews) == foam_of(other, crews)
}

proof fn same_readiness(one: Station, other: Station, crew: Crew, moment: Moment) {
  require look_alike(one, moment, other, moment), is_ready(one, crew, moment)
  claim is_ready(other, crew, moment)
}
