// Finds when a vehicle or a firefighter can be spared.
part proofs/windows

import ./choice { is_covered, is_safe_to_book, is_safe_to_change, moves_at_most }
import ./coverage
import ./period { Period }
import ./rules { is_after_booking, is_at_least, is_during, is_only_in, is_there, share_a_moment }
import ./station { Flight, Posting, Resource, Station }
import ./timeline { Spell }

// Returns the longest windows in `period` that have no moment of `avoided`, in order.
pub fn find(
  station: Station,
  flights: [Flight],
  spared: Resource,
  period: Period,
  avoided: [Period] = [],
) -> List<Period> {
  // Any part of a window can be booked: they're there to be spared, and the crews that are then
  // assigned without them cover every flight that it touches.
  claim every window in result {
    every part: Period {
      if window.starts_at <= part.starts_at and part.ends_at <= window.ends_at {
        is_safe_to_book(station, flights, spared, part)
      }
    }
  } by {
    booking_is_safe(station, flights, spared, part)
  }

  // The first claim is about the station once it's booked. This adds that a window never touches a
  // flight which is short as things stand.
  claim every window in result {
    every flight in flights {
      if share_a_moment(window, flight.standby) {
        every moment: Moment {
          if is_during(moment, flight.standby) { is_covered(station, flights, flight, moment) }
        }
      }
    }
  }

  // These two add where a window may be. The limit on moves rests on them.
  claim every window in result {
    every other in avoided { not share_a_moment(window, other) }
  }

  claim every window in result {
    period.starts_at <= window.starts_at and window.ends_at <= period.ends_at
  }

  period.without(
    times_needed(station, flights, spared, period)
      + coverage.standby_of_short_flights(station, flights, period)
      + times_absent(station, spared, period)
      + avoided
  )
}

// A booking may gain time while they're there to be spared, unless that touches a flight which
// would be short after the change. `station` leaves that booking out.
pub fn allow_change(
  station: Station,
  flights: [Flight],
  spared: Resource,
  held: Period,
  wanted: Period,
) -> Bool {
  claim if result { is_safe_to_change(station, flights, spared, held, wanted) }

  changed = station.with_booking(spared, wanted)
  gains = wanted.without([held])
  for done, gain in gains {
    invariant every earlier in gains[..done] {
      is_safe_gain(station, changed, flights, spared, earlier)
    }

    barred = times_absent(station, spared, gain)
      + coverage.standby_of_short_flights(changed, flights, gain)
    if barred.any(time => time.overlaps(gain)) { return false }
  }

  proof change_is_safe(station, changed, flights, spared, held, wanted, gains)
  true
}

// Returns the times in `period` when sparing them would move more than `most` people.
pub fn times_moving_more(
  most: Int,
  station: Station,
  postings: [Posting],
  flights: [Flight],
  spared: Resource,
  period: Period,
) -> List<Period> {
  claim every moment: Moment {
    if is_during(moment, period) {
      sparing_moves_at_most(most, station, postings, flights, spared, period, moment)
        or any time in result { is_during(moment, time) }
    }
  }

  booked = station.with_booking(spared, period)
  spells = timeline.assign(booked, postings, flights, period)
  prove every spell in spells {
    every moment: Moment {
      if is_during(moment, spell.period) and spell.moves.size <= most {
        sparing_moves_at_most(most, station, postings, flights, spared, period, moment)
      }
    }
  }

  spells.filter(spell => spell.moves.size > most).map(spell => spell.period)
}

pub spec fn sparing_moves_at_most(
  most: Int,
  station: Station,
  postings: [Posting],
  flights: [Flight],
  spared: Resource,
  period: Period,
  moment: Moment,
) -> Bool {
  opaque
  any booked: Station {
    is_after_booking(booked, station, spared, period)
      and moves_at_most(most, booked, postings, flights, moment)
  }
}

fn times_needed(
  station: Station,
  flights: [Flight],
  spared: Resource,
  period: Period,
) -> List<Period> {
  claim every moment: Moment {
    if is_during(moment, period) {
      stays_covered(station, flights, spared, moment)
        or any needed in result { is_during(moment, needed) }
    }
  }

  booked = station.with_booking(spared, period)
  spells = timeline.assign(booked, [], flights, period)
  needed = times_short(flights, spells)

  prove every moment: Moment {
    if is_during(moment, period) and not any short in needed { is_during(moment, short) } {
      stays_covered(station, flights, spared, moment)
    }
  } by {
    one_booking_stands_for_all(station, booked, spared, period, flights, moment)
  }

  needed
}

fn times_short(flights: [Flight], spells: [Spell]) -> List<Period> {
  proved require timeline.are_in_order(spells)
  claim every flight in flights { has_shortfalls_of(result, flight, spells) }

  // Thousands of flights can be short in the same spell, so a list would be mostly repeats.
  var periods = Set<Period>()
  for done, flight in flights {
    invariant every earlier in flights[..done] {
      has_shortfalls_of(periods.keys(), earlier, spells)
    }

    periods.extend(coverage.shortfalls_of(flight, spells).map(shortfall => shortfall.period))
  }

  periods.keys()
}

spec fn has_shortfalls_of(periods: [Period], flight: Flight, spells: [Spell]) -> Bool {
  every spell in spells {
    if share_a_moment(spell.period, flight.standby)
        and not is_at_least(spell.protection, flight.required) {
      any period in periods {
        coverage.is_common_part(period, spell.period, flight.standby)
      }
    }
  }
}

fn times_absent(station: Station, spared: Resource, period: Period) -> List<Period> {
  claim every moment: Moment {
    if is_during(moment, period) {
      is_there(station, spared, moment) or any absence in result { is_during(moment, absence) }
    }
  }

  match spared {
    :vehicle(id) => copy station.vehicles[id].away
    :firefighter(id) =>
      station.firefighters[id].away + period.without(station.firefighters[id].shifts)
  }
}
