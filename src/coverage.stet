// Compares the assigned crews with each flight.
part proofs/coverage

import ./choice { assigned, is_covered, keep_cover, moves_at_most, unposted }
import ./period { Period }
import ./rules {
  are_enough, can_stand_by, is_at_least, is_during, is_total_of, provide, share_a_moment,
}
import ./station { Crew, Flight, Posting, Protection, Station }
import ./timeline { Spell }

pub data Shortfall { period: Period, provided: Protection }

// `position` is the flight's, in the list that was assessed. `lowest` has the least of each measure
// during its standby period, and `most_moved` the most people who are moved at once.
pub data Finding {
  position: Size,
  lowest: Protection,
  most_moved: Int,
  shortfalls: List<Shortfall>,
}

// Returns a finding for each flight that's on standby at some time in `period`, which is about the
// whole of its standby period.
pub fn assess(
  station: Station,
  postings: [Posting],
  flights: [Flight],
  period: Period,
) -> List<Finding> {
  // No flight is left out.
  claim every position, flight in flights {
    if share_a_moment(flight.standby, period) {
      any finding in result { finding.position == position }
    }
  }

  // No shortfall is hidden, and none is made up.
  claim every finding in result { finding.is_true_of(station, flights) }
  claim every finding in result { finding.fits_assigned_crews(station, postings, flights) }

  // Flights that are called covered at the same moment don't need the same firefighter in two
  // places.
  claim every moment: Moment { can_be_covered_together(result, station, flights, moment) } by {
    // Every flight was compared with the same crews.
    the_assigned_crews_will_do(result, station, flights, moment)
  }

  // Shortfalls go by the unposted spells, so that postings don't even change where they're divided.
  reach = reach_of(flights, period)
  spells = timeline.assign(station, [], flights, reach)
  posted: [Spell] = if postings.is_empty() {
    spells
  } else {
    timeline.assign(station, postings, flights, reach)
  }

  var findings = List<Finding>()
  for position, flight in flights {
    if not flight.standby.overlaps(period) { continue }
    during = spells_during(posted, flight.standby)
    (lowest, most_moved) = (lowest_of(during), most_moved_in(during))
    shortfalls = shortfalls_of(flight, spells)
    prove hide_nothing(shortfalls, station, flights, flight)
    prove every shortfall in shortfalls { shortfall.is_real(station, flights, flight) }
    prove stays_within(lowest, most_moved, station, postings, flights, flight)
    findings.push(Finding { position, lowest, most_moved, shortfalls })
  }

  findings
}

// Its shortfalls are those of the unposted crews.
pub spec fn Finding.is_true_of(self, station: Station, flights: [Flight]) -> Bool {
  flights.get(@position) is some(flight)
    and hide_nothing(@shortfalls, station, flights, flight)
    and (every shortfall in @shortfalls { shortfall.is_real(station, flights, flight) })
}

pub spec fn Finding.fits_assigned_crews(
  self,
  station: Station,
  postings: [Posting],
  flights: [Flight],
) -> Bool {
  flights.get(@position) is some(flight)
    and stays_within(@lowest, @most_moved, station, postings, flights, flight)
}

pub spec fn hide_nothing(
  shortfalls: [Shortfall],
  station: Station,
  flights: [Flight],
  flight: Flight,
) -> Bool {
  every moment: Moment {
    if is_during(moment, flight.standby) {
      is_covered(station, flights, flight, moment)
        or any shortfall in shortfalls { is_during(moment, shortfall.period) }
    }
  }
}

pub spec fn Shortfall.is_real(self, station: Station, flights: [Flight], flight: Flight) -> Bool {
  not is_at_least(@provided, flight.required) and every moment: Moment {
    if is_during(moment, @period) {
      is_during(moment, flight.standby)
        and is_total_of(@provided, station, unposted(station, flights, moment))
    }
  }
}

// Throughout its standby period, the crews that /assignments shows have the unposted crews' cover,
// give at least `lowest`, and move at most `most_moved` people.
pub spec fn stays_within(
  lowest: Protection,
  most_moved: Int,
  station: Station,
  postings: [Posting],
  flights: [Flight],
  flight: Flight,
) -> Bool {
  every moment: Moment {
    if is_during(moment, flight.standby) {
      crews = assigned(station, postings, flights, moment)
      can_stand_by(station, crews, moment)
        and keep_cover(crews, station, flights, moment)
        and provide(station, crews, lowest)
        and moves_at_most(most_moved, station, postings, flights, moment)
    }
  }
}

pub spec fn can_be_covered_together(
  findings: [Finding],
  station: Station,
  flights: [Flight],
  moment: Moment,
) -> Bool {
  any crews: List<Crew> {
    can_stand_by(station, crews, moment) and every finding in findings {
      if finding.calls_covered(flights, moment) {
        are_enough(station, crews, flights[finding.position])
      }
    }
  }
}

pub spec fn Finding.calls_covered(self, flights: [Flight], moment: Moment) -> Bool {
  flights.get(@position) is some(flight)
    and is_during(moment, flight.standby)
    and every shortfall in @shortfalls { not is_during(moment, shortfall.period) }
}

// Unlike `assess`, this doesn't keep the shortfalls, which can far outnumber the flights.
pub fn standby_of_short_flights(
  station: Station,
  flights: [Flight],
  period: Period,
) -> List<Period> {
  claim every flight in flights {
    if share_a_moment(flight.standby, period) and not result.has(flight.standby) {
      every moment: Moment {
        if is_during(moment, flight.standby) { is_covered(station, flights, flight, moment) }
      }
    }
  }

  spells = timeline.assign(station, [], flights, reach_of(flights, period))
  var periods = List<Period>()
  for flight in flights {
    if not flight.standby.overlaps(period) { continue }
    shortfalls = shortfalls_of(flight, spells)
    prove hide_nothing(shortfalls, station, flights, flight)
    if not shortfalls.is_empty() { periods.push(flight.standby) }
  }

  periods
}

// Returns `period`, stretched over the standby period of each flight that it overlaps.
pub fn reach_of(flights: [Flight], period: Period) -> Period {
  claim every flight in flights {
    if share_a_moment(flight.standby, period) {
      result.starts_at <= flight.standby.starts_at and flight.standby.ends_at <= result.ends_at
    }
  }

  var reach = period
  for flight in flights {
    if flight.standby.overlaps(period) { reach = reach.stretched_over(flight.standby) }
  }

  reach
}

// Returns the parts of the flight's standby period in which a spell provides too little.
pub fn shortfalls_of(flight: Flight, spells: [Spell]) -> List<Shortfall> {
  proved require timeline.are_in_order(spells)
  claim every spell in spells {
    if share_a_moment(spell.period, flight.standby)
        and not is_at_least(spell.protection, flight.required) {
      any shortfall in result {
        is_common_part(shortfall.period, spell.period, flight.standby)
      }
    }
  }

  // There are no false alarms.
  claim every shortfall in result {
    not is_at_least(shortfall.provided, flight.required) and any spell in spells {
      spell.protection == shortfall.provided
        and is_common_part(shortfall.period, spell.period, flight.standby)
    }
  }

  var shortfalls = List<Shortfall>()
  for spell in spells_during(spells, flight.standby) {
    if spell.protection.meets(flight.required) { continue }
    shortfalls.push(Shortfall {
      period: spell.period.within(flight.standby),
      provided: spell.protection,
    })
  }

  shortfalls
}

pub spec fn is_common_part(part: Period, one: Period, other: Period) -> Bool {
  part.starts_at == max(one.starts_at, other.starts_at)
    and part.ends_at == min(one.ends_at, other.ends_at)
}

fn spells_during(spells: [Spell], period: Period) -> [Spell] {
  proved require timeline.are_in_order(spells)
  claim every spell in spells {
    if share_a_moment(spell.period, period) { result.has(spell) }
  }

  claim every spell in result { spells.has(spell) and share_a_moment(spell.period, period) }

  first = spells.partition_point(spell => spell.period.ends_at <= period.starts_at)
  end = spells.partition_point(spell => spell.period.starts_at < period.ends_at)
  spells[first..end]
}

fn lowest_of(spells: [Spell]) -> Protection {
  claim every spell in spells { is_at_least(spell.protection, result) }

  var lowest = spells[0].protection
  for spell in spells {
    lowest = Protection {
      vehicles: min(lowest.vehicles, spell.protection.vehicles),
      water_liters: min(lowest.water_liters, spell.protection.water_liters),
      foam_liters: min(lowest.foam_liters, spell.protection.foam_liters),
    }
  }

  lowest
}

fn most_moved_in(spells: [Spell]) -> Int {
  claim every spell in spells { spell.moves.size <= result }

  var most = 0
  for spell in spells { most = max(most, spell.moves.size) }
  most
}
