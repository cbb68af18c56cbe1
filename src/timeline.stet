// Assigns crews to vehicles over a period. The crews at each moment depend only on who and what is
// there and which flights are on standby, so they don't change with the period that's asked about.
import ./choice { assigned, lineups_at }
import ./crewing { Lineup }
import ./demand { Demand }
import ./inspection { inspect }
import ./period { Period, edges_of }
import ./rules { can_stand_by, is_during, is_total_of }
import ./station { Crew, Flight, Protection, Station }

// A time during which the crews stay the same.
pub data Spell { period: Period, crews: List<Crew>, protection: Protection }

pub spec fn Spell.keeps_rules(self, station: Station) -> Bool {
  is_total_of(@protection, station, @crews) and every moment: Moment {
    if is_during(moment, @period) { can_stand_by(station, @crews, moment) }
  }
}

pub spec fn are_assigned(
  crews: [Crew],
  station: Station,
  flights: [Flight],
  from: Moment,
  until: Moment,
) -> Bool {
  every moment: Moment {
    if from <= moment < until { crews == assigned(station, flights, moment) }
  }
}

// The spells run from the period's start to its end, in order, with no gaps and no overlaps.
pub spec fn fill(spells: [Spell], period: Period) -> Bool {
  spells.size > 0
    and spells[0].period.starts_at == period.starts_at
    and spells[spells.size - 1].period.ends_at == period.ends_at
    and every i in 1..spells.size { spells[i - 1].period.ends_at == spells[i].period.starts_at }
}

pub spec fn are_in_order(spells: [Spell]) -> Bool {
  every j in 0..spells.size {
    every i in 0..j { spells[i].period.ends_at <= spells[j].period.starts_at }
  }
}

pub fn assign(station: Station, flights: [Flight], period: Period) -> List<Spell> {
  claim fill(result, period) and are_in_order(result)
  claim every moment: Moment {
    if is_during(moment, period) {
      any spell in result { is_during(moment, spell.period) }
    }
  }

  claim every spell in result { spell.keeps_rules(station) }
  claim every spell in result {
    are_assigned(spell.crews, station, flights, spell.period.starts_at, spell.period.ends_at)
  }

  var spells = List<Spell>(), starts_at = period.starts_at
  for Proposal { crews, until } in propose(station, flights, period) {
    invariant if spells.is_empty() {
      starts_at == period.starts_at
    } else {
      spells[0].period.starts_at == period.starts_at
        and spells[spells.size - 1].period.ends_at == starts_at
    }

    invariant every moment: Moment {
      if period.starts_at <= moment < starts_at {
        any spell in spells { is_during(moment, spell.period) }
      }
    }

    span = Period { starts_at, ends_at: until }
    protection = inspect(station, crews, span) else panic("the proposed crews break a rule")
    spells.push(Spell { period: span, crews, protection })
    starts_at = until
  }

  if starts_at != period.ends_at { panic("the proposed crews don't last the period") }
  spells
}

// These crews take over from the last proposal's.
data Proposal { crews: List<Crew>, until: Moment }

spec fn start_of(proposals: [Proposal], index: Int, period: Period) -> Moment {
  if proposals.get(index - 1) is some(previous) { previous.until } else { period.starts_at }
}

fn propose(station: Station, flights: [Flight], period: Period) -> List<Proposal> {
  claim every index, proposal in result {
    are_assigned(proposal.crews, station, flights, start_of(result, index, period), proposal.until)
  }

  station_changes = Set.of(station.changes())
  var proposals = List<Proposal>(), lineups = List<Lineup>()
  var demand = Demand(flights, period.starts_at), now = period.starts_at
  cuts = station_changes.keys() + edges_of(flights.map(flight => flight.standby))
  prove station.changes_only_at(station_changes.keys())
  prove station.changes_only_at(cuts)

  ends = period.ends_when_cut(cuts)
  for piece, until in ends {
    invariant now == if piece == 0 { period.starts_at } else { ends[piece - 1] }
    invariant now == start_of(proposals, proposals.size, period)
    invariant now == period.starts_at
      or station_changes.has(now)
      or lineups == lineups_at(station, now)

    // Nothing changes between two cuts, so the crews chosen at one are right until the next.
    invariant every index, proposal in proposals {
      from = start_of(proposals, index, period)
      are_assigned(proposal.crews, station, flights, from, proposal.until)
    }

    if now == period.starts_at or station_changes.has(now) {
      lineups = crewing.best_lineups(
        station.ready_vehicles(now),
        station.ready_firefighters(now),
        station.levels,
      )
    }

    prove lineups == lineups_at(station, now)
    levels = demand.advance_to(now)
    crews = crewing.choose(lineups, levels).crews
    proof choice.order_of_levels_is_ignored(lineups, levels, choice.levels_at(flights, now))
    prove every moment: Moment {
      if now <= moment < until { crews == assigned(station, flights, moment) }
    } by {
      choice.crews_last(station, flights, cuts, now, moment)
    }

    prove if not station_changes.has(until) { lineups == lineups_at(station, until) } by {
      choice.lineups_last(station, station_changes.keys(), now, until)
    }

    if edit proposals.last() is some(last) and last.crews == crews {
      last.until = until
    } else {
      proposals.push(Proposal { crews, until })
    }

    now = until
  }

  proposals
}
