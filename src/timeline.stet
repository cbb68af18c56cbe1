// Assigns crews to vehicles over a period. The crews at each moment depend only on who and what is
// there, the postings in force and the flights on standby, so they don't change with the period
// that's asked about.
import ./choice { are_moves_of, assigned, keep_cover, postings_at }
import ./demand { Demand }
import ./inspection { gives_same_cover, inspect }
import ./muster { Muster }
import ./period { Period, edges_of }
import ./rules { can_stand_by, is_during, is_total_of }
import ./station { Crew, Flight, Move, Posting, Protection, Station }

// A time during which the crews and the moves stay the same.
pub data Spell { period: Period, crews: List<Crew>, moves: List<Move>, protection: Protection }

pub spec fn Spell.keeps_rules(self, station: Station) -> Bool {
  is_total_of(@protection, station, @crews) and every moment: Moment {
    if is_during(moment, @period) { can_stand_by(station, @crews, moment) }
  }
}

pub spec fn are_assigned(
  crews: [Crew],
  moves: [Move],
  station: Station,
  postings: [Posting],
  flights: [Flight],
  from: Moment,
  until: Moment,
) -> Bool {
  every moment: Moment {
    if from <= moment < until {
      crews == assigned(station, postings, flights, moment)
        and keep_cover(crews, station, flights, moment)
        and are_moves_of(moves, postings_at(station, postings, moment), crews)
    }
  }
}

// The spells run from the period's start to its end, in order, with no gaps and no overlaps.
pub spec fn fill(spells: [Spell], period: Period) -> Bool {
  spells.size > 0
    and spells[0].period.starts_at == period.starts_at
    and spells[spells.size - 1].period.ends_at == period.ends_at
    and every i in 1..spells.size { spells[i - 1].period.ends_at == spells[i].period.starts_at }
}

pub spec fn are_in_order(spells: [Spell]) -> Bool {
  every j in 0..spells.size {
    every i in 0..j { spells[i].period.ends_at <= spells[j].period.starts_at }
  }
}

pub fn assign(
  station: Station,
  postings: [Posting],
  flights: [Flight],
  period: Period,
) -> List<Spell> {
  claim fill(result, period) and are_in_order(result)
  claim every moment: Moment {
    if is_during(moment, period) {
      any spell in result { is_during(moment, spell.period) }
    }
  }

  claim every spell in result { spell.keeps_rules(station) }
  claim every spell in result {
    are_assigned(
      spell.crews, spell.moves, station, postings, flights, spell.period.starts_at,
      spell.period.ends_at,
    )
  }

  var spells = List<Spell>(), starts_at = period.starts_at
  for Proposal { crews, moves, until } in propose(station, postings, flights, period) {
    invariant if spells.is_empty() {
      starts_at == period.starts_at
    } else {
      spells[0].period.starts_at == period.starts_at
        and spells[spells.size - 1].period.ends_at == starts_at
    }

    invariant every moment: Moment {
      if period.starts_at <= moment < starts_at {
        any spell in spells { is_during(moment, spell.period) }
      }
    }

    invariant every spell in spells {
      from = spell.period.starts_at
      are_assigned(spell.crews, spell.moves, station, postings, flights, from, spell.period.ends_at)
    }

    span = Period { starts_at, ends_at: until }
    protection = inspect(station, crews, span) else panic("the proposed crews break a rule")

    // Each spell begins where the last proposal ended, so it has its own proposal's moments.
    prove are_assigned(crews, moves, station, postings, flights, span.starts_at, span.ends_at)
    spells.push(Spell { period: span, crews, moves, protection })
    starts_at = until
  }

  if starts_at != period.ends_at { panic("the proposed crews don't last the period") }
  spells
}

// These crews take over from the last proposal's.
data Proposal { crews: List<Crew>, moves: List<Move>, until: Moment }

spec fn start_of(proposals: [Proposal], index: Int, period: Period) -> Moment {
  if proposals.get(index - 1) is some(previous) { previous.until } else { period.starts_at }
}

fn propose(
  station: Station,
  postings: [Posting],
  flights: [Flight],
  period: Period,
) -> List<Proposal> {
  claim every index, proposal in result {
    are_assigned(
      proposal.crews,
      proposal.moves,
      station,
      postings,
      flights,
      start_of(result, index, period),
      proposal.until,
    )
  }

  station_changes = Set.of(station.changes() + edges_of(postings.map(posting => posting.period)))
  var proposals = List<Proposal>(), muster = Muster(station, postings, period.starts_at)
  var demand = Demand(flights, period.starts_at), now = period.starts_at
  cuts = station_changes.keys() + edges_of(flights.map(flight => flight.standby))
  prove station.changes_only_at(station_changes.keys())
  prove station.changes_only_at(cuts)
  prove choice.change_only_at(postings, station_changes.keys())
  prove choice.change_only_at(postings, cuts)

  ends = period.ends_when_cut(cuts)
  for piece, until in ends {
    invariant now == if piece == 0 { period.starts_at } else { ends[piece - 1] }
    invariant now == start_of(proposals, proposals.size, period)
    invariant (piece > 0 and station_changes.has(now)) or muster.is_at(station, postings, now)

    // Nothing changes between two cuts, so the crews chosen at one are right until the next.
    invariant every index, proposal in proposals {
      from = start_of(proposals, index, period)
      are_assigned(proposal.crews, proposal.moves, station, postings, flights, from, proposal.until)
    }

    if piece > 0 and station_changes.has(now) { muster = Muster(station, postings, now) }

    demand.advance_to(now)
    unposted = muster.unposted_for(demand)
    crews = muster.crews_for(unposted, demand)
    moves = muster.moves_in(crews)
    if not gives_same_cover(station, crews, unposted.crews, demand.distinct_levels()) {
      panic("the postings change a flight's cover")
    }

    prove muster.is_at(station, postings, now)
    prove crews == assigned(station, postings, flights, now)
    prove keep_cover(crews, station, flights, now)
    prove every moment: Moment {
      if now <= moment < until {
        crews == assigned(station, postings, flights, moment)
          and keep_cover(crews, station, flights, moment)
          and are_moves_of(moves, postings_at(station, postings, moment), crews)
      }
    } by {
      choice.crews_last(station, postings, flights, cuts, now, moment)
    }

    prove if not station_changes.has(until) { muster.is_at(station, postings, until) } by {
      choice.muster_lasts(station, postings, station_changes.keys(), now, until)
    }

    if edit proposals.last() is some(last) and last.crews == crews and last.moves == moves {
      last.until = until
    } else {
      proposals.push(Proposal { crews, moves, until })
    }

    now = until
  }

  proposals
}
