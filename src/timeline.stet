// Assigns crews to vehicles over a period. The crews at each moment depend only on who and what is
// there and which flights are on standby, so they don't change with the period that's asked about.
import ./crewing { Lineup }
import ./inspection { inspect }
import ./period { Period }
import ./rules { can_stand_by, is_during, is_total_of }
import ./station { Crew, Flight, Protection, Station }

// A time during which the crews stay the same.
pub data Spell { period: Period, crews: List<Crew>, protection: Protection }

pub spec fn Spell.keeps_rules(self, station: Station) -> Bool {
  is_total_of(@protection, station, @crews) and every moment: Moment {
    if is_during(moment, @period) { can_stand_by(station, @crews, moment) }
  }
}

// The spells run from the period's start to its end, in order, with no gaps and no overlaps.
pub spec fn fill(spells: [Spell], period: Period) -> Bool {
  spells.size > 0
    and spells[0].period.starts_at == period.starts_at
    and spells[spells.size - 1].period.ends_at == period.ends_at
    and every i in 1..spells.size { spells[i - 1].period.ends_at == spells[i].period.starts_at }
}

pub spec fn are_in_order(spells: [Spell]) -> Bool {
  every j in 0..spells.size {
    every i in 0..j { spells[i].period.ends_at <= spells[j].period.starts_at }
  }
}

pub fn assign(station: Station, flights: [Flight], period: Period) -> List<Spell> {
  claim fill(result, period) and are_in_order(result)
  claim every moment: Moment {
    if is_during(moment, period) {
      any spell in result { is_during(moment, spell.period) }
    }
  }

  claim every spell in result { spell.keeps_rules(station) }

  var spells = List<Spell>(), starts_at = period.starts_at
  for Proposal { crews, until } in propose(station, flights, period) {
    invariant if spells.is_empty() {
      starts_at == period.starts_at
    } else {
      spells[0].period.starts_at == period.starts_at
        and spells[spells.size - 1].period.ends_at == starts_at
    }

    invariant every moment: Moment {
      if period.starts_at <= moment < starts_at {
        any spell in spells { is_during(moment, spell.period) }
      }
    }

    span = Period { starts_at, ends_at: until }
    protection = inspect(station, crews, span) else panic("the proposed crews break a rule")
    spells.push(Spell { period: span, crews, protection })
    starts_at = until
  }

  if starts_at != period.ends_at { panic("the proposed crews don't last the period") }
  spells
}

// These crews take over from the last proposal's.
data Proposal { crews: List<Crew>, until: Moment }

// From this moment, one flight more or one fewer requires the level.
data LevelChange { at: Moment, level: Protection, flights: Int }

fn propose(station: Station, flights: [Flight], period: Period) -> List<Proposal> {
  station_changes = Set.of(station.changes())
  level_changes = level_changes_of(flights)
  ends = (station_changes.keys() + level_changes.map(change => change.at)).filter(
    end => period.starts_at < end < period.ends_at
  )

  var proposals = List<Proposal>(), lineups = crewing.best_lineups(station, period.starts_at)
  var on_standby = Map<Protection, Int>(), applied = 0, now = period.starts_at
  for until in Set.of(ends).keys().sorted() + [period.ends_at] {
    while level_changes.get(applied) is some(change) and change.at <= now {
      on_standby.get_or_insert(change.level, 0) += change.flights
      applied += 1
    }

    on_standby.retain((_, count) => count > 0)
    if now > period.starts_at and station_changes.has(now) {
      lineups = crewing.best_lineups(station, now)
    }

    crews = crewing.choose(lineups, on_standby.keys()).crews
    if edit proposals.last() is some(last) and last.crews == crews {
      last.until = until
    } else {
      proposals.push(Proposal { crews, until })
    }

    now = until
  }

  proposals
}

fn level_changes_of(flights: [Flight]) -> List<LevelChange> {
  var changes = List<LevelChange>()
  for flight in flights {
    changes.push(LevelChange { at: flight.standby.starts_at, level: flight.required, flights: 1 })
    changes.push(LevelChange { at: flight.standby.ends_at, level: flight.required, flights: -1 })
  }

  changes.sort_by(change => change.at)
  changes
}
