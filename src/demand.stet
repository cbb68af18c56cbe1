// Follows what the flights on standby require, as time moves forward.
part proofs/demand

import ./choice { highest_of, flight_levels_at, flights_met }
import ./rules { is_at_least, is_during }
import ./station { Flight, Protection }

// At this moment, there's one more flight of this level on standby, or one fewer.
data Step { at: Moment, level: Protection, change: Int }

// `steps` is in order of time, and the first `taken` of them have come. `counts` has the number of
// flights on standby for each level that has any. There may be thousands, so they aren't listed.
pub type Demand {
  pub readonly flights: List<Flight>,
  pub readonly now: Moment,
  steps: List<Step>,
  taken: Size,
  counts: Map<Protection, Int>,
}
  claim are_in_order(@steps) and add_up_to(@steps, @flights)
  claim have_come(@steps, @taken, @now) and are_totals_of(@counts, @steps[..@taken])
  claim are_counts_of(@counts, flight_levels_at(@flights, @now))

pub spec fn Demand.flight_levels(self) -> [Protection] { flight_levels_at(@flights, @now) }

pub fn Demand.new(flights: [Flight], now: Moment) -> Demand {
  claim result.flights == flights and result.now == now

  var steps = List<Step>()
  for done, Flight { standby, required } in flights {
    invariant add_up_to(steps, flights[..done])

    steps.push(Step { at: standby.starts_at, level: required, change: 1 })
    steps.push(Step { at: standby.ends_at, level: required, change: -1 })
  }

  steps.sort_by_int(step => step.at.micros())
  var counts = Map<Protection, Int>()
  taken = take_steps(steps, 0, now, edit counts)
  proof totals_are_counts(flights, steps, taken, now, counts)
  Demand { flights, now, steps, taken, counts }
}

pub fn Demand.advance_to(edit self, now: Moment) {
  proved require @now <= now
  claim @now == now and @flights == old @flights

  @now = now
  @taken = take_steps(@steps, @taken, now, edit @counts)
  proof totals_are_counts(@flights, @steps, @taken, now, @counts)
}

// Counts the steps from `first` that have come by `now`, and returns the position of the next.
fn take_steps(steps: [Step], first: Size, now: Moment, edit counts: Map<Protection, Int>) -> Size {
  proved require have_come(steps, first, now) and are_totals_of(counts, steps[..first])
  claim have_come(steps, result, now) and (result == steps.size or now < steps[result].at)
  claim are_totals_of(counts, steps[..result])

  var next = first
  while steps.get(next) is some(step) and step.at <= now {
    count = (counts.get(step.level) else 0) + step.change
    if count == 0 { _ = counts.swap_remove(step.level) } else { counts[step.level] = count }
    next += 1
  }

  next
}

// Returns each level that's required, once.
pub fn Demand.distinct_levels(self) -> List<Protection> {
  claim every level: Protection { result.has(level) == @flight_levels().has(level) }

  @counts.keys()
}

pub fn Demand.flights_met_by(self, has: Protection) -> Int {
  claim result == flights_met(has, @flight_levels())

  var met = 0
  for level, count in @counts {
    if has.meets(level) { met += count }
  }

  proof counts_add_up(@counts.entry_list(), @flight_levels(), has)
  met
}

// The least protection that meets every flight's level.
pub fn Demand.highest(self) -> Protection {
  claim result == highest_of(@flight_levels())

  var most = Protection {}
  for level, _ in @counts {
    invariant is_at_least(highest_of(@flight_levels()), most) and is_at_least(most, Protection {})
    invariant every done, _ in @counts { _rest.has(done) or is_at_least(most, done) }

    most = Protection {
      vehicles: max(most.vehicles, level.vehicles),
      water_liters: max(most.water_liters, level.water_liters),
      foam_liters: max(most.foam_liters, level.foam_liters),
    }
  }

  prove every level in @flight_levels() { is_at_least(most, level) }
  most
}
