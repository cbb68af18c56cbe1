// Follows what the flights on standby require, as time moves forward.
import ./choice { highest_of, levels_at, levels_met, share_of }
import ./station { Flight, Protection }

// At this moment, there's one more flight of this level on standby, or one fewer.
data Step { at: Moment, level: Protection, change: Int }

// `steps` is in order of time, and the first `taken` of them have come. `counts` has the number of
// flights on standby for each level that has any. There may be thousands, so they aren't listed.
pub type Demand {
  pub readonly flights: List<Flight>,
  pub readonly now: Moment,
  steps: List<Step>,
  taken: Size,
  counts: Map<Protection, Int>,
}

pub spec fn Demand.on_standby(self) -> [Protection] { levels_at(@flights, @now) }

pub fn Demand.new(flights: [Flight], now: Moment) -> Demand {
  claim result.flights == flights and result.now == now

  var steps = List<Step>()
  for Flight { standby, required } in flights {
    steps.push(Step { at: standby.starts_at, level: required, change: 1 })
    steps.push(Step { at: standby.ends_at, level: required, change: -1 })
  }

  steps.sort_by(step => step.at)
  var counts = Map<Protection, Int>()
  taken = take_steps(steps, 0, now, edit counts)
  Demand { flights, now, steps, taken, counts }
}

pub fn Demand.advance_to(edit self, now: Moment) {
  proved require @now <= now
  claim @now == now and @flights == old @flights

  @now = now
  @taken = take_steps(@steps, @taken, now, edit @counts)
}

// Counts the steps from `first` that have come by `now`, and returns the position of the next.
fn take_steps(steps: [Step], first: Size, now: Moment, edit counts: Map<Protection, Int>) -> Size {
  var next = first
  while steps.get(next) is some(step) and step.at <= now {
    counts[step.level] = (counts.get(step.level) else 0) + step.change
    next += 1
  }

  counts.retain((_, count) => count != 0)
  next
}

// Returns each level that's required, once.
pub fn Demand.levels(self) -> List<Protection> {
  claim every level: Protection { result.has(level) == @on_standby().has(level) }

  @counts.keys()
}

pub fn Demand.flights_met_by(self, has: Protection) -> Int {
  claim result == levels_met(has, @on_standby())

  var met = 0
  for level, count in @counts {
    if has.meets(level) { met += count }
  }

  met
}

pub fn Demand.share_met_by(self, has: Protection) -> Int {
  claim result == share_of(has, @on_standby())

  var share = 100
  for level, _ in @counts { share = min(share, has.share_of(level)) }
  share
}

// The least protection that meets every flight's level.
pub fn Demand.highest(self) -> Protection {
  claim result == highest_of(@on_standby())

  var most = Protection {}
  for level, _ in @counts {
    most = Protection {
      vehicles: max(most.vehicles, level.vehicles),
      water_liters: max(most.water_liters, level.water_liters),
      foam_liters: max(most.foam_liters, level.foam_liters),
    }
  }

  most
}
