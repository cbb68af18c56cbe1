// Follows which levels the flights on standby require, as time moves forward.
import ./station { Flight, Protection }

// `flights` is in order of when their standby starts, and the first `begun` of them have started.
// `needed_until` has the latest end among those, for each level that's still required.
pub type Demand { flights: List<Flight>, begun: Size, needed_until: Map<Protection, Moment> }

pub fn Demand.new(flights: [Flight]) -> Demand {
  Demand {
    flights: flights.sorted_by(flight => flight.standby.starts_at),
    begun: 0,
    needed_until: Map(),
  }
}

// Returns each level that's required at `now`, once.
pub fn Demand.advance_to(edit self, now: Moment) -> List<Protection> {
  while @flights.get(@begun) is some(flight) and flight.standby.starts_at <= now {
    ends_at = flight.standby.ends_at
    @needed_until[flight.required] = max(ends_at, @needed_until.get(flight.required) else ends_at)
    @begun += 1
  }

  @needed_until.retain((_, until) => now < until)
  @needed_until.keys()
}
