// Follows which levels the flights on standby require, as time moves forward.
import ./choice { is_required }
import ./station { Flight, Protection }

// `flights` is in order of when their standby starts, and the first `begun` of them have started.
// `needed_until` has the latest end among those, for each level that's still required.
pub type Demand {
  pub readonly flights: List<Flight>,
  pub readonly now: Moment,
  begun: Size,
  needed_until: Map<Protection, Moment>,
}
  claim @begun <= @flights.size
  claim every j in 0..@flights.size {
    every i in 0..j {
      @flights[i].standby.starts_at <= @flights[j].standby.starts_at
    }
  }
  claim every i, flight in @flights {
    if i < @begun and @now < flight.standby.ends_at {
      @needed_until.get(flight.required) is some(until) and flight.standby.ends_at <= until
    }
  }
  claim every level, until in @needed_until {
    any flight in @flights {
      flight.required == level
        and flight.standby.starts_at <= @now
        and flight.standby.ends_at == until
    }
  }

pub fn Demand.new(flights: [Flight], now: Moment) -> Demand {
  claim is_permutation(result.flights, flights) and result.now == now

  Demand {
    flights: flights.sorted_by(flight => flight.standby.starts_at),
    now,
    begun: 0,
    needed_until: Map(),
  }
}

// Returns each level that's required at `now`, once.
pub fn Demand.advance_to(edit self, now: Moment) -> List<Protection> {
  proved require @now <= now
  claim @now == now and @flights == old @flights
  claim result.all_distinct(level => level)
  claim every level: Protection { result.has(level) == is_required(level, @flights, now) }

  @now = now
  while @flights.get(@begun) is some(flight) and flight.standby.starts_at <= now {
    ends_at = flight.standby.ends_at
    @needed_until[flight.required] = max(ends_at, @needed_until.get(flight.required) else ends_at)
    @begun += 1
  }

  @needed_until.retain((_, until) => now < until)
  @needed_until.keys()
}
