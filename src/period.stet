import json { Json }
import sql { Row }

// A stretch of time that includes its start and not its end, so that one can begin as another ends.
pub data Period { starts_at: Moment, ends_at: Moment }
  where starts_at < ends_at, "must end after it starts"

pub Period is Json
pub Period is Row

pub fn Period.duration(self) -> Duration { @ends_at - @starts_at }
pub fn Period.has(self, moment: Moment) -> Bool { @starts_at <= moment < @ends_at }

pub fn Period.overlaps(self, other: Period) -> Bool {
  @starts_at < other.ends_at and other.starts_at < @ends_at
}

pub fn Period.contains(self, other: Period) -> Bool {
  @starts_at <= other.starts_at and other.ends_at <= @ends_at
}

pub fn Period.within(self, other: Period) -> Period {
  require @overlaps(other)

  Period { starts_at: max(@starts_at, other.starts_at), ends_at: min(@ends_at, other.ends_at) }
}

pub fn Period.stretched_over(self, other: Period) -> Period {
  Period { starts_at: min(@starts_at, other.starts_at), ends_at: max(@ends_at, other.ends_at) }
}

pub fn Period.widened(self, margin: Duration) -> Period {
  Period { starts_at: @starts_at - margin, ends_at: @ends_at + margin }
}

pub spec fn has_edges_of(moments: [Moment], periods: [Period]) -> Bool {
  every period in periods {
    moments.has(period.starts_at) and moments.has(period.ends_at)
  }
}

pub fn edges_of(periods: [Period]) -> List<Moment> {
  claim has_edges_of(result, periods)

  periods.map(period => period.starts_at) + periods.map(period => period.ends_at)
}

// Cuts this period at each of `cuts` that's inside it, and returns the end of each piece, in order.
pub fn Period.ends_when_cut(self, cuts: [Moment]) -> List<Moment> {
  claim every piece, end in result {
    start = if piece == 0 { @starts_at } else { result[piece - 1] }
    start < end and every cut in cuts { cut <= start or end <= cut }
  }

  var ends = cuts.filter(cut => @starts_at < cut < @ends_at).sorted()
  ends.dedup()
  ends + [@ends_at]
}

// Returns the parts of this period that are in none of `taken`, which may overlap and be in any
// order. Each part is as long as it can be.
pub fn Period.without(self, taken: [Period]) -> List<Period> {
  claim every gap in result { @starts_at <= gap.starts_at and gap.ends_at <= @ends_at }
  claim every gap in result {
    every period in taken { not period.overlaps(gap) }
  }

  claim every moment: Moment {
    if @has(moment) {
      (any gap in result { gap.has(moment) }) or any period in taken { period.has(moment) }
    }
  }

  var gaps = List<Period>(), free_from = @starts_at
  in_order = taken.filter(period => @overlaps(period)).sorted_by(period => period.starts_at)
  for index, period in in_order {
    invariant every earlier in in_order[..index] { earlier.ends_at <= free_from }

    if free_from < period.starts_at {
      gaps.push(Period { starts_at: free_from, ends_at: period.starts_at })
    }

    free_from = max(free_from, period.ends_at)
  }

  if free_from < @ends_at {
    gaps.push(Period { starts_at: free_from, ends_at: @ends_at })
  }

  gaps
}
