part of demand

spec fn are_in_order(steps: [Step]) -> Bool {
  every j in 0..steps.size {
    every i in 0..j { steps[i].at <= steps[j].at }
  }
}

// A level's steps up to any moment add up to the number of its flights that are then on standby.
spec fn add_up_to(steps: [Step], flights: [Flight]) -> Bool {
  every level: Protection {
    every moment: Moment {
      steps.sum(step => if step.level == level and step.at <= moment { step.change } else { 0 })
        == flights.count(flight => flight.required == level and is_during(moment, flight.standby))
    }
  }
}

spec fn have_come(steps: [Step], taken: Size, now: Moment) -> Bool {
  taken <= steps.size and every i in 0..taken { steps[i].at <= now }
}

spec fn are_totals_of(counts: Map<Protection, Int>, steps: [Step]) -> Bool {
  (every _, count in counts { count != 0 }) and every level: Protection {
    (counts.get(level) else 0)
      == steps.sum(step => if step.level == level { step.change } else { 0 })
  }
}

spec fn are_counts_of(counts: Map<Protection, Int>, flight_levels: [Protection]) -> Bool {
  (every level: Protection { counts.has(level) == flight_levels.has(level) })
    and every level, count in counts { count == flight_levels.count(each => each == level) }
}

proof fn totals_are_counts(
  flights: [Flight],
  steps: [Step],
  taken: Size,
  now: Moment,
  counts: Map<Protection, Int>,
) {
  require are_in_order(steps), add_up_to(steps, flights)
  require have_come(steps, taken, now), taken == steps.size or now < steps[taken].at
  require are_totals_of(counts, steps[..taken])
  claim are_counts_of(counts, flight_levels_at(flights, now))

  prove every level: Protection {
    (counts.get(level) else 0) == flight_levels_at(flights, now).count(each => each == level)
  } by {
    later_steps_add_nothing(steps, taken, now, level)
  }
}

proof fn later_steps_add_nothing(steps: [Step], taken: Size, now: Moment, level: Protection) {
  require taken <= steps.size, every i, step in steps { (i < taken) == (step.at <= now) }
  claim steps.sum(step => if step.level == level and step.at <= now { step.change } else { 0 })
    == steps[..taken].sum(step => if step.level == level { step.change } else { 0 })

  if steps.size > 0 {
    later_steps_add_nothing(steps[..steps.size - 1], min(taken, steps.size - 1), now, level)
  }
}

// Counting level by level gives the same as counting flight by flight.
proof fn counts_add_up(
  entries: [MapEntry<Protection, Int>],
  flight_levels: [Protection],
  has: Protection,
) {
  require entries.all_distinct(entry => entry.key)
  require every entry in entries {
    entry.value == flight_levels.count(each => each == entry.key)
  }

  claim entries.sum(entry => if is_at_least(has, entry.key) { entry.value } else { 0 })
    == flight_levels.count(
      level => is_at_least(has, level) and entries.any(entry => entry.key == level)
    )

  if entries.size > 0 {
    counts_add_up(entries[..entries.size - 1], flight_levels, has)
  }
}
