part of windows

spec fn covers_all(station: Station, flights: [Flight], moment: Moment) -> Bool {
  every flight in flights {
    if is_during(moment, flight.standby) { is_covered(station, flights, flight, moment) }
  }
}

// Every flight on standby is covered at `moment`, under any booking of `spared` that includes it.
spec fn stays_covered(
  station: Station,
  flights: [Flight],
  spared: Resource,
  moment: Moment,
) -> Bool {
  every booked: Station {
    every period: Period {
      if is_after_booking(booked, station, spared, period) and is_during(moment, period) {
        covers_all(booked, flights, moment)
      }
    }
  }
}

// During a booking, the crews don't depend on how long it is.
proof fn one_booking_stands_for_all(
  station: Station,
  tried: Station,
  spared: Resource,
  whole: Period,
  flights: [Flight],
  moment: Moment,
) {
  require is_after_booking(tried, station, spared, whole), is_during(moment, whole)
  require covers_all(tried, flights, moment)
  claim stays_covered(station, flights, spared, moment)

  prove every booked: Station {
    every period: Period {
      if is_after_booking(booked, station, spared, period) and is_during(moment, period) {
        covers_all(booked, flights, moment)
      }
    }
  } by {
    prove choice.look_alike(tried, moment, booked, moment) by {
      takes_only_its_own(tried, station, spared, whole, moment)
      takes_only_its_own(booked, station, spared, period, moment)
    }

    prove every flight in flights {
      if is_during(moment, flight.standby) { is_covered(booked, flights, flight, moment) }
    } by {
      choice.same_cover(tried, booked, flights, flight, moment)
    }
  }
}

proof fn takes_only_its_own(
  booked: Station,
  station: Station,
  spared: Resource,
  period: Period,
  moment: Moment,
) {
  require is_after_booking(booked, station, spared, period)
  claim every id: Int {
    choice.ready_vehicle(booked, id, moment)
      == if spared == :vehicle(id) and is_during(moment, period) {
        none
      } else {
        choice.ready_vehicle(station, id, moment)
      }
  }

  claim every id: Int {
    choice.ready_firefighter(booked, id, moment)
      == if spared == :firefighter(id) and is_during(moment, period) {
        none
      } else {
        choice.ready_firefighter(station, id, moment)
      }
  }
}

// Outside a booking, the crews are what they were without it.
proof fn booking_is_safe(station: Station, flights: [Flight], spared: Resource, period: Period) {
  require every moment: Moment {
    if is_during(moment, period) {
      is_there(station, spared, moment) and stays_covered(station, flights, spared, moment)
    }
  }

  require every flight in flights {
    if share_a_moment(period, flight.standby) {
      every moment: Moment {
        if is_during(moment, flight.standby) { is_covered(station, flights, flight, moment) }
      }
    }
  }

  claim is_safe_to_book(station, flights, spared, period)

  prove every booked: Station {
    every flight in flights {
      every moment: Moment {
        if is_after_booking(booked, station, spared, period)
            and not is_during(moment, period)
            and is_covered(station, flights, flight, moment) {
          is_covered(booked, flights, flight, moment)
        }
      }
    }
  } by {
    takes_only_its_own(booked, station, spared, period, moment)
    choice.same_cover(station, booked, flights, flight, moment)
  }
}

spec fn is_safe_gain(
  station: Station,
  changed: Station,
  flights: [Flight],
  spared: Resource,
  gain: Period,
) -> Bool {
  (every moment: Moment {
    if is_during(moment, gain) { is_there(station, spared, moment) }
  })
    and every flight in flights {
      if share_a_moment(flight.standby, gain) {
        every moment: Moment {
          if is_during(moment, flight.standby) { is_covered(changed, flights, flight, moment) }
        }
      }
    }
}

// Where no time is gained or given up, the crews are what they were before the change.
proof fn change_is_safe(
  station: Station,
  changed: Station,
  flights: [Flight],
  spared: Resource,
  held: Period,
  wanted: Period,
  gains: [Period],
) {
  require is_after_booking(changed, station, spared, wanted)
  require every gain in gains { is_safe_gain(station, changed, flights, spared, gain) }
  require every moment: Moment {
    if is_only_in(moment, wanted, held) {
      any gain in gains { is_during(moment, gain) }
    }
  }

  claim is_safe_to_change(station, flights, spared, held, wanted)

  prove every before: Station {
    every after: Station {
      every flight in flights {
        every moment: Moment {
          if is_after_booking(before, station, spared, held)
              and is_after_booking(after, station, spared, wanted)
              and choice.is_owed_cover(before, flights, flight, held, wanted, moment) {
            is_covered(after, flights, flight, moment)
          }
        }
      }
    }
  } by {
    if gains.any(gain => share_a_moment(flight.standby, gain)) {
      bookings_cover_alike(station, changed, after, spared, wanted, wanted, flights, flight, moment)
    } else {
      bookings_cover_alike(station, before, after, spared, held, wanted, flights, flight, moment)
    }
  }
}

// At any moment, all that matters of a booking's period is whether it has that moment.
proof fn bookings_cover_alike(
  station: Station,
  one: Station,
  other: Station,
  spared: Resource,
  period: Period,
  other_period: Period,
  flights: [Flight],
  flight: Flight,
  moment: Moment,
) {
  require is_after_booking(one, station, spared, period)
  require is_after_booking(other, station, spared, other_period)
  require is_during(moment, period) == is_during(moment, other_period)
  require is_covered(one, flights, flight, moment)
  claim is_covered(other, flights, flight, moment)

  takes_only_its_own(one, station, spared, period, moment)
  takes_only_its_own(other, station, spared, other_period, moment)
  choice.same_cover(one, other, flights, flight, moment)
}
