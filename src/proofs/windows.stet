part of windows

// Crews that are enough in a station that lacks someone are enough in the whole station too.
proof fn the_rest_will_do(
  station: Station,
  rest: Station,
  spared: Resource,
  flights: [Flight],
  spell: Spell,
  moment: Moment,
) {
  require is_all_but(rest, station, spared)
  require is_total_of(spell.protection, rest, spell.crews)
    and can_stand_by(rest, spell.crews, moment)
  require every flight in flights {
    if is_during(moment, flight.standby) { is_at_least(spell.protection, flight.required) }
  }

  claim can_do_without(station, spared, flights, moment)
}

spec fn is_all_but(rest: Station, station: Station, spared: Resource) -> Bool {
  (every id: Int {
    rest.vehicles.get(id) == if spared == :vehicle(id) { none } else { station.vehicles.get(id) }
  })
    and every id: Int {
      rest.firefighters.get(id)
        == if spared == :firefighter(id) { none } else { station.firefighters.get(id) }
    }
}
