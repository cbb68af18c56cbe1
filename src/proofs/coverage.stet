part of coverage

proof fn the_assigned_crews_will_do(
  findings: [Finding],
  station: Station,
  flights: [Flight],
  moment: Moment,
) {
  require every finding in findings { finding.is_true_of(station, flights) }
  claim can_be_covered_together(findings, station, flights, moment)

  if any finding in findings { finding.calls_covered(flights, moment) } {
    prove can_stand_by(station, unposted(station, flights, moment), moment)
  } else {
    // No flight is called covered, so it's enough to crew nothing.
    prove can_stand_by(station, [], moment)
  }
}
