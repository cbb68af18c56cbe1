// Who crews what, and which flights that covers. Each report is worked out from the records as they
// are when it's asked for.
import format { Flat }
import json { Json }
import server/db
import server/http { SignedIn }
import server/verbs { Verbs }
import ./airport { Airport, Listing, Scheduled }
import ./choice { are_moves_of, assigned, is_covered, keep_cover, postings_at }
import ./coverage { Finding }
import ./inputs { Span }
import ./period { Period }
import ./rules { are_enough, can_stand_by, is_during, is_total_of, share_a_moment }
import ./station { Crew, Flight, Move, Posting, Protection, Station }
import ./timeline

pub fn add_routes(edit router: http.Router<Text>) {
  router.read("GET /assignments", list_assignments)
  router.read("GET /coverage", list_coverage)
  router.read("GET /shortfalls", list_shortfalls)
}

data Assignment is Json {
  period: Flat<Period>,
  crews: List<Crew>,
  protection: Protection,
  moves: List<Move>,
}

data Assignments is Json { items: List<Assignment> }

fn list_assignments(_: SignedIn<Text>, request: http.Request, span: Span) -> Assignments {
  claim if succeeds {
    any airport.load(_, loaded) returned records {
      span.names(loaded)
        and result.items
          == assignments_of(records.station, records.postings, records.flights(), loaded)
    }
  }

  asked = span.period()
  known = db.snapshot(tx => airport.load(edit tx, asked))
  items =
    request.compute(() => assignments_of(known.station, known.postings, known.flights(), asked))
  prove items == assignments_of(known.station, known.postings, known.flights(), asked)
  Assignments { items }
}

fn assignments_of(
  station: Station,
  postings: [Posting],
  flights: [Flight],
  asked: Period,
) -> List<Assignment> {
  claim every moment: Moment {
    if is_during(moment, asked) {
      any shown in result { is_during(moment, shown.period.value) }
    }
  }

  claim every shown in result {
    is_total_of(shown.protection, station, shown.crews) and every moment: Moment {
      if is_during(moment, shown.period.value) {
        shown.crews == assigned(station, postings, flights, moment)
          and can_stand_by(station, shown.crews, moment)
          and keep_cover(shown.crews, station, flights, moment)
          and are_moves_of(shown.moves, postings_at(station, postings, moment), shown.crews)
      }
    }
  }

  timeline.assign(station, postings, flights, asked).map(spell => Assignment {
    period: Flat(spell.period),
    crews: spell.crews,
    protection: spell.protection,
    moves: spell.moves,
  })
}

data Shortfall is Json { period: Flat<Period>, provided: Protection, missing: Protection }

data FlightReport is Json {
  flight: Listing,
  standby: Period,
  required: Protection,
  lowest: Protection,
  most_moved: Int,
  is_covered: Bool,
  shortfalls: List<Shortfall>,
}

data Coverage is Json { items: List<FlightReport> }

fn list_coverage(_: SignedIn<Text>, request: http.Request, span: Span) -> Coverage {
  claim if succeeds {
    any airport.load(_, loaded) returned records {
      span.names(loaded) and result.items == reports_of(records, loaded)
    }
  }

  Coverage { items: report_flights(request, span.period()) }
}

fn list_shortfalls(_: SignedIn<Text>, request: http.Request, span: Span) -> Coverage {
  claim if succeeds {
    any report_flights(_, asked) returned reports {
      span.names(asked)
        and every report in reports { result.items.has(report) != report.is_covered }
    }
  }

  Coverage { items: report_flights(request, span.period()).filter(report => not report.is_covered) }
}

fn report_flights(request: http.Request, asked: Period) -> List<FlightReport> {
  known = db.snapshot(tx => airport.load(edit tx, asked))
  request.compute(() => reports_of(known, asked))
}

fn reports_of(known: Airport, asked: Period) -> List<FlightReport> {
  claim every scheduled in known.schedule {
    if share_a_moment(scheduled.flight.standby, asked) {
      any report in result { report.is_about(scheduled) }
    }
  }

  // A flight is called covered just when the crews that /assignments shows are always enough, and
  // just when it would be covered with no postings.
  claim every report in result {
    report.has_right_verdict(known.station, known.postings, known.flights())
  }

  var reports = List<FlightReport>()
  for finding in coverage.assess(known.station, known.postings, known.flights(), asked) {
    reports.push(report_of(finding, known))
  }

  reports
}

spec fn FlightReport.is_about(self, scheduled: Scheduled) -> Bool {
  @flight == scheduled.listing
    and @standby == scheduled.flight.standby
    and @required == scheduled.flight.required
}

spec fn FlightReport.has_right_verdict(
  self,
  station: Station,
  postings: [Posting],
  flights: [Flight],
) -> Bool {
  flight = Flight { standby: @standby, required: @required }
  with_no_postings = every moment: Moment {
    if is_during(moment, @standby) { is_covered(station, flights, flight, moment) }
  }

  as_assigned = every moment: Moment {
    if is_during(moment, @standby) {
      crews = assigned(station, postings, flights, moment)
      can_stand_by(station, crews, moment) and are_enough(station, crews, flight)
    }
  }

  @is_covered == with_no_postings and @is_covered == as_assigned
}

fn report_of(finding: Finding, known: Airport) -> FlightReport {
  claim if finding.is_true_of(known.station, known.flights())
      and finding.fits_assigned_crews(known.station, known.postings, known.flights()) {
    result.has_right_verdict(known.station, known.postings, known.flights())
  } by {
    if finding.shortfalls.first() is some(first) {
      prove is_during(first.period.starts_at, first.period)
    }
  }

  scheduled = known.schedule[finding.position]
  required = scheduled.flight.required
  FlightReport {
    flight: scheduled.listing,
    standby: scheduled.flight.standby,
    required,
    lowest: finding.lowest,
    most_moved: finding.most_moved,
    is_covered: finding.shortfalls.is_empty(),
    shortfalls: finding.shortfalls.map(shortfall => Shortfall {
      period: Flat(shortfall.period),
      provided: shortfall.provided,
      missing: shortfall.provided.missing_from(required),
    }),
  }
}
