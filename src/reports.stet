// Who crews what, and which flights that covers. Each report is worked out from the records as they
// are when it's asked for.
import format { Flat }
import json { Json }
import server/db
import server/http { SignedIn }
import server/verbs { Verbs }
import ./airport { Airport, Listing }
import ./coverage { Finding }
import ./inputs { Span }
import ./period { Period }
import ./station { Crew, Protection }
import ./timeline

pub fn add_routes(edit router: http.Router<Text>) {
  router.read("GET /assignments", list_assignments)
  router.read("GET /coverage", list_coverage)
  router.read("GET /shortfalls", list_shortfalls)
}

data Assignment is Json { period: Flat<Period>, crews: List<Crew>, protection: Protection }
data Assignments is Json { items: List<Assignment> }

fn list_assignments(_: SignedIn<Text>, request: http.Request, span: Span) -> Assignments {
  asked = span.period()
  known = db.snapshot(tx => airport.load(edit tx, asked))
  spells = request.compute(() => timeline.assign(known.station, known.flights(), asked))
  Assignments {
    items: spells.map(spell => Assignment {
      period: Flat(spell.period),
      crews: spell.crews,
      protection: spell.protection,
    }),
  }
}

data Shortfall is Json { period: Flat<Period>, provided: Protection, missing: Protection }

data FlightReport is Json {
  flight: Listing,
  standby: Period,
  required: Protection,
  lowest: Protection,
  is_covered: Bool,
  shortfalls: List<Shortfall>,
}

data Coverage is Json { items: List<FlightReport> }

fn list_coverage(_: SignedIn<Text>, request: http.Request, span: Span) -> Coverage {
  Coverage { items: report_flights(request, span.period()) }
}

fn list_shortfalls(_: SignedIn<Text>, request: http.Request, span: Span) -> Coverage {
  Coverage { items: report_flights(request, span.period()).filter(report => not report.is_covered) }
}

fn report_flights(request: http.Request, asked: Period) -> List<FlightReport> {
  known = db.snapshot(tx => airport.load(edit tx, asked))
  request.compute(() => {
    coverage.assess(known.station, known.flights(), asked).map(finding => report_of(finding, known))
  })
}

fn report_of(finding: Finding, known: Airport) -> FlightReport {
  scheduled = known.schedule[finding.position]
  required = scheduled.flight.required
  FlightReport {
    flight: scheduled.listing,
    standby: scheduled.flight.standby,
    required,
    lowest: finding.lowest,
    is_covered: finding.shortfalls.is_empty(),
    shortfalls: finding.shortfalls.map(shortfall => Shortfall {
      period: Flat(shortfall.period),
      provided: shortfall.provided,
      missing: shortfall.provided.missing_from(required),
    }),
  }
}
