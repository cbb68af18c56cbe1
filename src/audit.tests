// Compares the server's replies with the model's answers for a logbook.
import format { Flat }
import json { Json }
import server/scenarios { TestClient }
import ./inspection { inspect }
import ./logbook { Booking, Logbook, path_of }
import ./period { Period }
import ./samples { falls_in, is_enough, level, moves_of, provided, resources_of, score_of }
import ./station { Crew, Move, Protection, Resource }

data Assignment is Json {
  period: Flat<Period>,
  crews: List<Crew>,
  protection: Protection,
  moves: List<Move>,
}

data Shortfall is Json { period: Flat<Period>, provided: Protection, missing: Protection }
data Listing is Json { id: Int, scheduled_at: Moment, category: Int }

data FlightReport is Json {
  flight: Listing,
  standby: Period,
  required: Protection,
  lowest: Protection,
  most_moved: Int,
  is_covered: Bool,
  shortfalls: List<Shortfall>,
}

// Returns the reply's items, as JSON.
fn ask(client: TestClient, path: Str, asked: Period, more: Str = "") -> Text {
  client.get("{path}?from={asked.starts_at}&until={asked.ends_at}{more}").json_at("items")
}

// Each flight that's short, with the least that it's given.
pub fn short_flights(client: TestClient) -> List<(Int, Protection)> {
  json.decode<List<FlightReport>>(ask(client, "/shortfalls", logbook.whole_schedule))
    .map(report => (report.flight.id, report.lowest))
}

// Whether the model gives the same answers to these bookings, when they come one at a time in some
// order.
pub fn fit_some_order(entered: Logbook, answers: [(Booking, Int)]) -> Bool {
  for index, (booking, status) in answers {
    var after = copy entered, others = copy answers
    _ = others.remove(index)
    expected = if after.book(booking) { 201 } else { 409 }
    if status == expected and fit_some_order(after, others) { return true }
  }

  answers.is_empty()
}

pub fn check_reports(client: TestClient, entered: Logbook, asked: Period) {
  check_assignments(client, entered, asked)
  check_coverage(client, entered, asked)
  for spared in resources_of(entered.station) {
    check_windows(client, entered, asked, spared, none)
    if entered.postings.is_empty() { continue }
    for max_moves in 0..=1 { check_windows(client, entered, asked, spared, max_moves) }
  }
}

fn check_windows(
  client: TestClient,
  entered: Logbook,
  asked: Period,
  spared: Resource,
  max_moves: Int?,
) {
  limit = if max_moves is some(most) { "&max_moves={most}" } else { "" }
  expect json.decode<List<Period>>(ask(client, "{path_of(spared)}/windows", asked, limit))
    == entered.windows(spared, asked, max_moves)
      .filter(window => window.ends_at - window.starts_at >= 1m)
}

fn check_assignments(client: TestClient, entered: Logbook, asked: Period) {
  var reached = asked.starts_at
  for spell in json.decode<List<Assignment>>(ask(client, "/assignments", asked)) {
    period = spell.period.value
    expect period.starts_at == reached
    reached = period.ends_at

    // The server made this proved check too, but only on the rows that it read.
    expect inspect(entered.station, spell.crews, period) == spell.protection
    for piece in entered.pieces(period) {
      at = piece.starts_at
      expect score_of(entered.station, entered.postings, spell.crews, at) == entered.score(at)
      expect spell.moves == moves_of(entered.station, entered.postings, spell.crews, at)
      if entered.postings.is_empty() {
        expect spell.protection == provided(entered.station, entered.flights(), at)
      }
    }
  }

  expect reached == asked.ends_at
}

fn check_coverage(client: TestClient, entered: Logbook, asked: Period) {
  reports = json.decode<List<FlightReport>>(ask(client, "/coverage", asked))
  on_standby = entered.movements.keys().filter(id => {
    standby = entered.flight(id).standby
    max(standby.starts_at, asked.starts_at) < min(standby.ends_at, asked.ends_at)
  })

  expect reports.map(report => report.flight.id)
    == on_standby.sorted_by(id => (entered.movements[id].scheduled_at, id))
  for report in reports { check_flight(report, entered) }
  expect json.decode<List<FlightReport>>(ask(client, "/shortfalls", asked))
    == reports.filter(report => not report.is_covered)
}

fn check_flight(report: FlightReport, entered: Logbook) {
  flight = entered.flight(report.flight.id)
  needs = flight.required
  expect (report.standby, report.required) == (flight.standby, needs)
  expect report.is_covered == entered.is_covered(flight)

  var lowest = entered.score(flight.standby.starts_at).has, most_moved = 0
  var expected = List<Shortfall>()
  for piece in entered.pieces(flight.standby) {
    assigned = entered.score(piece.starts_at)
    lowest = by_measure(lowest, assigned.has, (one, other) => min(one, other))
    most_moved = max(most_moved, assigned.moved)

    // This part of the model knows nothing of postings.
    has = provided(entered.station, entered.flights(), piece.starts_at)
    if is_enough(has, needs) { continue }
    missing = by_measure(needs, has, (needed, got) => max(needed - got, 0))
    expected.push(Shortfall { period: Flat(piece), provided: has, missing })
  }

  expect (report.lowest, report.most_moved) == (lowest, most_moved)
  expect expected == report.shortfalls.flat_map(shortfall => {
    entered.pieces(shortfall.period.value)
      .map(piece => Shortfall { ..shortfall, period: Flat(piece) })
  })
}

fn by_measure(one: Protection, other: Protection, combine: fn(Int, Int) -> Int) -> Protection {
  level(
    combine(one.vehicles, other.vehicles),
    combine(one.water_liters, other.water_liters),
    combine(one.foam_liters, other.foam_liters),
  )
}
