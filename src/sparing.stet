// The routes that offer windows for maintenance and training.
import error
import json { Json }
import server/db
import server/http { SignedIn }
import server/verbs { Verbs }
import ./airport { Airport }
import ./choice { is_safe_to_book }
import ./inputs { Span }
import ./period { Period }
import ./station { Resource }
import ./windows

pub fn add_routes(edit router: http.Router<Text>) {
  router.read("GET /vehicles/:id/windows", list_vehicle_windows)
  router.read("GET /firefighters/:id/windows", list_firefighter_windows)
}

type Minutes = Int where it >= 1

// How long the job takes. Shorter windows are left out.
data Job is http.Query { minutes: Minutes = 1 }
data Offers is Json { items: List<Period> }

fn list_vehicle_windows(
  _: SignedIn<Text>,
  request: http.Request,
  id: Int,
  span: Span,
  job: Job,
) -> Offers {
  offer(request, :vehicle(id), span.period(), job)
}

fn list_firefighter_windows(
  _: SignedIn<Text>,
  request: http.Request,
  id: Int,
  span: Span,
  job: Job,
) -> Offers {
  offer(request, :firefighter(id), span.period(), job)
}

fn offer(request: http.Request, spared: Resource, asked: Period, job: Job) -> Offers {
  claim if succeeds {
    any airport.load(_, loaded) returned known {
      loaded == asked and result.are_safe(known, spared)
    }
  }

  known = db.snapshot(tx => airport.load(edit tx, asked))
  if not known.station.has(spared) { fail error.not_found() }

  offers = request.compute(() => offers_of(known, spared, asked, job))
  prove offers == offers_of(known, spared, asked, job)
  prove offers.are_safe(known, spared)
  offers
}

fn offers_of(known: Airport, spared: Resource, asked: Period, job: Job) -> Offers {
  claim result.are_safe(known, spared)

  found = windows.find(known.station, known.flights(), spared, asked)
  Offers { items: found.filter(window => window.duration() >= 1m * job.minutes) }
}

spec fn Offers.are_safe(self, known: Airport, spared: Resource) -> Bool {
  opaque
  every window in @items {
    is_safe_to_book(known.station, known.flights(), spared, window)
  }
}
