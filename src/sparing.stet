// The routes that offer windows for maintenance and training.
import error
import json { Json }
import server/db
import server/http { SignedIn }
import server/verbs { Verbs }
import ./airport { Airport }
import ./choice { is_safe_to_book }
import ./inputs { Span }
import ./period { Period }
import ./rules { is_during }
import ./station { Resource }
import ./windows { sparing_moves_at_most }

pub fn add_routes(edit router: http.Router<Text>) {
  router.read("GET /vehicles/:id/windows", list_vehicle_windows)
  router.read("GET /firefighters/:id/windows", list_firefighter_windows)
}

type Minutes = Int where it >= 1
type Moves = Int where it >= 0

// How long the job takes, and how many people may be moved during it.
data Job { minutes: Minutes = 1, max_moves: Moves? = none }
Job is http.Query { null_is_none = false }

data Offers is Json { items: List<Period> }

fn list_vehicle_windows(
  _: SignedIn<Text>,
  request: http.Request,
  id: Int,
  span: Span,
  job: Job,
) -> Offers {
  offer(request, :vehicle(id), span.period(), job)
}

fn list_firefighter_windows(
  _: SignedIn<Text>,
  request: http.Request,
  id: Int,
  span: Span,
  job: Job,
) -> Offers {
  offer(request, :firefighter(id), span.period(), job)
}

fn offer(request: http.Request, spared: Resource, asked: Period, job: Job) -> Offers {
  claim if succeeds {
    any airport.load(_, loaded) returned known {
      loaded == asked
        and result.are_safe(known, spared)
        and result.move_few_enough(known, spared, asked, job)
    }
  }

  known = db.snapshot(tx => airport.load(edit tx, asked))
  if not known.station.has(spared) { fail error.not_found() }

  offers = request.compute(() => offers_of(known, spared, asked, job))
  prove offers == offers_of(known, spared, asked, job)
  prove offers.are_safe(known, spared)
  offers
}

fn offers_of(known: Airport, spared: Resource, asked: Period, job: Job) -> Offers {
  claim result.are_safe(known, spared)
  claim result.move_few_enough(known, spared, asked, job)

  disruptive = if job.max_moves is some(most) {
    windows.times_moving_more(most, known.station, known.postings, known.flights(), spared, asked)
  } else {
    []
  }

  found = windows.find(known.station, known.flights(), spared, asked, avoided: disruptive)
  prove every window in found {
    every moment: Moment {
      if is_during(moment, window) {
        is_during(moment, asked) and every time in disruptive { not is_during(moment, time) }
      }
    }
  }

  Offers { items: found.filter(window => window.duration() >= 1m * job.minutes) }
}

spec fn Offers.are_safe(self, known: Airport, spared: Resource) -> Bool {
  opaque
  every window in @items {
    is_safe_to_book(known.station, known.flights(), spared, window)
  }
}

spec fn Offers.move_few_enough(
  self,
  known: Airport,
  spared: Resource,
  asked: Period,
  job: Job,
) -> Bool {
  opaque
  most = job.max_moves else return true
  every window in @items {
    every moment: Moment {
      if is_during(moment, window) {
        sparing_moves_at_most(
          most,
          known.station,
          known.postings,
          known.flights(),
          spared,
          asked,
          moment,
        )
      }
    }
  }
}
