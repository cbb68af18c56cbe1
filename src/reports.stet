// Who crews what. Each report is worked out from the records as they are when it's asked for.
import format { Flat }
import json { Json }
import server/db
import server/http { SignedIn }
import server/verbs { Verbs }
import ./airport
import ./inputs { Span }
import ./period { Period }
import ./station { Crew, Protection }
import ./timeline

pub fn add_routes(edit router: http.Router<Text>) {
  router.read("GET /assignments", list_assignments)
}

data Assignment is Json { period: Flat<Period>, crews: List<Crew>, protection: Protection }
data Assignments is Json { items: List<Assignment> }

fn list_assignments(_: SignedIn<Text>, request: http.Request, span: Span) -> Assignments {
  asked = span.period()
  known = db.snapshot(tx => airport.load(edit tx, asked))
  spells = request.compute(() => timeline.assign(known.station, known.flights(), asked))
  Assignments {
    items: spells.map(spell => Assignment {
      period: Flat(spell.period),
      crews: spell.crews,
      protection: spell.protection,
    }),
  }
}
