// A kind of route whose handler may need an approval before it saves.
import error
import json
import type_parts
import server/db { Tx }
import server/http { Input }
import server/marks
import server/repeats
import server/row_ids
import server/slots
import server/verbs { Caller, Outcome }
import ./approval { Approval, Unchecked }

// Like `router.change`, except that `handler` may fail with an `Unchecked`. It's then rolled back,
// and run again with the approval.
pub inline fn add<W: Caller<Text>, A: record of Input, O: row_ids.Searchable + Outcome of db.Recorded>(
  edit router: http.Router<Text>,
  route: Route<W, A>,
  handler: pure fn(
    W,
    edit Tx,
    Approval?,
    ..A,
  ) -> O fails error.Error | json.Error | Unchecked allowing marks.InTx,
) {
  from handler

  router.writes(route.planned, call => {
    key = repeats.key_sent(call)
    run_until_approved(call.request, given => {
      verbs.change_once<http.Router<Text>, W, A, O>(call, key, :optional, (caller, tx) => {
        handler(caller, edit tx, given, ..call.inputs<A>())
      })
    })
  })
}

fn run_until_approved(
  request: http.Request,
  change: fn(Approval?) -> http.Response fails error.Error | json.Error | Unchecked,
) -> http.Response {
  change(none) catch Unchecked(first) {
    var given = approval.approve(request, first)

    // One that lost a race keeps its turn while it's checked again, or it could lose every time.
    slots.run_when_free("saving a booking", () => 1, forever, () => {
      loop {
        return change(given) catch Unchecked(again) {
          given = approval.approve(request, again)
          continue
        }
      }
    }) else fail error.unavailable("it ran out of time behind other bookings")
  }
}

// A method and a path, which are checked against the handler's inputs when the program is built.
pub type Route<W: Caller<Text>, A> { planned: read http.Planned<http.Writes, W.By> }

pub Route<W: Caller<Text>, A: record of Input> is FromLiteral<()> {
  fn plan(pieces: [Str], _known: [type_parts.Nothing?]) -> http.Planned<http.Writes, W.By>
      fails type_parts.Refused {
    http.plan<http.Writes, Text, W.By>(pieces[0], W.checks, http.taken_by<A>, role: W.role)
  }

  fn fill(plan: http.Planned<http.Writes, W.By>, .._holes: ()) -> Route<W, A> {
    Route { planned: plan }
  }
}
