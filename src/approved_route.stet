// A kind of route whose handler may need an approval before it saves. This only fits
// `approval.run_until_approved` to the library's router. approval.stet explains the steps.
import error
import json
import type_parts
import server/db { Tx }
import server/http { Input }
import server/marks
import server/repeats
import server/row_ids
import server/verbs { Caller, Outcome }
import ./approval { Approval, PendingCheck }

// Like `router.change`, except that `handler` is also given the approval, once there is one.
pub inline fn add<W: Caller<Text>, A: record of Input, O: row_ids.Searchable + Outcome of db.Recorded>(
  edit router: http.Router<Text>,
  route: Route<W, A>,
  handler: pure fn(
    W,
    edit Tx,
    Approval?,
    ..A,
  ) -> O fails error.Error | json.Error | PendingCheck allowing marks.InTx,
) {
  from handler

  router.writes(route.planned, call => {
    key = repeats.key_sent(call)
    approval.run_until_approved(call.request, given => {
      verbs.change_once<http.Router<Text>, W, A, O>(call, key, :optional, (caller, tx) => {
        handler(caller, edit tx, given, ..call.inputs<A>())
      })
    })
  })
}

// A method and a path, which are checked against the handler's inputs when the program is built.
pub type Route<W: Caller<Text>, A> { planned: read http.Planned<http.Writes, W.By> }

pub Route<W: Caller<Text>, A: record of Input> is FromLiteral<()> {
  fn plan(pieces: [Str], _known: [type_parts.Nothing?]) -> http.Planned<http.Writes, W.By>
      fails type_parts.Refused {
    http.plan<http.Writes, Text, W.By>(pieces[0], W.checks, http.taken_by<A>, role: W.role)
  }

  fn fill(plan: http.Planned<http.Writes, W.By>, .._holes: ()) -> Route<W, A> {
    Route { planned: plan }
  }
}
