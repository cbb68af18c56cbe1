// Which vehicle each firefighter keeps their gear on, and when.
import error
import format { Flat }
import json { Json }
import sql { Row }
import server/db { Page, Tx }
import server/http { Created, Patch, SignedIn }
import server/row
import server/verbs { Verbs }
import ./access { WatchOfficer }
import ./inputs { Paging, Since }
import ./locks { LockedFirefighter, lock_firefighters }
import ./period { Period }
import ./refusals { naming_firefighter }

pub fn add_routes(edit router: http.Router<Text>) {
  router.read("GET /postings", list_postings)
  router.change("POST /vehicles/:id/postings", add_postings)
  router.change("PATCH /postings/:id", change_posting)
  router.change("DELETE /postings/:id", remove_posting)
}

type FirefighterIds = List<Int>
  where 1 <= it.size <= 100 and Set.of(it).size == it.size, "must be 1 to 100 different ids"

data NewPostings is Json { firefighter_ids: FirefighterIds, period: Flat<Period> }
data Posting is Json, Row { id: Int, vehicle_id: Int, firefighter_id: Int, period: Flat<Period> }
data Posted is Json { items: List<Posting> }

fn list_postings(_: SignedIn<Text>, since: Since, paging: Paging) -> Page<Posting> {
  var rows = access.postings()
  if since.from is some(from) { rows = rows.where("ends_at > {from}") }
  db.page<Posting>(rows, "starts_at, id", paging.page())
}

fn add_postings(officer: WatchOfficer, edit tx: Tx, id: Int, new: NewPostings) -> Created<Posted> {
  seats = error.found(tx.one<List<Text>>("select seats from {access.vehicles()} where id = {id}"))
  crew = lock_firefighters(officer, edit tx, new.firefighter_ids)
  for firefighter in crew {
    if not seats.any(seat => firefighter.qualifications.has(seat)) {
      refusal =
        error.conflict("isn't qualified for any of that vehicle's seats.", code: "not_qualified")
      fail naming_firefighter(firefighter.name, firefighter.id, refusal)
    }
  }

  period = new.period.value
  var items = List<Posting>()
  for firefighter in crew {
    saved = tx.execute_one<Posting>("""
      insert into {access.postings_for(officer)} (vehicle_id, firefighter_id, starts_at, ends_at)
      values ({id}, {firefighter.id}, {period.starts_at}, {period.ends_at})
      returning *
      """) catch e {
      fail explain_overlap(e, firefighter)
    }

    items.push(row.required(saved))
  }

  Created(Posted { items })
}

fn change_posting(officer: WatchOfficer, edit tx: Tx, id: Int, patch: Patch<Period>) -> Posting {
  before = error.found(tx.find<Posting>(access.postings(), id))
  period = patch.applied_to(before.period.value)
  firefighter = lock_firefighters(officer, edit tx, [before.firefighter_id])[0]
  saved = tx.execute_one<Posting>("""
    update {access.postings_for(officer)}
    set starts_at = {period.starts_at}, ends_at = {period.ends_at}
    where id = {id}
    returning *
    """) catch e {
    fail explain_overlap(e, firefighter)
  }

  row.required(saved)
}

fn remove_posting(officer: WatchOfficer, edit tx: Tx, id: Int) {
  tx.must_change("delete from {access.postings_for(officer)} where id = {id}")
}

// It's the table that refuses an overlap, so that holds for requests that arrive together.
fn explain_overlap(take e: error.Error, firefighter: LockedFirefighter) -> error.Error {
  if e.cause != :duplicate("one_posting_at_a_time") { return e }
  refusal = error.conflict("is already posted in that period.", code: "already_posted")
  naming_firefighter(firefighter.name, firefighter.id, refusal)
}
