// The locks that keep writes which clash from deadlocking.
//
// It's the tables' constraints that refuse a duplicate or an overlap, so that holds for requests
// that arrive together. But a write then has to wait for any uncommitted row that it clashes with,
// and two could each wait for the other's. So any write that may hold one key while it asks for
// another first takes one of these locks, which last until its transaction ends.
import error
import sql { Row }
import server/db { Tx }
import ./access { WatchOfficer }

pub data LockedFirefighter is Row { id: Int, name: Text, qualifications: List<Text> }

// For writing their shifts or postings. Returns them in the order of `ids`, or fails with 404.
pub fn lock_firefighters(
  officer: WatchOfficer,
  edit tx: Tx,
  ids: [Int],
) -> List<LockedFirefighter> {
  // Most requests are for one firefighter, whom Postgres finds sooner without `any`.
  everyone = access.firefighters_for(officer)
  rows = if ids is [id] { everyone.where("id = {id}") } else { everyone.where("id = any({ids})") }

  // Every request locks them in the same order.
  found = tx.all<LockedFirefighter>("select * from {rows} order by id for no key update")
  ids.map(id => error.found(copy found.first_where(firefighter => firefighter.id == id)))
}

// For changing a vehicle, whose call sign is unique.
pub fn lock_fleet(edit tx: Tx) { lock_by_name(edit tx, "vehicle") }

// For changing or importing flights, which are unique by number and time.
pub fn lock_schedule(edit tx: Tx) { lock_by_name(edit tx, "flight") }

// The fleet and the schedule have no row to lock. This only holds up others who lock the same name.
fn lock_by_name(edit tx: Tx, name: Str) {
  tx.execute("select pg_advisory_xact_lock(hashtext(current_schema()), hashtext({name}))")
}
