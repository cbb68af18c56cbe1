// An airport fire service's readiness: it compares crewed vehicles with the flight schedule, and
// finds when a truck or a firefighter can be spared. Any number of copies can share the database.
// NOTES.md lists the rules that must always hold.

import cores
import keys
import settings
import system
import server/config
import server/db { Db, Tx }
import server/http
import ./access { Role }
import ./accounts
import ./approval { Approval, Wanted }
import ./bookings
import ./choice { is_safe_to_book }
import ./database
import ./fleet
import ./levels
import ./outages
import ./postings
import ./refusals
import ./reports
import ./roster
import ./schedule
import ./sparing
import ./timeline

// A booking is saved only if it's safe by the records that were read for it, and its own
// transaction finds that no time has been booked since. This can't say `inside db.change`, since
// one call of that runs the transaction again after a conflict.
claim before bookings.save(_, _, spared, period, _) inside bookings.book {
  not bookings.save called
    and last approval.is_approved(_, wanted, given) returned true
    and wanted == Wanted { spared, period }
    and given is some(Approval { wanted: approved, records })
    and approved == wanted
    and is_safe_to_book(records.airport.station, records.airport.flights(), spared, period)
}

// Assigning crews can take many seconds. On a request's own core that would hold up other requests,
// and Postgres would end any of their transactions that sat idle for three.
claim before timeline.assign(_, _, _, _) inside http.Request.compute { true }

// No other route can write a booking.
claim never uses access.vehicle_bookings_for except [bookings.book_vehicle]
claim never uses access.firefighter_bookings_for except [bookings.book_firefighter]
claim never uses access.bookings_to_change except [bookings.change_booking, bookings.cancel_booking]

fn add_routes(edit router: http.Router<Text>) {
  accounts.add_routes(edit router)
  levels.add_routes(edit router)
  fleet.add_routes(edit router)
  outages.add_routes(edit router)
  roster.add_routes(edit router)
  postings.add_routes(edit router)
  schedule.add_routes(edit router)
  bookings.add_routes(edit router)

  // A month's report at a busy airport takes seconds, and goes on behind other requests. Just
  // writing its JSON can take all of the usual 250 ms.
  router.with(http.Options { slow: :finish, cpu: 2s }, planning => {
    reports.add_routes(edit planning)
    sparing.add_routes(edit planning)
  })

  router.health("/healthz", () => true)
}

// HOSTS lists the names that the server answers to, and DATABASE_URL names the database.
fn main() {
  system.private_file_modes()  // so that this machine's other users can't read what it saves
  host = settings.host("HOST") else "127.0.0.1"
  port = settings.port("PORT") else 8080
  admin_token = Keys.get("ADMIN_TOKEN") else fail config.invalid("ADMIN_TOKEN", "it isn't set")
  if not keys.has_min_size(admin_token, 16) {
    fail config.invalid("ADMIN_TOKEN", "it's under 16 bytes, so it could be guessed")
  }

  http_config = http.Config { max_body: 65_536, staff_role: Int(Role.chief) }

  // Check the settings first, since a migration can't be undone.
  http_config.validate(host)

  // Transactions behave as if they ran one at a time, across all copies of the server. So what a
  // transaction has read still holds when it commits. A booking's window is checked between two
  // transactions, and approval.stet says what may change meanwhile.
  var opened = db.open_from_settings(db.all_serializable())
  opened.migrate<database.Migrations>()

  // Changes to different bookings conflict, since Postgres scans so small a table. With the usual
  // 16 tries, a request to cut one short could lose every time.
  opened.max_attempts = 100

  cores.each(config.core_count(port), _ => {
    with Db = opened {
      http.serve(
        host,
        port,
        http_config,
        request => access.sign_in(request, admin_token),
        refusals.error_response,
        add_routes,
      )
    }
  })
}
