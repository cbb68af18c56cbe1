// Finding a window, and booking it.
import tasks
import server/scenarios { kill, start }
import ../main { with_server }
import ./helpers/replies { created, ints_in, periods_in }
import ./helpers/requests {
  add_flight, add_on_day_shift, add_vehicle, book, chief, hire, post_outage, set_level,
  short_flights, windows_of, windows_on_shift,
}
import ./helpers/stations { open_station, open_station_with_one_driver }
import ./helpers/times { at, span }

with scenarios

// ## Windows

test "windows avoid the flights that need everyone, and are long enough for the job" {
  with_server(() => {
    open_station()
    _ = (
      add_flight("AB 1", "08:00", 7),
      add_flight("AB 2", "10:00", 9),
      add_flight("AB 3", "11:30", 9),
    )
    expect windows_of("/vehicles/1") == ["05:00-09:45", "10:15-11:15", "11:45-19:00"]
    expect windows_of("/firefighters/1") == ["06:00-09:45", "10:15-11:15", "11:45-18:00"]
    expect windows_of("/vehicles/1", "&minutes=60").size == 3
    expect windows_of("/vehicles/1", "&minutes=61") == ["05:00-09:45", "11:45-19:00"]
    expect windows_of("/vehicles/1", "&minutes={Int.max_value()}").is_empty()
    for path in ["/vehicles/4", "/firefighters/4"] {
      expect chief().get("{path}/windows?{span("05:00", "19:00")}").status() == 404
    }
  })
}

test "no window is offered in a standby period that turns short after the search ends" {
  with_server(() => {
    open_station()
    _ = add_flight("AB 1", "10:00", 7)
    before_it = "/vehicles/1/windows?{span("09:00", "09:46")}"
    expect periods_in(chief().get(before_it)) == ["09:00-09:46"]
    for vehicle in [2, 3] { _ = created(post_outage(chief(), vehicle, "10:14")) }
    expect periods_in(chief().get(before_it)) == ["09:00-09:45"]
  })
}

test "an unknown query parameter is ignored" {
  with_server(() => {
    open_station_with_one_driver()
    flight = add_flight("AB 1", "10:00", 1)
    expect windows_on_shift(1, "&minutes=300") == ["10:15-18:00"]
    expect windows_on_shift(1, "&minute=300") == ["06:00-09:45", "10:15-18:00"]
    expect ints_in(chief().get("/flights?until={at("09:00")}"), "id") == [flight]
  })
}

// ## Bookings

test "a booking has to lie inside a window, and uses it up" {
  with_server(() => {
    open_station()
    _ = (add_flight("AB 1", "08:00", 7), add_flight("AB 2", "10:00", 9))
    expect book(chief(), "/vehicles/1", "07:00", "09:46").text_at("code") == "no_window"
    expect book(chief(), "/vehicles/1", "09:00", "07:00").status() == 400
    expect book(chief(), "/vehicles/4", "07:00", "09:00").status() == 404
    id = created(book(chief(), "/vehicles/1", "07:00", "09:45"))
    expect short_flights().is_empty()
    expect book(chief(), "/vehicles/1", "09:00", "09:30").status() == 409
    expect windows_of("/vehicles/2") == ["05:00-07:45", "08:15-09:45", "10:15-19:00"]

    // Two vehicles need only two drivers.
    _ = created(book(chief(), "/firefighters/3", "07:00", "09:00"))
    expect book(chief(), "/firefighters/1", "07:00", "09:00").status() == 409

    expect chief().delete("/bookings/{id}").status() == 204
    expect windows_of("/vehicles/2") == ["05:00-09:45", "10:15-19:00"]
  })
}

test "each trade makes and cancels only its own bookings" {
  with_server(() => {
    open_station()
    (mechanic, officer) = (hire("mo", :mechanic), hire("olga", :watch_officer))
    expect book(officer, "/vehicles/1", "07:00", "08:00").status() == 403
    expect book(mechanic, "/firefighters/1", "07:00", "08:00").status() == 403
    service = created(book(mechanic, "/vehicles/1", "07:00", "08:00"))
    training = created(book(officer, "/firefighters/1", "07:00", "08:00"))
    expect officer.delete("/bookings/{service}").status() == 403
    expect mechanic.delete("/bookings/{training}").status() == 403
    expect mechanic.delete("/bookings/{service}").status() == 204
    expect officer.delete("/bookings/{training}").status() == 204
  })
}

test "a booking outlasts a restart, and a later breakdown shows as a shortfall" {
  with_server(() => {
    open_station()
    _ = add_flight("AB 1", "10:00", 7)
    id = created(book(chief(), "/vehicles/1", "09:00", "11:00"))
    kill()
    start([])
    _ = created(post_outage(chief(), 2, "08:00"))
    expect short_flights() == ["AB 1"]
    expect chief().get("/bookings?from={at("10:00")}").int_at("items.0.id") == id
    expect chief().delete("/bookings/{id}").status() == 204
    expect short_flights().is_empty()
  })
}

// ## Races and retries

test "of three bookings at once that are each safe alone, only one is taken" {
  with_server(() => {
    open_station()
    _ = add_flight("AB 1", "10:00", 7)
    kind = each("vehicles", "firefighters")
    statuses = tasks.map_index(3, n => book(chief(), "/{kind}/{n + 1}", "09:00", "11:00").status())
    expect statuses.sorted() == [201, 409, 409]
    expect short_flights().is_empty()
  })
}

test "a truck and a firefighter who can each be spared aren't both booked at once" {
  with_server(() => {
    // Either truck will do, but each has its own driver.
    set_level(5, 1, 6000, 400)
    for make in ["panther", "striker"] {
      _ = add_vehicle(make, 6000, 400, [make])
      _ = add_on_day_shift("{make} driver", [make])
    }

    _ = add_flight("AB 1", "10:00", 5)
    callers = [
      (hire("mo", :mechanic), "/vehicles/1"),
      (hire("olga", :watch_officer), "/firefighters/2"),
    ]
    for (_, path) in callers { expect windows_of(path).size == 1 }
    statuses = simulate(only: [], () => {
      tasks.map(callers, ((client, path)) => book(client, path, "09:00", "11:00").status())
    })

    expect statuses.sorted() == [201, 409]
    expect chief().get("/bookings").int_at("items.size") == 1
    expect short_flights().is_empty()
  })
}

test "a retry doesn't book twice, even if a reply is lost" {
  with_server(() => {
    open_station()
    client = chief().with_header("idempotency-key", "k")
    _ = simulate(only: [:lost_reply], () => book(client, "/vehicles/1", "09:00", "11:00"))
    expect book(client, "/vehicles/1", "09:00", "11:00").status() == 201
    expect chief().get("/bookings").int_at("items.size") == 1
  })
}

test "a retry that comes while the booking is being checked gets the same reply" {
  with_server(() => {
    open_station()
    client = chief().with_header("idempotency-key", "k")
    replies = simulate(only: [], () => {
      tasks.map_index(2, _ => book(client, "/vehicles/1", "09:00", "11:00"))
    })

    expect replies.map(reply => reply.status()) == [201, 201]
    for reply in replies {
      expect chief().get("/bookings").json_at("items") == "[{reply.body}]"
    }
  })
}

test "a truck that's removed while its booking is being checked leaves no booking" {
  with_server(() => {
    open_station()
    statuses = simulate(only: [], () => {
      tasks.map_index(2, n => match n {
        0 => book(chief(), "/vehicles/1", "09:00", "11:00").status()
        else => chief().delete("/vehicles/1").status()
      })
    })

    expect statuses == [201, 204] or statuses == [404, 204]
    expect chief().get("/bookings").int_at("items.size") == 0
  })
}
