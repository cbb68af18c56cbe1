// Posting firefighters to vehicles, and when they are moved.
import json
import sql
import tasks
import server/db { Schema }
import server/scenarios
import ../database
import ../main { with_server, with_old_database }
import ./helpers/replies { amounts, created, expect_refusal, ints_in, periods_in }
import ./helpers/requests {
  add_firefighter, add_flight, add_on_day_shift, add_vehicle, book, chief, crews_of_the_day, hire,
  post_crew, post_outage, reported, set_level, short_flights, windows_of,
}
import ./helpers/stations { open_station_with_one_driver }
import ./helpers/times { at, ending, span, starting }

with scenarios

// `open_posted_station` checks that its records get these ids.
const crash_1 = 1
const crash_2 = 2
const reserve = 3
const ada = 1
const ben = 2
const cal = 3
const dee = 4
const eve = 5

// Ada and Ben are posted to Crash 1, and Cal and Dee to Crash 2. The flight at 09:00 takes one
// vehicle, and the one at 10:00 takes two.
fn open_posted_station() {
  set_level(5, 1, 5000, 300)
  set_level(7, 2, 12_000, 700)
  set_level(9, 3, 24_000, 1400)
  expect add_vehicle("Crash 1", 9000, 600, ["driver", "turret"]) == crash_1
  expect add_vehicle("Crash 2", 6000, 400, ["driver", "turret"]) == crash_2
  expect add_vehicle("Reserve", 12_000, 800, ["driver", "turret"]) == reserve
  expect add_on_day_shift("Ada", ["driver"]) == ada
  expect add_on_day_shift("Ben", ["turret"]) == ben
  expect add_on_day_shift("Cal", ["driver"]) == cal
  expect add_on_day_shift("Dee", ["driver", "turret"]) == dee
  expect add_on_day_shift("Eve", ["turret"]) == eve

  expect post_crew(chief(), crash_1, [ada, ben], "06:00", "18:00").status() == 201
  expect post_crew(chief(), crash_2, [cal, dee], "06:00", "18:00").status() == 201
  _ = (add_flight("AB 5", "09:00", 5), add_flight("AB 7", "10:00", 7))
}

fn everyone_posted() -> List<Int> { ints_in(chief().get("/postings"), "firefighter_id") }

fn one_move(firefighter: Int, from: Int, to: Int) -> Text {
  move = json.object()
    .put("firefighter_id", firefighter)
    .put("from_vehicle_id", from)
    .put("to_vehicle_id", to)
  "[{move.finish()}]"
}

// ## Keeping postings

test "a crew is posted all or none, and their postings may meet but not overlap" {
  with_server(() => {
    open_posted_station()
    officer = hire("olga", :watch_officer)
    early = post_crew(officer, reserve, [eve, ada], "17:00", "19:00")
    expect_refusal(early, "already_posted", "Ada (firefighter 1) is already posted in that period.")
    expect everyone_posted() == [ada, ben, cal, dee]

    saved = post_crew(officer, reserve, [eve, ada], "18:00", "19:00")
    expect saved.status() == 201 and ints_in(saved, "firefighter_id") == [eve, ada]
    id = saved.int_at("items.1.id")
    expect saved.json_at("items.1")
      == json.object()
        .put("id", id)
        .put("vehicle_id", reserve)
        .put("firefighter_id", ada)
        .put("starts_at", at("18:00"))
        .put("ends_at", at("19:00"))
        .finish()
    expect officer.get("/postings?from={at("18:00")}").json_at("items") == saved.json_at("items")

    sooner = starting("17:59")
    expect_refusal(officer.patch("/postings/{id}", sooner), "already_posted", "Ada")
    expect officer.patch("/postings/{id}", ending("18:00")).status() == 400
    expect officer.patch("/postings/{id}", `{"vehicle_id":1}`).status() == 400
    expect officer.patch("/postings/{id}", `{"ends_at":"2099-01-01T00:00:00Z"}`).status() == 200
    expect ints_in(officer.get("/postings?from=2098-01-01T00:00:00Z"), "id") == [id]
    expect officer.delete("/postings/{id}").status() == 204
    expect officer.delete("/postings/{id}").status() == 404
    expect officer.patch("/postings/{id}", sooner).status() == 404
  })
}

test "a posting needs a watch officer, a period, and people who are known and qualified" {
  with_server(() => {
    open_posted_station()
    (mechanic, flo) = (hire("mo", :mechanic), add_firefighter("Flo", ["hose"]))
    unqualified = post_crew(chief(), reserve, [ada, flo], "17:00", "19:00")
    expect_refusal(unqualified, "not_qualified", "Flo")
    expect post_crew(chief(), 99, [eve], "18:00", "19:00").status() == 404
    expect post_crew(chief(), reserve, [eve, flo, 99], "18:00", "19:00").status() == 404
    expect post_crew(chief(), reserve, [], "18:00", "19:00").status() == 400
    expect post_crew(chief(), reserve, [eve, eve], "18:00", "19:00").status() == 400
    expect post_crew(chief(), reserve, [eve], "18:00", "18:00").status() == 400
    expect post_crew(mechanic, reserve, [eve], "18:00", "19:00").status() == 403
    expect ints_in(mechanic.get("/postings"), "firefighter_id") == [ada, ben, cal, dee]
  })
}

test "a posting's new times aren't checked for qualifications" {
  with_server(() => {
    open_station_with_one_driver()
    id = post_crew(chief(), 1, [1], "06:00", "12:00").int_at("items.0.id")
    expect chief().patch("/firefighters/1", `{"qualifications":["hose"]}`).status() == 200
    expect chief().patch("/postings/{id}", ending("13:00")).status() == 200

    refused = post_crew(chief(), 1, [1], "13:00", "14:00")
    expect refused.status() == 409 and refused.text_at("code") == "not_qualified"
    expect refused.text_at("error")
      == "Ann (firefighter 1) isn't qualified for any of that vehicle's seats."
  })
}

test "up to 100 people are posted at a time, however few seats there are" {
  with_server(() => {
    vehicle = add_vehicle("Crash 1", 1, 1, ["driver"])
    crew = List.filled_by(101, n => add_firefighter("Driver {n}", ["driver"]))
    expect post_crew(chief(), vehicle, crew, "06:00", "18:00").status() == 400
    expect post_crew(chief(), vehicle, crew[1..], "06:00", "18:00").int_at("items.size") == 100
  })
}

test "of two postings at once only one is taken, and each goes with its vehicle or firefighter" {
  with_server(() => {
    open_posted_station()
    replies = simulate(only: [], () => {
      tasks.map([crash_1, reserve], vehicle => post_crew(chief(), vehicle, [eve], "08:00", "09:00"))
    }).sorted_by(reply => reply.status())

    expect replies[0].status() == 201
    expect_refusal(replies[1], "already_posted", "Eve")

    expect chief().delete("/vehicles/{crash_2}").status() == 204
    expect chief().delete("/firefighters/{eve}").status() == 204
    expect everyone_posted() == [ada, ben]
  })
}

test "a database from before postings keeps its records" {
  inserts: Sql = """
    insert into vehicle values (1, 'Crash 1', 6000, 400, array['driver']);
    insert into firefighter values (1, 'Ada', array['driver'])
    """
  with_old_database(database.Migrations.steps[..10], inserts, () => {
    expect chief().get("/firefighters").text_at("items.0.name") == "Ada"
    expect post_crew(chief(), 1, [1], "06:00", "18:00").status() == 201
  })
}

// ## Crews and moves

test "posted crews stay put, though the reserve carries more" {
  with_server(() => {
    open_posted_station()
    expect crews_of_the_day() == ["06:00-18:00 1:AB 2:CD"]
    expect reported("/assignments", "protection") == [amounts(2, 15_000, 1000)]
    expect reported("/assignments", "moves") == ["[]"]
    expect reported("/coverage", "lowest") == List.filled(2, amounts(2, 15_000, 1000))
    expect reported("/coverage", "most_moved") == ["0", "0"] and short_flights().is_empty()

    for id in 1..=4 { expect chief().delete("/postings/{id}").status() == 204 }
    expect reported("/assignments", "protection") == [amounts(2, 21_000, 1400)]
  })
}

test "windows can be limited to the times when few enough people would be moved" {
  with_server(() => {
    open_posted_station()
    training = "/firefighters/{ada}"
    expect windows_of(training) == ["06:00-18:00"]
    expect windows_of(training, "&max_moves=1") == ["06:00-18:00"]
    expect windows_of(training, "&max_moves=0") == ["06:00-09:45", "10:15-18:00"]
    expect windows_of(training, "&max_moves=0&minutes=240") == ["10:15-18:00"]

    service = "/vehicles/{crash_1}/windows?{span("06:00", "18:00")}"
    expect periods_in(chief().get("{service}&max_moves=0")) == ["06:00-18:00"]
    for limit in ["-1", "0.5", ""] {
      expect chief().get("{service}&max_moves={limit}").status() == 400
    }
  })
}

test "one person is moved, and only while a flight needs it" {
  with_server(() => {
    open_posted_station()
    _ = created(book(chief(), "/firefighters/{ada}", "08:00", "11:00"))

    // Moving Dee in place of Cal would be as good.
    expect crews_of_the_day() == [
      "06:00-08:00 1:AB 2:CD",
      "08:00-09:45 2:CD",
      "09:45-10:15 1:CB 2:DE",
      "10:15-11:00 2:CD",
      "11:00-18:00 1:AB 2:CD",
    ]
    expect reported("/assignments", "moves")
      == ["[]", "[]", one_move(cal, crash_2, crash_1), "[]", "[]"]
    expect reported("/coverage", "most_moved") == ["0", "1"] and short_flights().is_empty()
  })
}

test "a crew takes the reserve with no move if their truck is broken, or has no seat for them" {
  with_server(() => {
    open_posted_station()
    outage = created(post_outage(chief(), crash_1, "08:00"))
    expect chief().patch("/outages/{outage}", ending("11:00")).status() == 200
    expect crews_of_the_day()
      == ["06:00-08:00 1:AB 2:CD", "08:00-11:00 2:CD 3:AB", "11:00-18:00 1:AB 2:CD"]
    expect reported("/assignments", "protection")[1] == amounts(2, 18_000, 1200)
    expect reported("/assignments", "moves") == ["[]", "[]", "[]"]

    expect chief().patch("/vehicles/{crash_1}", `{"seats":["hose"]}`).status() == 200
    expect everyone_posted() == [ada, ben, cal, dee]
    expect crews_of_the_day() == ["06:00-18:00 2:CD 3:AB"]
    expect reported("/assignments", "moves") == ["[]"]
  })
}

test "a flight that's short anyway gets the most protection, with the fewest moves" {
  with_server(() => {
    open_posted_station()
    _ = add_flight("AB 9", "12:00", 9)
    expect crews_of_the_day()
      == ["06:00-11:45 1:AB 2:CD", "11:45-12:15 1:AB 3:CE", "12:15-18:00 1:AB 2:CD"]
    expect reported("/assignments", "moves") == ["[]", one_move(cal, crash_2, reserve), "[]"]
    expect reported("/shortfalls", "shortfalls.0.provided") == [amounts(2, 21_000, 1400)]
    expect reported("/shortfalls", "shortfalls.0.missing") == [amounts(1, 3000, 0)]
    expect reported("/shortfalls", "most_moved") == ["1"]
  })
}
