// Which crews are chosen when the flights can't all be covered.
import server/scenarios
import ../main { with_server }
import ./helpers/replies { amounts, periods_in }
import ./helpers/requests {
  add_booking, add_flight, add_on_day_shift, add_vehicle, chief, post_crew, reported, set_level,
  short_flights,
}
import ./helpers/stations { open_station_with_one_driver }
import ./helpers/times { ending, span }

with scenarios

// Both drivers are posted to Big, which is a little too small for the flight at 10:00.
fn open_station_with_big_truck() {
  set_level(7, 1, 12_000, 700)
  big = add_vehicle("Big", 11_500, 800, ["driver", "driver"])
  for n in 1..=2 {
    _ = add_vehicle("Small {n}", 500, 30, ["driver"])
    _ = add_on_day_shift("Driver {n}", ["driver"])
  }

  expect post_crew(chief(), big, [1, 2], "06:00", "18:00").status() == 201
  _ = add_flight("AB 1", "10:00", 7)
}

// Each shortfall of the shift, with the vehicles, water and foam that are missing, as in
// "AB 1 09:45-10:15 0/500/0".
fn all_shortfalls() -> List<Text> {
  reply = chief().get("/shortfalls?{span("06:00", "18:00")}")
  var found = List<Text>()
  for n in 0..reply.int_at("items.size") {
    (number, list) = (reply.text_at("items.{n}.flight.number"), "items.{n}.shortfalls")
    for k, period in periods_in(reply, list) {
      missing = ["vehicles", "water_liters", "foam_liters"].map(
        measure => reply.json_at("{list}.{k}.missing.{measure}")
      )
      found.push("{number} {period} {missing.join("/")}")
    }
  }

  found
}

test "a flight that's a little short keeps the big truck, with or without postings" {
  with_server(() => {
    open_station_with_big_truck()
    expect all_shortfalls() == ["AB 1 09:45-10:15 0/500/0"]
    expect reported("/shortfalls", "shortfalls.0.provided") == [amounts(1, 11_500, 800)]
    expect reported("/shortfalls", "most_moved") == ["0"]

    for id in 1..=2 { expect chief().delete("/postings/{id}").status() == 204 }
    expect all_shortfalls() == ["AB 1 09:45-10:15 0/500/0"]
    expect reported("/assignments", "protection")
      == [amounts(2, 1000, 60), amounts(1, 11_500, 800), amounts(2, 1000, 60)]
  })
}

test "more vehicles are crewed for a flight only if that covers it, or raises its share" {
  with_server(() => {
    open_station_with_big_truck()
    for foam in [700, 0] {
      set_level(7, 2, 12_000, foam)
      expect all_shortfalls() == ["AB 1 09:45-10:15 1/500/0"]
    }

    set_level(7, 2, 1000, 60)
    expect short_flights().is_empty() and reported("/coverage", "most_moved") == ["2"]
  })
}

test "shares are rounded down, and a tie goes to the most water" {
  with_server(() => {
    set_level(7, 1, 10_000, 1000)
    _ = (add_vehicle("X", 9500, 900, ["driver"]), add_vehicle("Y", 9090, 909, ["driver"]))
    _ = add_on_day_shift("Ann", ["driver"])
    _ = add_flight("AB 1", "10:00", 7)
    expect all_shortfalls() == ["AB 1 09:45-10:15 0/500/100"]

    expect chief().patch("/vehicles/2", `{"water_liters":9100,"foam_liters":910}`).status() == 200
    expect all_shortfalls() == ["AB 1 09:45-10:15 0/900/90"]
  })
}

test "a truck that's given back doesn't take the driver from three flights for one" {
  with_server(() => {
    open_station_with_one_driver()
    (usual, booked, missing) = each((1, 2, "0/3000/0"), (2, 1, "0/0/600"))
    service = add_booking("/vehicles/{booked}", "09:00", "13:00", "pump test")
    for n in 1..=3 { _ = add_flight("AB {n}", "10:00", category: usual) }
    _ = add_flight("AB 4", "10:20", category: booked)
    expect all_shortfalls() == ["AB 4 10:05-10:35 {missing}"]

    expect chief().patch(service, ending("10:10")).status() == 200
    expect all_shortfalls() == ["AB 4 10:05-10:15 {missing}"]
    expect chief().delete(service).status() == 204
    expect all_shortfalls() == ["AB 4 10:05-10:15 {missing}"]
  })
}

test "each flight counts, though it shares a level, and the share only breaks a tie" {
  with_server(() => {
    open_station_with_one_driver()
    _ = (add_flight("Foam", "10:00", 1), add_flight("Water 1", "10:00", 2))
    second = add_flight("Water 2", "10:00", 2)
    expect all_shortfalls() == ["Foam 09:45-10:15 0/0/600"]

    expect chief().delete("/flights/{second}").status() == 204
    expect all_shortfalls() == ["Water 1 09:45-10:15 0/3000/0"]
  })
}
