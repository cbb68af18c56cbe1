// Enters random airports through the routes, and compares the server's answers with the model's.
import json
import random
import tasks
import server/scenarios
import ../audit
import ../logbook
import ../main { with_server }
import ../period { Period }
import ./helpers/replies { created }
import ./helpers/requests { chief }

with scenarios

test "a drawn airport's reports agree with the model" (seed: u32) {
  set_time_limit(120s)
  with_server(() => {
    var rng = random.new(seed)
    entered = logbook.enter_random_airport(chief(), edit rng)
    for _ in 0..6 {
      audit.check_reports(chief(), entered, entered.random_question(edit rng))
    }
  })
}

test "drawn bookings are taken just when the model allows, and leave no flight short" (seed: u32) {
  set_time_limit(120s)
  with_server(() => {
    var rng = random.new(seed)
    var entered = logbook.enter_random_airport(chief(), edit rng)
    short_before = audit.short_flights(chief())
    for _ in 0..10 {
      booking = entered.random_booking(entered.random_question(edit rng), edit rng)
      expected = if entered.book(booking) { 201 } else { 409 }
      expect booking.send(chief()).status() == expected
    }

    expect audit.short_flights(chief()) == short_before

    // New levels can make a booking unsafe, which the reports then have to show.
    entered.set_levels(chief(), edit rng)
    for _ in 0..3 {
      audit.check_reports(chief(), entered, entered.random_question(edit rng))
    }
  })
}

test "with drawn postings, bookings are taken as before and the reports agree with the model" (
  seed: u32,
) {
  set_time_limit(120s)
  with_server(() => {
    var rng = random.new(seed)
    var entered = logbook.enter_random_airport(chief(), edit rng)
    entered.post_crews(chief(), edit rng)
    for _ in 0..4 {
      asked = entered.random_question(edit rng)
      booking = entered.random_booking(asked, edit rng)
      expected = if entered.book(booking) { 201 } else { 409 }
      expect booking.send(chief()).status() == expected
      audit.check_reports(chief(), entered, asked)
    }
  })
}

test "drawn changes are saved just when the model allows, and leave no more flights short" (
  seed: u32,
) {
  set_time_limit(120s)
  with_server(() => {
    var rng = random.new(seed)
    var entered = logbook.enter_random_airport(chief(), edit rng)
    var bookings = Map<Int, logbook.Booking>()
    for _ in 0..8 {
      booking = entered.random_booking(entered.random_question(edit rng), edit rng)
      if entered.book(booking) { bookings[created(booking.send(chief()))] = booking }
    }

    short_before = audit.short_flights(chief())
    for round in 0..6 {
      if round == 2 {
        expect audit.short_flights(chief()) == short_before

        // This can make a booking unsafe. Any time that it then gives up may change which of two
        // flights gets the crews, as canceling it would.
        entered.set_levels(chief(), edit rng)
      }

      for id, edit booking in bookings {
        period = entered.random_change(booking.period, edit rng)
        expected = entered.change(booking, period)
        expect chief().patch("/bookings/{id}", json.encode(period)).status() == expected
        if expected == 200 { booking.period = period }
        expect json.decode<Period>(chief().patch("/bookings/{id}", `{}`).body) == booking.period
      }
    }

    audit.check_reports(chief(), entered, entered.random_question(edit rng))
  })
}

test "drawn bookings that arrive at once are answered as if they came one at a time" (seed: u32) {
  set_time_limit(120s)
  with_server(() => {
    var rng = random.new(seed)
    entered = logbook.enter_random_airport(chief(), edit rng)
    short_before = audit.short_flights(chief())
    wanted = List.filled_by(4, _ => entered.random_booking(logbook.whole_schedule, edit rng))
    answers = tasks.map(wanted, booking => (booking, booking.send(chief()).status()))
    expect audit.fit_some_order(entered, answers)
    expect audit.short_flights(chief()) == short_before
  })
}
