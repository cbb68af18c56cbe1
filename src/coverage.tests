import random
import ./samples {
  achievable, can_cover_all, falls_in, hour, hours, is_enough, level, on_duty, random_flights,
  random_period, random_postings, random_station, station_of, truck,
}
import ./station { Vehicle }

const two_trucks: Station = station_of(
  [truck(6, 2, ["driver"]), Vehicle { ..truck(4, 1, ["driver"]), away: [hours(4, 5)] }],
  [on_duty(["driver"]), on_duty(["driver"])],
)

test "an outage in the middle of a standby period is a shortfall, by any one measure" {
  required = each(level(2, 0, 0), level(1, 7, 0), level(1, 0, 3))
  expect assess(two_trucks, [], [Flight { standby: hours(3, 7), required }], hours(6, 9)) == [
    Finding {
      position: 0,
      lowest: level(1, 6, 2),
      most_moved: 0,
      shortfalls: [Shortfall { period: hours(4, 5), provided: level(1, 6, 2) }],
    },
  ]
}

test "exactly enough is enough, and a standby period may meet an outage" {
  flights = [hours(3, 4), hours(5, 6), hours(9, 10)].map(standby => Flight {
    standby,
    required: level(2, 10, 3),
  })

  expect assess(two_trucks, [], flights, hours(0, 9))
      .map(finding => (finding.position, finding.shortfalls.size))
    == [(0, 0), (1, 0)]
}

test "shortfalls agree with the model" (seed: u32) {
  var rng = random.new(seed)
  (given, flights) = (random_station(edit rng), random_flights(edit rng))
  for finding in assess(given, [], flights, random_period(edit rng)) {
    flight = flights[finding.position]
    for n in 0..12 {
      is_short = falls_in(finding.shortfalls.map(shortfall => shortfall.period), hour(n))
      if not falls_in([flight.standby], hour(n)) or can_cover_all(given, flights, hour(n)) {
        expect not is_short
      } else if not achievable(given, hour(n)).any(has => is_enough(has, flight.required)) {
        expect is_short
      }
    }
  }
}

test "postings change no shortfall, nor where one is divided" (seed: u32) {
  var rng = random.new(seed)
  (given, flights) = (random_station(edit rng), random_flights(edit rng))
  posted = assess(given, random_postings(given, edit rng), flights, hours(0, 12))
  expect posted.map(finding => copy finding.shortfalls)
    == assess(given, [], flights, hours(0, 12)).map(finding => copy finding.shortfalls)
}
