import ./samples { hours, level, on_duty, station_of, truck }
import ./station { Vehicle }

fn crew(vehicle_id: Int, firefighter_ids: List<Int>) -> Crew {
  Crew { vehicle_id, firefighter_ids }
}

const sample: Station = station_of(
  [truck(9, 2, ["driver", "turret"]), Vehicle { ..truck(4, 1, ["driver"]), away: [hours(8, 9)] }],
  [
    on_duty(["driver", "turret"]),
    Firefighter { qualifications: ["turret"], shifts: [hours(4, 7), hours(0, 4)] },
    Firefighter { ..on_duty(["driver"]), away: [hours(10, 11)] },
  ],
)

test "full crews pass, across shifts that meet" {
  expect inspect(sample, [crew(1, [1, 2]), crew(2, [3])], hours(0, 7)) == level(2, 13, 3)
}

test "a crew fails if it's short, unqualified, unknown or counted twice" {
  crews: List<Crew> = each(
    [crew(1, [1])],
    [crew(1, [2, 1])],
    [crew(2, [4])],
    [crew(3, [1])],
    [crew(1, [1, 1])],
    [crew(1, [1, 2]), crew(2, [1])],
    [crew(2, [1]), crew(2, [3])],
  )
  expect inspect(sample, crews, hours(0, 1)) is none
}

test "a crew fails if its vehicle or a member is missing for part of the time" {
  expect inspect(sample, [crew(1, [1, 2])], hours(0, 8)) is none
  expect inspect(sample, [crew(2, [1])], hours(7, 10)) is none
  expect inspect(sample, [crew(2, [3])], hours(9, 12)) is none
}
