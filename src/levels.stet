// The protection that the chief requires for each category of aircraft.
import json { Json }
import sql { Row }
import server/db { Tx }
import server/http { SignedIn }
import server/row
import server/verbs { Verbs }
import ./access { Chief }
import ./inputs { Category, Liters }

pub fn add_routes(edit router: http.Router<Text>) {
  router.read("GET /levels", list_levels)
  router.change("PUT /levels/:category", set_level)
}

type VehicleCount = Int where 0 <= it <= 100
type MinutesBefore = Int where 0 <= it <= 1440

// A standby period doesn't include its end, so with 0 it would miss the flight's own time.
type MinutesAfter = Int where 1 <= it <= 1440

data Requirement is Json {
  vehicles: VehicleCount,
  water_liters: Liters,
  foam_liters: Liters,
  standby_minutes_before: MinutesBefore,
  standby_minutes_after: MinutesAfter,
}

pub data Level is Json, Row {
  category: Category,
  vehicles: VehicleCount,
  water_liters: Liters,
  foam_liters: Liters,
  standby_minutes_before: MinutesBefore,
  standby_minutes_after: MinutesAfter,
}

data Listed is Json { items: List<Level> }

fn list_levels(_: SignedIn<Text>) -> Listed {
  Listed { items: db.all<Level>("select * from {access.levels()} order by category") }
}

fn set_level(chief: Chief, edit tx: Tx, category: Category, new: Requirement) -> Level {
  row.required(tx.execute_one<Level>("""
    insert into {access.levels_for(chief)}
      (category, vehicles, water_liters, foam_liters, standby_minutes_before, standby_minutes_after)
    values ({category}, {new.vehicles}, {new.water_liters}, {new.foam_liters},
      {new.standby_minutes_before}, {new.standby_minutes_after})
    on conflict (category) do update set
      vehicles = excluded.vehicles,
      water_liters = excluded.water_liters,
      foam_liters = excluded.foam_liters,
      standby_minutes_before = excluded.standby_minutes_before,
      standby_minutes_after = excluded.standby_minutes_after
    returning *
    """))
}
