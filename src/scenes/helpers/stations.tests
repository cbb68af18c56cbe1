// Stations that scenes in several files start from. Each needs an empty database, where ids count
// from 1.
import ./requests { add_on_day_shift, add_vehicle, set_level }

// Vehicles 1 to 3 each need one driver, and drivers 1 to 3 are on duty from 06:00 to 18:00.
// Category 7 takes any two of the vehicles, and category 9 takes all three.
pub fn open_station() {
  set_level(7, 2, 12_000, 800)
  set_level(9, 3, 18_000, 1200)
  for n in 1..=3 {
    _ = add_vehicle("Crash {n}", 6000, 400, ["driver"])
    _ = add_on_day_shift("Driver {n}", ["driver"])
  }
}

// Ann is the only driver. Category 1 takes truck F, which is vehicle 1, and category 2 takes truck
// W, which is vehicle 2.
pub fn open_station_with_one_driver() {
  set_level(1, 1, 5000, 800)
  set_level(2, 1, 9000, 100)
  _ = (add_vehicle("F", 6000, 900, ["driver"]), add_vehicle("W", 10_000, 200, ["driver"]))
  _ = add_on_day_shift("Ann", ["driver"])
}
