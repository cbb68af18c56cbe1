// What the searches have in common: the trucks and the people to choose from, and who sits where.
part of crewing

// The searches refer to trucks and firefighters by their positions in these lists. No more than
// `most_trucks` can be crewed at once.
type Pool { trucks: List<Truck>, firefighter_ids: List<Int>, most_trucks: Int }

// `qualified` has the firefighters who could take each seat.
type Truck { vehicle: ReadyVehicle, qualified: List<List<Size>> }
type Seat { truck: Size, number: Size }

// Some trucks with every seat filled. `seat_of` says where each firefighter sits.
type Seating {
  seat_of: List<Seat?>,
  trucks: List<Size> = [],
  protection: Protection = Protection {},
}

// `known_most` is the most trucks that can be crewed at once, if an earlier search has found that.
// It rules out more than counting seats does.
fn Pool.new(
  vehicles: [ReadyVehicle],
  firefighters: [ReadyFirefighter],
  known_most: Int? = none,
) -> Pool {
  firefighter_ids = firefighters.map(firefighter => firefighter.id)
  var holders = Map<Text, List<Size>>()
  for position, firefighter in firefighters {
    for qualification in firefighter.qualifications {
      holders.get_or_insert(qualification, []).push_unique(position)
    }
  }

  var trucks = List<Truck>()
  for vehicle in vehicles {
    qualified = vehicle.seats.map(seat => copy holders.get_or_insert(seat, []))
    trucks.push(Truck { vehicle, qualified })
  }

  // Large trucks come first, since a good lineup that's found early rules out more of the rest.
  trucks.sort_by(
    truck => (-truck.vehicle.water_liters, -truck.vehicle.foam_liters, truck.vehicle.id)
  )

  most_trucks = known_most else most_by_counting_seats(vehicles, firefighters.size, holders)
  Pool { trucks, firefighter_ids, most_trucks }
}

// There have to be enough people for the seats, both in all and for each qualification.
fn most_by_counting_seats(
  vehicles: [ReadyVehicle],
  people: Int,
  holders: Map<Text, List<Size>>,
) -> Int {
  var most = how_many_fit(vehicles.map(vehicle => vehicle.seats.size), people)
  for qualification, qualified in holders {
    seat_counts = vehicles.map(vehicle => seats_for(vehicle, qualification))
    most = min(most, how_many_fit(seat_counts, qualified.size))
  }

  most
}

// Returns the most trucks that this many people could fill, given each truck's number of seats.
fn how_many_fit(seat_counts: [Int], people: Int) -> Int {
  var seats = 0
  for filled, count in seat_counts.sorted() {
    seats += count
    if seats > people { return filled }
  }

  seat_counts.size
}

fn seats_for(vehicle: ReadyVehicle, qualification: Str) -> Int {
  vehicle.seats.count(seat => seat == qualification)
}

// Whether `one` carries at least as much as `other`, and could be filled from its crew.
fn can_replace(one: ReadyVehicle, other: ReadyVehicle) -> Bool {
  one.water_liters >= other.water_liters
    and one.foam_liters >= other.foam_liters
    and one.seats.all(seat => seats_for(one, seat) <= seats_for(other, seat))
}

fn Pool.empty_seating(self) -> Seating {
  Seating { seat_of: List.filled(@firefighter_ids.size, none) }
}

// What `seating` would provide with `room` more trucks, if they had the candidates' largest tanks.
fn Pool.with_largest(self, seating: Seating, candidates: [Size], room: Int) -> Protection {
  water = candidates.map(truck => @trucks[truck].vehicle.water_liters).sorted()
  foam = candidates.map(truck => @trucks[truck].vehicle.foam_liters).sorted()
  Protection {
    vehicles: seating.protection.vehicles + room,
    water_liters: seating.protection.water_liters + water.last_items(room).sum(),
    foam_liters: seating.protection.foam_liters + foam.last_items(room).sum(),
  }
}

// Returns none if the truck can't be crewed as well as the others, however people are moved.
fn Pool.with_truck(self, seating: Seating, truck: Size) -> Seating? {
  if not @has_people_for(seating, truck) { return none }

  var seat_of = copy seating.seat_of
  for number in 0..@trucks[truck].qualified.size {
    var asked = List.filled(seat_of.size, false)
    if not @fill(Seat { truck, number }, edit seat_of, edit asked) { return none }
  }

  @seated(seating, truck, seat_of)
}

// A match that fails is the slow kind, so first see whether there are enough people at all.
fn Pool.has_people_for(self, seating: Seating, truck: Size) -> Bool {
  seating.trucks.size != @most_trucks
    and seating.seat_of.count(seat => seat is none) >= @trucks[truck].qualified.size
}

// Returns `seating` with one more truck, whose crew is in `seat_of`.
fn Pool.seated(self, seating: Seating, truck: Size, take seat_of: List<Seat?>) -> Seating {
  vehicle = @trucks[truck].vehicle
  Seating {
    seat_of,
    trucks: seating.trucks + [truck],
    protection: seating.protection.plus_vehicle(vehicle.water_liters, vehicle.foam_liters),
  }
}

// Gives `seat` to someone who is free, or else to someone whose own seat can be filled in turn.
// This is the augmenting path of a bipartite matching.
fn Pool.fill(self, seat: Seat, edit seat_of: List<Seat?>, edit asked: List<Bool>) -> Bool {
  qualified = @trucks[seat.truck].qualified[seat.number]
  if qualified.first_where(person => seat_of[person] is none) is some(free) {
    seat_of[free] = seat
    return true
  }

  for person in qualified {
    if asked[person] { continue }
    asked[person] = true

    // allow(may-not-terminate): each call has one more person marked as asked.
    if seat_of[person] is some(vacated) and @fill(vacated, edit seat_of, edit asked) {
      seat_of[person] = seat
      return true
    }
  }

  false
}

fn Pool.lineup(self, seating: Seating) -> Lineup {
  crews = seating.trucks.map(truck => {
    firefighter_ids = List.filled_by(@trucks[truck].qualified.size, number => {
      person =
        seating.seat_of.find(Seat { truck, number }) else panic("a seating has no empty seat")
      @firefighter_ids[person]
    })

    Crew { vehicle_id: @trucks[truck].vehicle.id, firefighter_ids }
  })

  Lineup { crews: crews.sorted_by(crew => crew.vehicle_id), protection: seating.protection }
}
