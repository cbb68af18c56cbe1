// Finds the best ways to crew the vehicles at one moment.
//
// Filling the largest vehicle first isn't enough: two small ones may carry more, and the only
// driver may be sitting at a turret. So this searches the sets of vehicles, and for each one
// matches firefighters to seats.
part reseating

import ./choice { preferred, share_of_flights, share_of_level }
import ./demand { Demand }
import ./rules { is_at_least }
import ./station { Crew, Posting, Protection, ReadyFirefighter, ReadyVehicle }

pub data Lineup { crews: List<Crew>, protection: Protection }

// Returns lineups that include the best one to `choose` for any flights whose levels are among
// `station_levels`, and can all be met. There's always at least one.
pub fn best_lineups(
  vehicles: [ReadyVehicle],
  firefighters: [ReadyFirefighter],
  station_levels: [Protection],
) -> List<Lineup> {
  Search.new(vehicles, firefighters, station_levels).run()
}

// The same, for any flights whose levels can't all be met, and whose highest needs are `needed`.
// That's all that a share depends on. `lineups` come from `best_lineups`.
pub fn nearest_lineups(
  vehicles: [ReadyVehicle],
  firefighters: [ReadyFirefighter],
  lineups: [Lineup],
  station_levels: [Protection],
  needed: Protection,
) -> List<Lineup> {
  search = Search.new(vehicles, firefighters, station_levels.filter(level => needed.meets(level)))
  Search { ..search, most_trucks: most_crewed(lineups), needed }.run()
}

fn most_crewed(lineups: [Lineup]) -> Int {
  lineups.map(lineup => lineup.crews.size).max() else panic("there's always a lineup")
}

// Returns the lineup that meets the levels of the most flights. Ties go to the highest share of
// what they require, and then to the most vehicles, then water, then foam.
pub fn choose(lineups: [Lineup], demand: Demand) -> read Lineup {
  claim result == preferred(lineups, demand.flight_levels())

  // No level goes unmet if some lineup would have met them all.
  claim if any lineup in lineups {
    every level in demand.flight_levels() { is_at_least(lineup.protection, level) }
  } {
    every level in demand.flight_levels() { is_at_least(result.protection, level) }
  }

  needed = demand.highest()
  prove every has: Protection {
    if is_at_least(has, Protection {}) {
      share_of_flights(has, demand.flight_levels()) == share_of_level(has, needed)
    }
  } by {
    choice.highest_needs_set_the_share(has, demand.flight_levels())
  }

  lineups.max_by(lineup => {
    has = lineup.protection
    (demand.flights_met_by(has), has.share_of_level(needed), tie_break(has))
  }) else panic("there's always a lineup, even if it has no crews")
}

fn tie_break(has: Protection) -> (Int, Int, Int) {
  (has.vehicles, has.water_liters, has.foam_liters)
}

// The search refers to trucks and firefighters by their positions in its lists. It prefers a
// higher share of `needed`.
type Search {
  trucks: List<Truck>,
  firefighter_ids: List<Int>,
  most_trucks: Int,
  station_levels: List<Protection>,
  needed: Protection = Protection {},
}

// `qualified` has the firefighters who could take each seat.
type Truck { vehicle: ReadyVehicle, qualified: List<List<Size>> }
type Post { truck: Size, seat: Size }

// Some trucks with every seat filled. `posts` says where each firefighter sits.
type Seating { posts: List<Post?>, trucks: List<Size> = [], protection: Protection = Protection {} }

fn Search.new(
  vehicles: [ReadyVehicle],
  firefighters: [ReadyFirefighter],
  station_levels: [Protection],
) -> Search {
  firefighter_ids = firefighters.map(firefighter => firefighter.id)
  var holders = Map<Text, List<Size>>()
  for position, firefighter in firefighters {
    for qualification in firefighter.qualifications {
      holders.get_or_insert(qualification, []).push_unique(position)
    }
  }

  var trucks = List<Truck>()
  for vehicle in vehicles {
    qualified = vehicle.seats.map(seat => copy holders.get_or_insert(seat, []))
    trucks.push(Truck { vehicle, qualified })
  }

  // Large trucks come first, since a good lineup that's found early rules out more of the rest.
  trucks.sort_by(
    truck => (-truck.vehicle.water_liters, -truck.vehicle.foam_liters, truck.vehicle.id)
  )

  var most_trucks =
    how_many_fit(trucks.map(truck => truck.vehicle.seats.size), firefighter_ids.size)
  for qualification, people in holders {
    seat_counts = trucks.map(truck => seats_for(truck.vehicle, qualification))
    most_trucks = min(most_trucks, how_many_fit(seat_counts, people.size))
  }

  Search { trucks, firefighter_ids, most_trucks, station_levels }
}

// Returns the most trucks that this many people could fill, given each truck's number of seats.
fn how_many_fit(seat_counts: [Int], people: Int) -> Int {
  var seats = 0
  for filled, count in seat_counts.sorted() {
    seats += count
    if seats > people { return filled }
  }

  seat_counts.size
}

fn Search.run(self) -> List<Lineup> {
  var best = List<Lineup>()
  nobody = Seating { posts: List.filled(@firefighter_ids.size, none) }
  @extend(nobody, List.filled_by(@trucks.size, truck => truck), edit best)
  best
}

// Adds to `best` the lineups that have the trucks of `seating` and any of `candidates`.
fn Search.extend(self, seating: Seating, candidates: [Size], edit best: List<Lineup>) {
  var larger = Map<Size, Seating>()
  for truck in candidates { larger[truck] = @with_truck(seating, truck) else continue }

  var possible = larger.keys()
  if possible.is_empty() and not @is_matched(best, seating.protection) {
    found = [@lineup(seating)]
    best.retain(lineup => not @is_matched(found, lineup.protection))
    best.extend(found)
  }

  while not possible.is_empty() {
    if @is_matched(best, @upper_bound(seating, possible)) { return }
    next = possible.remove(0)

    // allow(may-not-terminate): each call has fewer candidates.
    @extend(larger[next], possible, edit best)

    // The lineups that remain leave `next` idle, so they needn't try a truck that it could replace.
    possible.retain(truck => not can_replace(@trucks[next].vehicle, @trucks[truck].vehicle))
  }
}

// Whether `one` carries at least as much as `other`, and could be filled from its crew.
fn can_replace(one: ReadyVehicle, other: ReadyVehicle) -> Bool {
  one.water_liters >= other.water_liters
    and one.foam_liters >= other.foam_liters
    and one.seats.all(seat => seats_for(one, seat) <= seats_for(other, seat))
}

fn seats_for(vehicle: ReadyVehicle, qualification: Str) -> Int {
  vehicle.seats.count(seat => seat == qualification)
}

// Whether one of `lineups` meets every level that `protection` does, and wouldn't lose a tie to it.
fn Search.is_matched(self, lineups: [Lineup], protection: Protection) -> Bool {
  met = @station_levels.filter(level => protection.meets(level))
  rank = @rank(protection)
  lineups.any(lineup => {
    @rank(lineup.protection) >= rank and met.all(level => lineup.protection.meets(level))
  })
}

fn Search.rank(self, has: Protection) -> (Int, (Int, Int, Int)) {
  (has.share_of_level(@needed), tie_break(has))
}

// Adding some of `candidates` to `seating` can't give more than this.
fn Search.upper_bound(self, seating: Seating, candidates: [Size]) -> Protection {
  @with_largest(seating, candidates, min(@most_trucks - seating.trucks.size, candidates.size))
}

// What `seating` would provide with `room` more trucks, if they had the candidates' largest tanks.
fn Search.with_largest(self, seating: Seating, candidates: [Size], room: Int) -> Protection {
  water = candidates.map(truck => @trucks[truck].vehicle.water_liters).sorted()
  foam = candidates.map(truck => @trucks[truck].vehicle.foam_liters).sorted()
  Protection {
    vehicles: seating.protection.vehicles + room,
    water_liters: seating.protection.water_liters + water.last_items(room).sum(),
    foam_liters: seating.protection.foam_liters + foam.last_items(room).sum(),
  }
}

// Returns none if the truck can't be crewed as well as the others, however people are moved.
fn Search.with_truck(self, seating: Seating, truck: Size) -> Seating? {
  if not @has_people_for(seating, truck) { return none }

  var posts = copy seating.posts
  for seat in 0..@trucks[truck].qualified.size {
    var asked = List.filled(posts.size, false)
    if not @fill(Post { truck, seat }, edit posts, edit asked) { return none }
  }

  @seated(seating, truck, posts)
}

// A match that fails is the slow kind, so first see whether there are enough people at all.
fn Search.has_people_for(self, seating: Seating, truck: Size) -> Bool {
  seating.trucks.size != @most_trucks
    and seating.posts.count(post => post is none) >= @trucks[truck].qualified.size
}

// Returns `seating` with one more truck, whose crew is in `posts`.
fn Search.seated(self, seating: Seating, truck: Size, take posts: List<Post?>) -> Seating {
  vehicle = @trucks[truck].vehicle
  Seating {
    posts,
    trucks: seating.trucks + [truck],
    protection: seating.protection.plus_vehicle(vehicle.water_liters, vehicle.foam_liters),
  }
}

// Gives `post` to someone who is free, or else to someone whose own seat can be filled in turn.
// This is the augmenting path of a bipartite matching.
fn Search.fill(self, post: Post, edit posts: List<Post?>, edit asked: List<Bool>) -> Bool {
  qualified = @trucks[post.truck].qualified[post.seat]
  if qualified.first_where(person => posts[person] is none) is some(free) {
    posts[free] = post
    return true
  }

  for person in qualified {
    if asked[person] { continue }
    asked[person] = true

    // allow(may-not-terminate): each call has one more person marked as asked.
    if posts[person] is some(vacated) and @fill(vacated, edit posts, edit asked) {
      posts[person] = post
      return true
    }
  }

  false
}

fn Search.lineup(self, seating: Seating) -> Lineup {
  crews = seating.trucks.map(truck => {
    firefighter_ids = List.filled_by(@trucks[truck].qualified.size, seat => {
      person = seating.posts.find(Post { truck, seat }) else panic("a seating has no empty seat")
      @firefighter_ids[person]
    })

    Crew { vehicle_id: @trucks[truck].vehicle.id, firefighter_ids }
  })

  Lineup { crews: crews.sorted_by(crew => crew.vehicle_id), protection: seating.protection }
}
