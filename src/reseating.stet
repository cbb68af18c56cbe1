// Finds the crews that move the fewest people from the vehicles that they're posted to.
//
// This searches the sets of vehicles too, and seats each one by a minimum-cost matching.
part of crewing

// Of the crews that provide at least `goal`, returns those that move the fewest people. Ties go to
// the most vehicles, water and foam, and then to the most people on their own vehicle. `postings`
// are those in force. `lineups` come from `best_lineups`, and some crews have to reach the goal.
pub fn least_moved(
  vehicles: [ReadyVehicle],
  firefighters: [ReadyFirefighter],
  lineups: [Lineup],
  postings: [Posting],
  goal: Protection,
) -> List<Crew> {
  pool = Pool(vehicles, firefighters, known_most: most_crewed(lineups))
  reseating = Reseating.new(pool, postings, goal)

  // Usually nobody has to move, and that limit rules out most sets of vehicles.
  for max_moves in [0, postings.size] {
    var best = Best { max_moves }
    reseating.extend(reseating.empty_plan(), reseating.own_riders.keys(), edit best)
    if best.plan is some(plan) { return reseating.pool.lineup(plan.seating).crews }
  }

  panic("no crews reach the goal")
}

// `homes` has the truck that each firefighter is posted to. `own_riders` has each truck that can be
// crewed at all, with the most seats that its own people can fill.
type Reseating {
  pool: Pool,
  homes: List<Size?>,
  goal: Protection,
  own_riders: Map<Size, Int> = Map(),
}

// A seating, with how many of its people are on another truck than their own, and on their own.
type Plan { seating: Seating, moved: Int = 0, at_home: Int = 0 }

// The best plan so far. No plan that moves more than `max_moves` people is wanted.
type Best { max_moves: Int, plan: Plan? = none }

fn Reseating.new(take pool: Pool, postings: [Posting], goal: Protection) -> Reseating {
  posted_to = Map.of(postings, posting => (posting.firefighter_id, posting.vehicle_id))
  homes: List<Size?> = pool.firefighter_ids.map(id => {
    vehicle_id = try posted_to.get(id)
    pool.trucks.find_where(truck => truck.vehicle.id == vehicle_id)
  })

  var made = Reseating { pool, homes, goal }
  for truck in 0..made.pool.trucks.size {
    alone = made.with_truck(made.empty_plan(), truck) else continue
    made.own_riders[truck] = alone.at_home
  }

  made
}

fn Reseating.empty_plan(self) -> Plan { Plan { seating: @pool.empty_seating() } }

// Replaces `best` with any better plan that has the trucks of `plan` and some of `candidates`. The
// first that's found wins a tie, in an order that doesn't depend on the goal. So crews that are
// already enough for a flight don't change when its standby begins.
fn Reseating.extend(self, plan: Plan, candidates: [Size], edit best: Best) {
  if @would_win(plan.moved, plan.seating.protection, plan.at_home, best) {
    best = Best { max_moves: plan.moved, plan }
  }

  if not @could_win(plan, candidates, List.filled(candidates.size, 0), best) { return }

  var larger = Map<Size, Plan>()
  for truck in candidates {
    next = @with_truck(plan, truck) else continue
    if next.moved <= best.max_moves { larger[truck] = next }
  }

  var possible = larger.keys()
  while not possible.is_empty() {
    // Trucks only compete for people, so together they add at least the moves that each adds alone.
    added_moves = possible.map(truck => larger[truck].moved - plan.moved)
    if not @could_win(plan, possible, added_moves, best) { return }
    next = possible.remove(0)

    // allow(may-not-terminate): each call has fewer candidates.
    @extend(larger[next], possible, edit best)

    // The plans that remain leave `next` idle. It could replace a truck that nobody is posted to.
    idle = @pool.trucks[next].vehicle
    possible.retain(
      truck => @own_riders[truck] > 0 or not can_replace(idle, @pool.trucks[truck].vehicle)
    )
  }
}

fn Reseating.would_win(self, moved: Int, protection: Protection, at_home: Int, best: Best) -> Bool {
  if moved > best.max_moves or not protection.meets(@goal) { return false }
  rival = best.plan else return true
  (-moved, tie_break(protection), at_home)
    > (-rival.moved, tie_break(rival.seating.protection), rival.at_home)
}

// Returns false only if `plan` can't win by adding some of `candidates`, with as many moves as are
// allowed or with fewer. `added_moves` has the least that each would add.
fn Reseating.could_win(
  self,
  plan: Plan,
  candidates: [Size],
  added_moves: [Int],
  best: Best,
) -> Bool {
  // A seat that a truck's own people can't fill takes someone who is unposted, or else a move.
  crewed = plan.seating.trucks
  unposted_left = @homes.count(home => home is none) - crewed.sum(truck => @vacancies(truck))
  vacancies = candidates.map(truck => @vacancies(truck))
  own_riders = candidates.map(truck => @own_riders[truck]).sorted()

  for moves in max(best.max_moves - 1, plan.moved)..=best.max_moves {
    room = min(
      @pool.most_trucks - crewed.size,
      min(
        how_many_fit(added_moves, moves - plan.moved),
        how_many_fit(vacancies, unposted_left + moves),
      ),
    )
    protection = @pool.with_largest(plan.seating, candidates, room)
    at_home = crewed.sum(truck => @own_riders[truck]) + own_riders.last_items(room).sum()
    if @would_win(moves, protection, at_home, best) { return true }
  }

  false
}

fn Reseating.vacancies(self, truck: Size) -> Int {
  @pool.trucks[truck].qualified.size - @own_riders[truck]
}

// Returns the cheapest way to crew this truck as well as the others, if there's any.
fn Reseating.with_truck(self, plan: Plan, truck: Size) -> Plan? {
  if not @pool.has_people_for(plan.seating, truck) { return none }

  var seat_of = copy plan.seating.seat_of
  for number in 0..@pool.trucks[truck].qualified.size {
    if not @fill(Seat { truck, number }, edit seat_of) { return none }
  }

  var moved = 0, at_home = 0
  for person, seat in seat_of {
    if seat is some(taken) and @homes[person] is some(home) {
      if taken.truck == home { at_home += 1 } else { moved += 1 }
    }
  }

  Plan { seating: @pool.seated(plan.seating, truck, seat_of), moved, at_home }
}

// One move costs more than seating everyone who is unposted.
fn Reseating.cost(self, person: Size, truck: Size) -> Int {
  home = @homes[person] else return 1
  if home == truck { 0 } else { @homes.size + 2 }
}

// One link in a chain of people who change seats: someone takes `seat`, which `replaces` has left
// unless it's the new one. `cost` is that of the chain so far.
type Link { seat: Seat, replaces: Size?, cost: Int }

// Fills `seat` by the cheapest chain that ends with someone who had no seat, which keeps the whole
// seating as cheap as it can be. Leaving a seat has a negative cost, so this is Bellman-Ford.
fn Reseating.fill(self, seat: Seat, edit seat_of: List<Seat?>) -> Bool {
  var cheapest: List<Link?> = List.filled(seat_of.size, none)
  var last: Size? = none, lowest = Int.max_value()
  var vacant = Deque<Link>()
  vacant.push_back(Link { seat, replaces: none, cost: 0 })

  // Filling a seat never lowers the cost, so a chain that's free can't be beaten.
  while lowest > 0 and vacant.pop_front() is some(open) {
    for person in @pool.trucks[open.seat.truck].qualified[open.seat.number] {
      cost = open.cost + @cost(person, open.seat.truck)
      if cheapest[person] is some(known) and known.cost <= cost { continue }
      cheapest[person] = Link { ..open, cost }
      if seat_of[person] is some(left) {
        vacant.push_back(Link {
          seat: left,
          replaces: person,
          cost: cost - @cost(person, left.truck),
        })
      } else if cost < lowest {
        last = person
        lowest = cost
      }
    }
  }

  if last is none { return false }
  while last is some(person) {
    link = cheapest[person] else panic("everyone in a chain was reached")
    seat_of[person] = link.seat
    last = link.replaces
  }

  true
}
