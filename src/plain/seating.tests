// The staggering schedule, and the record of which copy has which slot.
//
// A cut destroys a block only if every copy arrives in the dark, so the copies' arrivals are kept
// apart. Those on the farthest body are spread evenly around its round trip. So are those on each
// nearer body, but shifted by half a step, which keeps them clear of the farthest copy's arrival.
import ../clock { Micros }
import ./frame { Berths, Version, max_copies }
import ../sky { Berth, Body }

// The body for each copy of a file's blocks. A body may be named more than once.
pub type Route = List<Body> where 1 <= it.size <= max_copies

// The block that a berth is booked for.
pub data Seat { version: Version, index: u16 }

pub data Shortage { body: Body, needed: Int, free: Int }

pub type Seating {
  seats: Map<Berth, Seat> = Map(),
  booked: List<Int> = List.filled(Body.all.size, 0),  // how many seats are on each body
}

pub fn Seating.new() -> Seating { Seating {} }

pub fn Seating.seat(self, berth: Berth) -> Seat? { try @seats.get(berth) }

pub fn Seating.free_slots(self, body: Body) -> Int { body.slot_count() - @booked[Int(body)] }

pub fn Seating.book(edit self, berth: Berth, seat: Seat) {
  require not @seats.has(berth)

  @seats[berth] = seat
  @booked[Int(berth.body)] += 1
}

pub fn Seating.release(edit self, berth: Berth) {
  require @seats.has(berth)

  _ = @seats.swap_remove(berth)
  @booked[Int(berth.body)] -= 1
}

// Names a body that has too few free slots for this many blocks, if there is one.
pub fn Seating.shortage(self, route: Route, block_count: Int) -> Shortage? {
  for body in route {
    needed = block_count * route.count(other => other == body)
    free = @free_slots(body)
    if needed > free { return Shortage { body, needed, free } }
  }

  none
}

// Books staggered berths for every block of a new file, and returns them by block.
pub fn Seating.book_file(
  edit self,
  version: Version,
  block_count: Int,
  route: Route,
  now: Micros,
) -> List<Berths> {
  require @shortage(route, block_count) is none

  stops = stagger(route)
  farthest = stops[0].body
  var plan = List<Berths>(), lead_time = now
  for index in 0..block_count {
    lead_time = @first_free(farthest, lead_time + farthest.slot_time()).next_turn(now)
    var berths = List<Berth>()
    for stop in stops {
      berth = @first_free(stop.body, lead_time + stop.lag)
      @book(berth, Seat { version, index: u16(index) })
      berths.push(berth)
    }

    plan.push(berths)
  }

  plan
}

// Returns the berth that's passing at this time, or if that's booked, the next free one.
fn Seating.first_free(self, body: Body, time: Micros) -> Berth {
  require @free_slots(body) > 0

  slot_count = body.slot_count()
  var berth = body.berth_at(time)
  while @seats.has(berth) {
    berth = Berth(berth.body, (Int(berth.slot) + 1) % slot_count)
  }

  berth
}

// One copy's body, and how long after the first copy it should ideally come home.
data Stop { body: Body, lag: Micros }

// Returns the route's stops, farthest first.
fn stagger(route: Route) -> List<Stop> {
  var stops = List<Stop>()
  for body in reverse Body.all {
    copies = route.count(other => other == body)
    shift = if stops.is_empty() { 0 } else { 1 }
    for number in 0..copies {
      stops.push(Stop { body, lag: body.round_trip * (2 * number + shift) / (2 * copies) })
    }
  }

  stops
}
