// The staggering schedule, and the record of which copy has which slot.
//
// A cut destroys a block only if every copy arrives in the dark, so the copies' arrivals are kept
// apart. Those on the farthest body are spread evenly around its round trip. So are those on each
// nearer body, but shifted by half a step, which keeps them clear of the farthest copy's arrival.
import ../clock { Micros }
import ./frame { Berths, Version, max_copies }
import ../sky { Berth, Body }

// The body for each copy of a file's blocks. A body may be named more than once.
pub type Route = List<Body> where 1 <= it.size <= max_copies

// The block that a berth is booked for.
pub data Seat { version: Version, index: u16 }

pub data Shortage { body: Body, needed: Int, free: Int }

pub type Seating {
  seats: Map<Berth, Seat> = Map(),
  booked: List<Int> = List.filled(Body.all.size, 0),  // how many seats are on each body
}

pub fn Seating.new() -> Seating { Seating {} }

pub fn Seating.seat(self, berth: Berth) -> Seat? { try @seats.get(berth) }

pub fn Seating.free_slots(self, body: Body) -> Int { body.slot_count() - @booked[Int(body)] }

pub fn Seating.book(edit self, berth: Berth, seat: Seat) {
  require not @seats.has(berth)

  @seats[berth] = seat
  @booked[Int(berth.body)] += 1
}

pub fn Seating.release(edit self, berth: Berth) {
  require @seats.has(berth)

  _ = @seats.swap_remove(berth)
  @booked[Int(berth.body)] -= 1
}

// Names a body that has too few free slots for this many blocks, if there is one.
pub fn Seating.shortage(self, route: Route, block_count: Int) -> Shortage? {
  for body in route {
    needed = block_count * route.count(other => other == body)
    free = @free_slots(body)
    if needed > free { return Shortage { body, needed, free } }
  }

  none
}

// Books staggered berths for every block of a new file, and returns them by block.
pub fn Seating.book_file(
  edit self,
  version: Version,
  block_count: Int,
  route: Route,
  now: Micros,
) -> List<Berths> {
  require @shortage(route, block_count) is none

  stops = stagger(route)
  farthest = stops[0].body
  var plan = List<Berths>(), lead_time = now
  for index in 0..block_count {
    lead_time = @first_free(farthest, lead_time + farthest.slot_time()).next_turn(now)
    var berths = List<Berth>()
    for stop in stops {
      berth = @first_free(stop.body, lead_time + stop.lag)
      @book(berth, Seat { version, index: u16(index) })
      berths.push(berth)
    }

    plan.push(berths)
  }

  plan
}

pub fn Seating.route_outlasting(self, block_count: Int, span: Micros) -> Route? {
  for copies in 2..=8 {
    for body in Body.all {
      route: Route = List.filled(copies, body)
      if @lowest_berths(route, block_count, span) is not none { return route }
    }
  }

  none
}

// The longest span that's accepted, or 0 if none is.
pub fn Seating.longest_span(self, block_count: Int) -> Micros {
  var longest = 0
  for bit in reverse 0..28 {
    if @route_outlasting(block_count, longest + (1 << bit)) is not none { longest += 1 << bit }
  }

  longest
}

// Moves a file that has just been booked to berths that outlast the span.
pub fn Seating.rebook(
  edit self,
  version: Version,
  usual: [Berths],
  route: Route,
  span: Micros,
) -> List<Berths> {
  for berths in usual {
    for berth in berths { @release(berth) }
  }

  chosen = @lowest_berths(route, usual.size, span) else panic("the route will do")
  for at, berth in chosen { @book(berth, Seat { version, index: u16(at % usual.size) }) }
  var plan = List<Berths>()
  for index in 0..usual.size {
    plan.push(List.filled_by(route.size, number => chosen[number * usual.size + index]))
  }

  plan
}

// Returns the lowest free berths on the route's one body of which every cut of `span` spares one
// for each block. This doesn't follow the copies, as the program does. It keeps a limit on how many
// are taken below each slot, and lowers the limits until they agree or one is impossible.
fn Seating.lowest_berths(self, route: Route, block_count: Int, span: Micros) -> List<Berth>? {
  if @shortage(route, block_count) is not none { return none }
  (body, total) = (route[0], block_count * route.size)
  size = body.slot_count()
  spared = size - span.ceil_div(body.slot_time())
  if spared * route.size < size { return none }

  room = List.filled_by(size, slot => Int(not @seats.has(Berth(body, slot))))
  var below = List.filled(size + 1, total)
  below[0] = 0
  loop {
    before = copy below
    for slot in 0..size {
      below[slot + 1] = min(below[slot + 1], below[slot] + room[slot])
    }

    for slot in reverse 0..size {
      end = slot + spared
      by_end = if end <= size { below[end] } else { total + below[end - size] }
      below[slot] = min(min(below[slot], below[slot + 1]), by_end - block_count)
    }

    if below[0] < 0 or below[size] < total { return none }
    if below == before { break }
  }

  var chosen = List<Berth>()
  for slot in 0..size {
    if below[slot + 1] > below[slot] { chosen.push(Berth(body, slot)) }
  }

  chosen
}

// Returns the berth that's passing at this time, or if that's booked, the next free one.
fn Seating.first_free(self, body: Body, time: Micros) -> Berth {
  require @free_slots(body) > 0

  slot_count = body.slot_count()
  var berth = body.berth_at(time)
  while @seats.has(berth) {
    berth = Berth(berth.body, (Int(berth.slot) + 1) % slot_count)
  }

  berth
}

// One copy's body, and how long after the first copy it should ideally come home.
data Stop { body: Body, lag: Micros }

// Returns the route's stops, farthest first.
fn stagger(route: Route) -> List<Stop> {
  var stops = List<Stop>()
  for body in reverse Body.all {
    copies = route.count(other => other == body)
    shift = if stops.is_empty() { 0 } else { 1 }
    for number in 0..copies {
      stops.push(Stop { body, lag: body.round_trip * (2 * number + shift) / (2 * copies) })
    }
  }

  stops
}
