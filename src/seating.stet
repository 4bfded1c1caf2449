// The staggering schedule, and the record of which copy has which slot.
//
// A cut destroys a block only if every copy arrives in the dark, so the copies' arrivals are kept
// apart. Those on the farthest body are spread evenly around its round trip. So are those on each
// nearer body, but shifted by half a step, which keeps them clear of the farthest copy's arrival.
part proofs/seating

import ./clock { Micros }
import ./endurance { all_outlast, always_outlasts, is_staggered_for, outlasts, worst_endurance }
import ./frame { max_copies }
import ./sky { Berth, BerthTable, Body, body_count }
import ./spacing { is_spaced }

// The body for each copy of a file's blocks. A body may be named more than once.
pub type Route = List<Body> where 1 <= it.size <= max_copies

// One block of the file that's at some position in the directory. This fits in 32 bits, since a
// file has no more blocks than a path has slots, and there are no more files than berths.
pub type BlockId { bits: u32 }

const block_limit = 1 << 15

pub inline fn BlockId.new(file: Int, index: Int) -> BlockId {
  require 0 <= index < block_limit

  BlockId { bits: u32(file * block_limit + index) }
}

pub inline fn BlockId.file(self) -> Int { @bits / block_limit }

pub inline fn BlockId.index(self) -> Int { @bits % block_limit }

pub data Shortage { body: Body, needed: Int, free: Int }

// What the station believes is in a berth, as bits. A berth that's free has none.
pub const booked: u8 = 1
pub const aloft: u8 = 2    // its echo was intact when last seen
pub const covered: u8 = 4  // it's aloft, or a spare is waiting for it
pub const maiden: u8 = 8   // its spare is part of a write, and replaces nothing

pub type Seating {
  states: BerthTable<u8> = BerthTable(0),
  blocks: BerthTable<BlockId> = BerthTable(BlockId(0, 0)),  // only read for a berth that's booked
  booked_on: [Int; body_count] = [0; body_count],
}

pub fn Seating.new() -> Seating { Seating {} }

pub fn Seating.clear(edit self) {
  for body in Body.all {
    if @booked_on[Int(body)] > 0 { @states.on(body).fill(0) }
  }

  @booked_on = [0; body_count]
}

// Returns the block that the berth is booked for.
pub inline fn Seating.block(self, berth: Berth) -> BlockId? {
  if @has(berth, booked) { @blocks.at(berth) } else { none }
}

// Returns whether the berth has any of these bits.
pub inline fn Seating.has(self, berth: Berth, bits: u8) -> Bool { @states.at(berth) & bits != 0 }

pub inline fn Seating.set(edit self, berth: Berth, bits: u8) { @states.at(berth) |= bits }

pub inline fn Seating.unset(edit self, berth: Berth, bits: u8) { @states.at(berth) &= ~bits }

pub fn Seating.free_slots(self, body: Body) -> Int { body.slot_count() - @booked_on[Int(body)] }

pub inline fn Seating.book(edit self, berth: Berth, block: BlockId, bits: u8) {
  require not @has(berth, booked)

  @states.at(berth) = booked | bits
  @blocks.at(berth) = block
  @booked_on[Int(berth.body)] += 1
}

pub fn Seating.release(edit self, berth: Berth) {
  require @has(berth, booked)

  @states.at(berth) = 0
  @booked_on[Int(berth.body)] -= 1
}

// Names a body that has too few free slots for this many blocks, if there is one.
pub fn Seating.shortage(self, route: Route, block_count: Int) -> Shortage? {
  for body in route {
    needed = block_count * route.count(other => other == body)
    free = @free_slots(body)
    if needed > free { return Shortage { body, needed, free } }
  }

  none
}

// Returns the route on one body whose free slots can make a file outlast any cut of `span`. It has
// the fewest copies that will do, and then the nearest body.
pub fn Seating.route_outlasting(self, block_count: Int, span: Micros) -> Route? {
  for copies in 2..=max_copies {
    for body in Body.all {
      if @deal(body, copies, block_count, span) is not none { return List.filled(copies, body) }
    }
  }

  none
}

// Returns the longest span that has such a route, or none if no body has room for two copies.
pub fn Seating.longest_span(self, block_count: Int) -> Micros? {
  var longest = 0
  for body in reverse Body.all {
    // Another copy never makes a gap longer.
    copies = min(@free_slots(body) / block_count, max_copies)
    if copies < 2 { continue }

    // This is a binary search, in slots. It first asks whether the body does any better at all.
    var enough = longest / body.slot_time(), too_many = body.slot_count(), tried = enough + 1
    while enough + 1 < too_many {
      if @deal(body, copies, block_count, tried * body.slot_time()) is none {
        too_many = tried
      } else {
        (enough, longest) = (tried, tried * body.slot_time())
      }

      tried = (enough + too_many) / 2
    }
  }

  if longest > 0 { longest } else { none }
}

// Returns free berths on one body, block by block, that make a file outlast any cut of `span`.
fn Seating.deal(self, body: Body, copies: Int, block_count: Int, span: Micros) -> List<Berth>? {
  claim if result is some(plan) { all_outlast(plan, copies, span) }

  if block_count > @free_slots(body) / copies or span >= body.round_trip { return none }

  // A cut takes a block only if the rest of the round trip fits in a gap between its copies.
  max_gap = (body.round_trip - span) / body.slot_time()
  hands = try spacing.deal(@states.on(body), block_count, copies, max_gap)
  var plan = List<Berth>()
  for index, hand in hands {
    invariant plan.size == index * copies, all_outlast(plan, copies, span)

    berths = hand.map(slot => Berth(body, slot))
    proof short_gaps_outlast(body, hand, berths, span)
    proof one_block_more(plan, berths, index, span)
    plan.extend(berths)
  }

  plan
}

// Books a file as `book_file` does if that makes it outlast any cut of `span`, and otherwise in
// other slots that do. The route has to be the one that `route_outlasting` gives.
pub fn Seating.book_outlasting(
  edit self,
  file: Int,
  block_count: Int,
  route: Route,
  now: Micros,
  span: Micros,
) -> List<Berth> {
  claim all_outlast(result, route.size, span)

  usual = @book_file(file, block_count, route, now)
  if is_staggered_for(usual, route.size, span) { return usual }
  for berth in usual { @release(berth) }

  plan = @deal(route[0], route.size, block_count, span) else panic("the route will do")
  for at, berth in plan {
    @book(berth, BlockId(file, at / route.size), covered | maiden)
  }

  plan
}

// Books staggered berths for the spares of a new file, and returns them block by block.
pub fn Seating.book_file(
  edit self,
  file: Int,
  block_count: Int,
  route: Route,
  now: Micros,
) -> List<Berth> {
  require @shortage(route, block_count) is none

  stops = stagger(route)
  farthest = stops[0].body
  var plan = List<Berth>(), lead_time = now
  for index in 0..block_count {
    lead_time = @first_free(farthest, lead_time + farthest.slot_time()).next_turn(now)
    for stop in stops {
      berth = @first_free(stop.body, lead_time + stop.lag)
      @book(berth, BlockId(file, index), covered | maiden)
      plan.push(berth)
    }
  }

  plan
}

// Returns the berth that's passing at this time, or if that's booked, the next free one.
fn Seating.first_free(self, body: Body, time: Micros) -> Berth {
  states = @states.on(body)
  passing = body.berth_at(time)
  if states[passing.slot] == 0 { return passing }
  slot = states[passing.slot..].find(0).map(ahead => passing.slot + ahead)
    else states.find(0)
    else panic("the file has room")
  Berth(body, slot)
}

// The longest cut that a route can give: what a block always outlasts if `book_file` books it in an
// empty sky at time 0.
pub fn route_guarantee(route: Route) -> Micros {
  stops = stagger(route)
  lead_time = stops[0].body.slot_time()
  worst_endurance(stops.map(stop => stop.body.berth_at(lead_time + stop.lag)))
}

// One copy's body, and how long after the first copy it should ideally come home.
data Stop { body: Body, lag: Micros }

// Returns the route's stops, farthest first.
fn stagger(route: Route) -> List<Stop> {
  var stops = List<Stop>()
  for body in reverse Body.all {
    copies = route.count(other => other == body)
    shift = if stops.is_empty() { 0 } else { 1 }
    for number in 0..copies {
      stops.push(Stop { body, lag: body.round_trip * (2 * number + shift) / (2 * copies) })
    }
  }

  stops
}
