// The invented sky, and the timetable of its slots.
//
// The path to a body and back is a delay line. Its round trip is divided into slots, each as long
// as one frame takes to transmit. An echo is sent out again the moment it's caught, so it keeps its
// slot for life, and that slot's turn comes once in every round trip.
import ./clock { Micros, second }

// The bytes in one transmission. frame.stet has the layout.
pub const frame_size = 340

// Each round trip divides all the longer ones, so copies that are staggered once stay staggered.
// The cases are in order of distance.
pub table Body | kind: Str | round_trip: Micros | bytes_per_second: Int {
  pip          | "moon"    | 5 * second         | 1_360_000
  tallow       | "moon"    | 15 * second        | 340_000
  ochre        | "planet"  | 60 * second        | 85_000
  vesper       | "planet"  | 120 * second       | 34_000
  thule        | "planet"  | 240 * second       | 17_000
}

pub const body_count = Body.all.size

pub inline fn by_body<T: Copy>(f: fn(Body) -> T) -> [T; body_count] {
  [f(:pip), f(:tallow), f(:ochre), f(:vesper), f(:thule)]
}

pub const shortest_trip: Micros = Body.pip.round_trip

// The whole timetable repeats after this long, and any echo is home by then.
pub const longest_trip: Micros = Body.thule.round_trip

claim every body: Body {
  shortest_trip <= body.round_trip and longest_trip % body.round_trip == 0
}

// How long one frame takes to transmit.
pub inline fn Body.slot_time(self) -> Micros {
  claim result * @bytes_per_second == frame_size * second

  slot_times[Int(self)]
}

pub inline fn Body.slot_count(self) -> Int {
  claim result * @slot_time() == @round_trip

  slot_counts[Int(self)]
}

const slot_times = by_body(body => frame_size * second / body.bytes_per_second)
const slot_counts = by_body(body => body.round_trip / body.slot_time())

// Visits the slots whose next turn after `start` comes by `end`, in at most two runs. It passes the
// first slot of a run, the one after its last, and when slot 0 had its turn on that trip.
pub inline fn Body.each_run(self, start: Micros, end: Micros, visit: fn(Int, Int, Micros)) {
  require start >= 0

  turns_before = start / @slot_time() + 1
  var left = min(end / @slot_time() + 1 - turns_before, @slot_count())
  var first = turns_before % @slot_count(), trip_start = (turns_before - first) * @slot_time()
  while left > 0 {
    count = min(left, @slot_count() - first)
    visit(first, first + count, trip_start)
    (first, left, trip_start) = (0, left - count, trip_start + @round_trip)
  }
}

// One slot on one path, which is where one copy of a block lives.
pub data Berth { body: Body, slot: u16 }

// Returns the berth whose slot is passing the station at this time.
pub fn Body.berth_at(self, time: Micros) -> Berth {
  require time >= 0

  Berth { body: self, slot: u16(time % @round_trip / @slot_time()) }
}

pub inline fn Berth.first_turn(self) -> Micros { Int(@slot) * @body.slot_time() }

// Returns the first time after `now` at which this berth's echo is due, and a frame can be sent in
// it.
pub fn Berth.next_turn(self, now: Micros) -> Micros {
  require now >= 0, @slot < @body.slot_count()
  claim now < result <= now + @body.round_trip
  claim result % @body.round_trip == @slot * @body.slot_time()

  turn = now - now % @body.round_trip + Int(@slot) * @body.slot_time()
  if turn > now { turn } else { turn + @body.round_trip }
}

// Where the timetable stands at one time. This finds many turns without a division for each.
pub type Dial { pub readonly now: Micros, into_trip: [u32; body_count] }
  claim 0 <= @now <= Int.max_value() - longest_trip
  claim every body: Body { @into_trip[Int(body)] == @now % body.round_trip }

pub inline fn Dial.new(now: Micros) -> Dial {
  require 0 <= now <= Int.max_value() - longest_trip

  into_cycle = u32(now % longest_trip)
  Dial { now, into_trip: by_body(body => into_cycle % u32(body.round_trip)) }
}

// Returns how long it is until the berth's next turn.
pub inline fn Dial.wait_for(self, berth: Berth) -> Micros {
  require berth.first_turn() < berth.body.round_trip
  claim @now + result == berth.next_turn(@now)

  wait = berth.first_turn() - @into_trip[Int(berth.body)]
  wait + if wait > 0 { 0 } else { berth.body.round_trip }
}

pub inline fn Dial.next_turn(self, berth: Berth) -> Micros { @now + @wait_for(berth) }

// A value for every berth in the sky.
pub type BerthTable<T> { values: List<T> }

const first_berths = by_body(body => Body.all[..Int(body)].sum(nearer => nearer.slot_count()))

pub fn BerthTable.new<T: Plain>(value: T) -> BerthTable<T> {
  BerthTable { values: List.filled(Body.all.sum(body => body.slot_count()), value) }
}

pub inline fn BerthTable.at(self, berth: Berth) -> edit T {
  @values[first_berths[Int(berth.body)] + berth.slot]
}

// Returns the values for one path, by slot.
pub fn BerthTable.on(self, body: Body) -> edit [T] {
  @values[first_berths[Int(body)]..][..body.slot_count()]
}

expect Body.all.map(body => body.slot_count()) == [20_000, 15_000, 15_000, 12_000, 12_000]
expect Berth { body: :pip, slot: 4 }.next_turn(999) == 1000
expect Berth { body: :pip, slot: 4 }.next_turn(1000) == 5_001_000

test "a berth is passing at its own turn" (body: Body, time: u32, now: u32) {
  berth = body.berth_at(time)
  expect body.berth_at(berth.next_turn(now)) == berth
}

test "a dial gives the next turn" (body: Body, time: u32, now: u32) {
  berth = body.berth_at(each(time, now))
  start = each(Int(now), berth.next_turn(now))
  expect Dial(start).next_turn(berth) == berth.next_turn(start)
}

test "runs have the slots whose turn comes in a span" (
  body: Body,
  time: u32,
  start: u32,
  span: u32,
) {
  berth = body.berth_at(each(time, start))
  turn = berth.next_turn(start)
  end = each(Int(start) + span / 16, turn - 1, turn)
  var turns = List<Micros>()
  body.each_run(start, end, (first, after, trip_start) => {
    if first <= berth.slot < after { turns.push(trip_start + berth.first_turn()) }
  })

  expect turns == if turn <= end { [turn] } else { [] }
}
