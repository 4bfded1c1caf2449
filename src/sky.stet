// The invented sky, and the timetable of its slots.
//
// The path to a body and back is a delay line. Its round trip is divided into slots, each as long
// as one frame takes to transmit. An echo is sent out again the moment it's caught, so it keeps its
// slot for life, and that slot's turn comes once in every round trip.
import ./clock { Micros, second }

// The bytes in one transmission. frame.stet has the layout.
pub const frame_size = 340

// Each round trip divides all the longer ones, so copies that are staggered once stay staggered.
// The cases are in order of distance.
pub table Body | kind: Str | round_trip: Micros | bytes_per_second: Int {
  pip          | "moon"    | 5 * second         | 1_360_000
  tallow       | "moon"    | 15 * second        | 340_000
  ochre        | "planet"  | 60 * second        | 85_000
  vesper       | "planet"  | 120 * second       | 34_000
  thule        | "planet"  | 240 * second       | 17_000
}

pub const body_count = Body.all.size

pub inline fn by_body<T: Copy>(f: fn(Body) -> T) -> [T; body_count] {
  [f(:pip), f(:tallow), f(:ochre), f(:vesper), f(:thule)]
}

pub const shortest_trip: Micros = Body.pip.round_trip

// The whole timetable repeats after this long, and any echo is home by then.
pub const longest_trip: Micros = Body.thule.round_trip

claim every body: Body {
  shortest_trip <= body.round_trip and longest_trip % body.round_trip == 0
}

// How long one frame takes to transmit.
pub inline fn Body.slot_time(self) -> Micros {
  claim result * @bytes_per_second == frame_size * second

  slot_times[Int(self)]
}

pub inline fn Body.slot_count(self) -> Int {
  claim result * @slot_time() == @round_trip

  slot_counts[Int(self)]
}

const slot_times = by_body(body => frame_size * second / body.bytes_per_second)
const slot_counts = by_body(body => body.round_trip / body.slot_time())

// One slot on one path, which is where one copy of a block lives.
pub type Berth { pub readonly body: Body, pub readonly slot: u16 }
  claim @slot < @body.slot_count()

pub inline fn Berth.new(body: Body, slot: Int) -> Berth {
  proved require 0 <= slot < body.slot_count()

  Berth { body, slot: u16(slot) }
}

// Whether the berth is passing the station at this time, so that its echo comes home and a frame
// can be sent in it.
pub spec fn Berth.is_turn(self, time: Micros) -> Bool {
  time % @body.round_trip == @slot * @body.slot_time()
}

// The first turn of a slot after `now`.
pub spec fn Body.turn_after(self, slot: Int, now: Micros) -> Micros {
  turn = now - now % @round_trip + slot * @slot_time()
  if turn > now { turn } else { turn + @round_trip }
}

// What's sent at one turn is due exactly a round trip later, and at no time before that.
pub proof fn one_trip_later(berth: Berth, sent: Micros, now: Micros) {
  require 0 <= sent <= now < sent + berth.body.round_trip, berth.is_turn(sent)
  claim berth.body.turn_after(berth.slot, now) == sent + berth.body.round_trip

  claim now == sent or not berth.is_turn(now)
}

// Returns the berth whose slot is passing the station at this time.
pub fn Body.berth_at(self, time: Micros) -> Berth {
  require time >= 0
  claim result.body == self, result.is_turn(time - time % @slot_time())

  Berth(self, time % @round_trip / @slot_time())
}

pub inline fn Berth.first_turn(self) -> Micros { Int(@slot) * @body.slot_time() }

// Returns the berth's first turn after `now`.
pub fn Berth.next_turn(self, now: Micros) -> Micros {
  require now >= 0
  claim now < result <= now + @body.round_trip
  claim @is_turn(result)
  claim result == @body.turn_after(@slot, now)

  turn = now - now % @body.round_trip + Int(@slot) * @body.slot_time()
  if turn > now { turn } else { turn + @body.round_trip }
}

// The slots from `first` to before `after`, on the trip in which slot 0 passes at `trip_start`.
pub data Run { first: Int, after: Int, trip_start: Micros }

pub spec fn Run.has(self, slot: Int) -> Bool { @first <= slot < @after }

// Returns the slots whose next turn after `start` comes by `end`. Either run may be empty.
pub inline fn Body.runs(self, start: Micros, end: Micros) -> [Run; 2] {
  require start >= 0
  claim every run in result { 0 <= run.first <= run.after <= @slot_count() }
  claim every slot in 0..@slot_count() {
    (result[0].has(slot) or result[1].has(slot)) == (@turn_after(slot, start) <= end)
  }

  claim every run in result {
    every slot in run.first..run.after {
      run.trip_start + slot * @slot_time() == @turn_after(slot, start)
    }
  }

  turns_before = start / @slot_time() + 1
  count = min(max(end, start) / @slot_time() + 1 - turns_before, @slot_count())
  first = turns_before % @slot_count()
  trip_start = (turns_before - first) * @slot_time()
  after = min(first + count, @slot_count())
  [
    Run { first, after, trip_start },
    Run { first: 0, after: first + count - after, trip_start: trip_start + @round_trip },
  ]
}

// Where the timetable stands at one time. This finds many turns without a division for each.
pub type Dial { pub readonly now: Micros, into_trip: [u32; body_count] }
  claim 0 <= @now <= Int.max_value() - longest_trip
  claim every body: Body { @into_trip[Int(body)] == @now % body.round_trip }

pub inline fn Dial.new(now: Micros) -> Dial {
  require 0 <= now <= Int.max_value() - longest_trip

  into_cycle = u32(now % longest_trip)
  Dial { now, into_trip: by_body(body => into_cycle % u32(body.round_trip)) }
}

// Returns how long it is until the berth's next turn.
pub inline fn Dial.wait_for(self, berth: Berth) -> Micros {
  claim @now + result == berth.next_turn(@now)

  wait = berth.first_turn() - @into_trip[Int(berth.body)]
  wait + if wait > 0 { 0 } else { berth.body.round_trip }
}

pub inline fn Dial.next_turn(self, berth: Berth) -> Micros {
  claim result == berth.next_turn(@now), berth.is_turn(result)

  @now + @wait_for(berth)
}

// A value for every berth in the sky.
pub type BerthTable<T> { values: List<T> }
  claim @values.size == berth_count

const berth_count = Body.all.sum(body => body.slot_count())
const first_berths = by_body(body => Body.all[..Int(body)].sum(nearer => nearer.slot_count()))

pub fn BerthTable.new<T: Plain>(value: T) -> BerthTable<T> {
  claim every berth: Berth { identical(result.value(berth), value) }

  BerthTable { values: List.filled(berth_count, value) }
}

spec fn Berth.position(self) -> Int {
  claim 0 <= result < berth_count by { cases @body }

  first_berths[Int(@body)] + @slot
}

pub spec fn BerthTable.value(self, berth: Berth) -> T { @values[berth.position()] }

pub inline fn BerthTable.set<T: Plain>(edit self, berth: Berth, value: T) {
  claim every other: Berth {
    identical(@value(other), if other == berth { value } else { (old self).value(other) })
  }

  @at(berth) = value
}

pub inline fn BerthTable.at(self, berth: Berth) -> edit T {
  @values[first_berths[Int(berth.body)] + berth.slot]
}

// Returns the values for one path, by slot.
pub fn BerthTable.on(self, body: Body) -> edit [T] {
  @values[first_berths[Int(body)]..][..body.slot_count()]
}

expect Body.all.map(body => body.slot_count()) == [20_000, 15_000, 15_000, 12_000, 12_000]
expect Berth(:pip, 4).next_turn(999) == 1000
expect Berth(:pip, 4).next_turn(1000) == 5_001_000

test "a berth is passing at its own turn" (body: Body, time: u32, now: u32) {
  berth = body.berth_at(time)
  expect body.berth_at(berth.next_turn(now)) == berth
}

test "a dial gives the next turn" (body: Body, time: u32, now: u32) {
  berth = body.berth_at(each(time, now))
  start = each(Int(now), berth.next_turn(now))
  expect Dial(start).next_turn(berth) == berth.next_turn(start)
}

test "runs have the slots whose turn comes in a span" (
  body: Body,
  time: u32,
  start: u32,
  span: u32,
) {
  berth = body.berth_at(each(time, start))
  turn = berth.next_turn(start)
  end = each(Int(start) + span / 16, turn - 1, turn)
  var turns = List<Micros>()
  for run in body.runs(start, end) {
    if run.first <= berth.slot < run.after { turns.push(run.trip_start + berth.first_turn()) }
  }

  expect turns == if turn <= end { [turn] } else { [] }
}
