// The echoes in flight between the station and one body. This is physics, and knows nothing of
// files. An echo that's relayed keeps its slot, so a path only records which slots are in use, and
// changes only when an echo is added or lost.
import ./clock { Micros, never_due, second }
import ./sky { Berth, Body, Dial, body_count, frame_size }
import ./slots { CountedSet, Slot, slot_limit }

pub type Path {
  pub readonly body: Body,
  pub readonly echoes: CountedSet = CountedSet(),
  pub readonly garbled_until: Micros = -1,
}
  claim every slot: Int {
    if @carries(slot) { 0 <= slot < @body.slot_count() }
  }

pub spec fn Path.carries(self, slot: Int) -> Bool { @echoes.members.holds(slot) }

pub fn Path.new(body: Body) -> Path {
  claim result.body == body, every slot: Int { not result.carries(slot) }

  Path { body }
}

pub fn Path.echo_count(self) -> Int {
  claim result == @echoes.members.rank(@body.slot_count())

  // The bytes in flight never exceed the delay times the bandwidth.
  claim result * frame_size * second <= @body.round_trip * @body.bytes_per_second

  proof slots.same_rank_over_gap(@echoes.members, @body.slot_count(), slot_limit)
  @echoes.size()
}

pub inline fn Path.count_below(self, slot: Slot) -> Int { @echoes.count_below(slot) }

pub fn Path.has_echo(self, slot: u16) -> Bool {
  claim result == @carries(slot)

  @echoes.members.has(slot)
}

// Sends a frame in the slot that's passing. Returns false if that has an echo in it already.
pub inline fn Path.send(edit self, slot: u16) -> Bool {
  proved require slot < @body.slot_count()
  claim result == not (old self).carries(slot), @body == old @body
  claim every other: Int {
    @carries(other) == ((old self).carries(other) or other == slot)
  }

  if @has_echo(slot) { return false }
  @echoes.add(slot)
  true
}

// The echo that has just come home in this slot isn't sent out again.
pub fn Path.drop(edit self, slot: u16) {
  claim every other: Int {
    @carries(other) == ((old self).carries(other) and other != slot)
  }

  @echoes.remove(slot)
}

// Returns when the first echo after `now` comes home.
pub fn Path.next_due(self, now: Micros) -> Micros? {
  claim if result is some(due) { now < due <= now + @body.round_trip }
  claim if result is some(due) {
    any slot in 0..@body.slot_count() { @carries(slot) and due == @body.turn_after(slot, now) }
  }

  claim every slot in 0..@body.slot_count() {
    if @carries(slot) { result is some(due) and due <= @body.turn_after(slot, now) }
  } by {
    cases @body
  }

  slot = try @echoes.members.next_from(@body.berth_at(now).slot + 1)
  Berth(@body, slot).next_turn(now)
}

// Returns the first slot from `start` on that has an echo, or one that's past the end of the path.
pub inline fn Path.first_from(self, start: Slot) -> Size {
  claim result >= start, result == slot_limit or @carries(result)

  @echoes.members.first_from(start)
}

// Drops the echoes that are due after `start` and before `end`, and returns how many there were.
pub fn Path.black_out(edit self, start: Micros, end: Micros) -> Int {
  claim every slot in 0..@body.slot_count() {
    @carries(slot) == ((old self).carries(slot) and @body.turn_after(slot, start) >= end)
  }

  claim result == (old @echoes).size() - @echoes.size(), @body == old @body

  before = @echoes.size()
  [this_trip, next_trip] = @body.runs(start, end - 1)
  @echoes.remove_all(this_trip.first, this_trip.after)
  @echoes.remove_all(next_trip.first, next_trip.after)
  before - @echoes.size()
}

// A flare garbles everything that's now in flight, and nothing that's sent later.
pub fn Path.flare(edit self, now: Micros) {
  claim every slot in 0..@body.slot_count() { now < 0 or @is_garbled(@body.turn_after(slot, now)) }

  claim every due: Micros { due <= now + @body.round_trip or not @is_garbled(due) }

  @garbled_until = now + @body.round_trip
}

pub fn Path.is_garbled(self, due: Micros) -> Bool { due <= @garbled_until }

// Whether no echo that a flare has garbled comes home after `start` and by `end`.
pub spec fn Path.is_clear(self, start: Micros, end: Micros) -> Bool {
  every slot in 0..@body.slot_count() {
    not @carries(slot) or @body.turn_after(slot, start) > min(end, @garbled_until)
  }
}

// Returns when the first echo after `now` that a flare has garbled comes home.
pub inline fn Path.next_garbled(self, now: Micros) -> Micros? {
  claim every slot in 0..@body.slot_count() {
    due = @body.turn_after(slot, now)
    if @carries(slot) and due <= @garbled_until { result is some(first) and first <= due }
  }

  if now >= @garbled_until { return none }
  due = try @next_due(now)
  if @is_garbled(due) { due } else { none }
}

// The path to each body.
pub type Paths { pub readonly all: [Path; body_count] = sky.by_body(body => Path(body)) }
  claim every at in 0..body_count { Int(@all[at].body) == at }

pub fn Paths.new() -> Paths { Paths {} }

pub inline fn Paths.to(self, body: Body) -> read Path { @all[Int(body)] }

pub spec fn Paths.carry(self, berth: Berth) -> Bool { @all[Int(berth.body)].carries(berth.slot) }

pub inline fn Paths.has_echo(self, berth: Berth) -> Bool {
  claim result == @carry(berth)

  @to(berth.body).has_echo(berth.slot)
}

pub spec fn Paths.carry_unflared(self, berth: Berth, now: Micros) -> Bool {
  @carry(berth) and berth.body.turn_after(berth.slot, now) > @all[Int(berth.body)].garbled_until
}

// Whether the berth has an echo that no flare has garbled. Static may still strike it as it
// arrives.
pub inline fn Paths.has_unflared_echo(self, berth: Berth, dial: Dial) -> Bool {
  claim result == @carry_unflared(berth, dial.now)

  @has_echo(berth) and not @to(berth.body).is_garbled(dial.next_turn(berth))
}

// Returns how many of the copies that belong in these berths have no unflared echo in flight.
pub fn Paths.count_missing(self, berths: [Berth?], now: Micros) -> Int {
  claim result
    == berths.count(recorded => not (recorded is some(berth) and @carry_unflared(berth, now)))

  dial = Dial(now)
  berths.count(recorded => not (recorded is some(berth) and @has_unflared_echo(berth, dial)))
}

pub inline fn Paths.send(edit self, berth: Berth) -> Bool {
  claim result == not (old self).carry(berth)
  claim every other: Berth { @carry(other) == ((old self).carry(other) or other == berth) }

  @all[Int(berth.body)].send(berth.slot)
}

pub inline fn Paths.drop(edit self, berth: Berth) {
  claim every other: Berth {
    @carry(other) == ((old self).carry(other) and other != berth)
  }

  @all[Int(berth.body)].drop(berth.slot)
}

pub fn Paths.flare(edit self, body: Body, now: Micros) { @all[Int(body)].flare(now) }

// Returns when the first echo after `now` that a flare has garbled comes home, or `never_due`.
pub inline fn Paths.next_garbled(self, now: Micros) -> Micros {
  claim every path in @all { path.is_clear(now, result - 1) }

  var first = never_due
  for path in @all { first = min(first, path.next_garbled(now) else never_due) }

  first
}

// Whether `after` has just the echoes of `before` that don't come home between these times.
pub spec fn outlasted(before: Paths, after: Paths, start: Micros, end: Micros) -> Bool {
  every berth: Berth {
    after.carry(berth) == (before.carry(berth) and berth.body.turn_after(berth.slot, start) >= end)
  }
}

// The power is off between these times. Returns how many echoes that loses.
pub fn Paths.black_out(edit self, start: Micros, end: Micros) -> Int {
  claim outlasted(old self, self, start, end)

  var missed = 0
  for at in 0..body_count { missed += @all[at].black_out(start, end) }

  missed
}
