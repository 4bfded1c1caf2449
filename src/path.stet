// The echoes in flight between the station and one body. This is physics, and knows nothing of
// files. An echo that's relayed keeps its slot, so a path only records which slots are in use, and
// changes only when an echo is added or lost.
import ./clock { Micros, second }
import ./sky { Berth, Body, frame_size }
import ./slots { CountedSet, Slot }

pub type Path {
  pub readonly body: Body,
  echoes: CountedSet = CountedSet(),
  garbled_until: Micros = -1,
}
  // The bytes in flight never exceed the delay times the bandwidth.
  claim @echoes.size() * frame_size * second <= @body.round_trip * @body.bytes_per_second

pub fn Path.new(body: Body) -> Path { Path { body } }

pub fn Path.echo_count(self) -> Int { @echoes.size() }

pub inline fn Path.count_below(self, slot: Slot) -> Int { @echoes.count_below(slot) }

pub fn Path.has_echo(self, slot: u16) -> Bool { @echoes.members.has(slot) }

// Sends a frame in the slot that's passing, which has to be empty.
pub inline fn Path.send(edit self, slot: u16) {
  require slot < @body.slot_count(), @echoes.size() < @body.slot_count(), not @has_echo(slot)

  @echoes.add(slot)
}

// The echo that has just come home in this slot isn't sent out again.
pub fn Path.drop(edit self, slot: u16) { @echoes.remove(slot) }

// Returns when the first echo after `now` comes home.
pub fn Path.next_due(self, now: Micros) -> Micros? {
  claim if result is some(due) { now < due <= now + @body.round_trip }

  slot = try @echoes.members.next_from(@body.berth_at(now).slot + 1)
  Berth { body: @body, slot: u16(slot) }.next_turn(now)
}

// Visits the echoes that next come home after `start` and by `end`, with the time of each.
pub inline fn Path.each_due(self, start: Micros, end: Micros, visit: fn(Berth, Micros)) {
  @body.each_run(start, end, (first, after, trip_start) => {
    @echoes.members.each(first, after, slot => {
      berth = Berth { body: @body, slot: u16(slot) }
      visit(berth, trip_start + berth.first_turn())
    })
  })
}

// Drops the echoes that are due after `start` and before `end`, and returns how many there were.
pub fn Path.black_out(edit self, start: Micros, end: Micros) -> Int {
  before = @echoes.size()
  @body.each_run(start, end - 1, (first, after, _) => @echoes.remove_all(first, after))
  before - @echoes.size()
}

// A flare garbles everything that's now in flight, and nothing that's sent later.
pub fn Path.flare(edit self, now: Micros) { @garbled_until = now + @body.round_trip }

pub fn Path.is_garbled(self, due: Micros) -> Bool { due <= @garbled_until }

// Returns when the first echo after `now` that a flare has garbled comes home.
pub inline fn Path.next_garbled(self, now: Micros) -> Micros? {
  if now >= @garbled_until { return none }
  due = try @next_due(now)
  if @is_garbled(due) { due } else { none }
}
