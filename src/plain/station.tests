// The ground station. This type is its whole memory. It can't see the sky: all that it learns comes
// through `hear`, as bytes.
import ../clock { Micros }
import ./directory { Directory }
import ../events { Event }
import ./frame { Intact, Label, Name, Version }
import ./outlast { worst_endurance }
import ./reading { Reading }
import ./seating { Route, Seat, Seating, Shortage }
import ../sky { Berth, Body, longest_trip }

// A copy that's waiting for its berth's turn.
pub data Spare { turn: Micros, berth: Berth, seat: Seat, bytes: List<u8>, is_replacement: Bool }

fn is_sooner(a: Spare, b: Spare) -> Bool { a.turn < b.turn }

type Phase =
  | listening(until: Micros)  // after a cut, there may be echoes that it hasn't heard yet
  | replenishing
  | steady

pub type Station {
  phase: Phase = :steady,
  replaced: Int = 0,  // copies, since the power came on
  pub readonly directory: Directory = Directory(),
  pub readonly seating: Seating = Seating(),
  spares: Heap<Spare> = Heap(),
  reading: Reading? = none,
  pub readonly choices: Map<Text, Version> = Map(),  // what it kept when the listening ended
  // Counts the changes that a command might be waiting for, so that it needn't look after each
  // echo.
  pub readonly milestones: Int = 0,
}

// A station under a sky that's known to be empty.
pub fn Station.new() -> Station { Station {} }

// A station that knows nothing but the time. Whatever outlasted the cut will be home within the
// longest round trip. Until then it relays and replaces, but can't say that anything is lost.
pub fn Station.after_cut(now: Micros) -> Station {
  Station { phase: :listening(now + longest_trip) }
}

pub fn Station.is_listening(self) -> Bool { @phase is :listening(_) }

pub fn Station.listening_until(self) -> Micros? {
  if @phase is :listening(until) { until } else { none }
}

// Handles an echo, and returns whether to send it out again.
pub fn Station.hear(
  edit self,
  now: Micros,
  body: Body,
  bytes: [u8],
  edit events: List<Event>,
) -> Bool {
  echo = frame.verify(bytes) else {
    @note_garbled(now, body.berth_at(now), edit events)
    return false
  }

  seat = Seat { version: echo.version(), index: echo.index() }
  if @is_listening() { @learn(echo, body.berth_at(now)) }
  edit entry = @directory.entry(seat.version) else panic("every echo is in the directory")
  if edit @reading is some(reading) and reading.name == entry.label.name {
    if not entry.is_given_up and reading.gather(echo) { @milestones += 1 }
  }

  if entry.is_retired {
    entry.set_aloft(seat.index, body.berth_at(now), false)
    @forget_if_gone(seat.version)
    return false
  }

  // A missing copy is replaced in its own berth, so the block stays staggered.
  if entry.copies_aloft < entry.copies_wanted {
    for berth in entry.claim_vacancies(seat.index) {
      spare = Spare { turn: berth.next_turn(now), berth, seat, bytes, is_replacement: true }
      @spares.push(spare, is_sooner)
    }
  }

  true
}

// Rebuilds the part of the directory that this echo describes.
fn Station.learn(edit self, echo: Intact, came_in: Berth) {
  seat = Seat { version: echo.version(), index: echo.index() }
  if @directory.entry(seat.version) is none { @directory.add(echo.label(), echo.berths().size) }
  edit entry = @directory.entry(seat.version) else panic("it was just added")
  if not entry.is_placed(seat.index) {
    berths = echo.berths()
    for berth in berths { @seating.book(berth, seat) }
    entry.place(seat.index, berths)
  }

  entry.set_aloft(seat.index, came_in, true)
}

// A garbled echo's own header can't be trusted, so it's known only by the slot that it came in.
fn Station.note_garbled(edit self, now: Micros, berth: Berth, edit events: List<Event>) {
  seat = @seating.seat(berth) else {
    if @is_listening() { return }
    panic("every echo has a seat")
  }

  edit entry = @directory.entry(seat.version) else panic("every seat is in the directory")
  entry.set_aloft(seat.index, berth, false)
  if entry.is_retired {
    @forget_if_gone(seat.version)
  } else if entry.has_lost(seat.index) and @phase is not :listening(_) {
    name = entry.label.name
    @retire(seat.version)
    if not @directory.has_live(name) { events.push(Event { time: now, what: :lost(name) }) }
  }
}

// Stops sending a version's echoes out again. They keep their slots until the last one is home.
pub fn Station.retire(edit self, version: Version) {
  edit entry = @directory.entry(version) else panic("only a known version is retired")
  entry.retire()
  @forget_if_gone(version)
}

fn Station.forget_if_gone(edit self, version: Version) {
  if @directory.entry(version)?.copies_aloft != 0 { return }
  for berth in @directory.remove(version).berths() { @seating.release(berth) }
  @milestones += 1
}

// When the station next has something to do, even if no echo comes.
pub fn Station.next_alarm(self) -> Micros? {
  turn = @spares.peek()?.turn
  if @phase is :listening(until) { min(until, turn else until) } else { turn }
}

// Moves on to the next phase of recovery, if it's time.
pub fn Station.review(edit self, now: Micros, edit events: List<Event>) {
  if @phase is :listening(until) and until <= now {
    @phase = :replenishing
    @settle_directory(now, edit events)
    @milestones += 1
  }

  if @phase is :replenishing and @spares.is_empty() {
    @phase = :steady
    if @replaced > 0 {
      events.push(Event { time: now, what: :replenished(@replaced) })
    }
  }
}

// Keeps the newest whole version of each file, and retires all else.
fn Station.settle_directory(edit self, now: Micros, edit events: List<Event>) {
  var whole_files = 0
  for name in @directory.names() {
    versions = @directory.versions(name)
    kept = versions.filter(version => @directory.entry(version)?.is_whole() == true).max()
    if kept is some(version) { @choices[name] = version }
    for version in versions {
      if version == kept { continue }
      if kept is not none { @give_up(version) }
      @retire(version)
    }

    if kept is none {
      events.push(Event { time: now, what: :lost(name) })
    } else {
      whole_files += 1
    }
  }

  events.push(Event { time: now, what: :rebuilt(whole_files) })
}

// No read gives this version from now on, even one that has heard all of it.
fn Station.give_up(edit self, version: Version) {
  edit entry = @directory.entry(version) else panic("only a known version is given up")
  entry.is_given_up = true
  if edit @reading is some(reading) { reading.forget(version) }
}

// Returns a spare to send now, if there is one.
pub fn Station.take_spare(edit self, now: Micros) -> Spare? {
  while (try @spares.peek()).turn <= now {
    spare = try @spares.pop(is_sooner)
    edit entry = @directory.entry(spare.seat.version) else continue
    entry.end_wait(spare.seat.index, spare.berth)

    // After a cut, a copy that seemed to be missing may have come home since.
    if entry.is_retired or entry.is_aloft(spare.seat.index, spare.berth) { continue }
    entry.set_aloft(spare.seat.index, spare.berth, true)
    if spare.is_replacement { @replaced += 1 }
    return spare
  }

  none
}

pub fn Station.shortage(self, route: Route, file_size: Int) -> Shortage? {
  @seating.shortage(route, frame.block_count(file_size))
}

// A write that has begun. Its last copy leaves at `ends`.
pub data Launch { version: Version, ends: Micros, staggered_for: Micros }

// Makes a spare for each copy of each block. There must be room, and no other write at this time.
pub fn Station.launch(
  edit self,
  now: Micros,
  name: Name,
  contents: [u8],
  route: Route,
  outlasting: Micros?,
) -> Launch {
  require not @is_listening()

  label = Label { version: u64(now), name, size: u32(contents.size) }
  var plan = @seating.book_file(label.version, frame.block_count(contents.size), route, now)
  if outlasting is some(span) and plan.any(berths => worst_endurance(berths) < span) {
    plan = @seating.rebook(label.version, plan, route, span)
  }

  @directory.add(label, route.size)
  var ends = now
  for index, berths in plan {
    edit entry = @directory.entry(label.version) else panic("it was just added")
    entry.place(u16(index), berths)
    seat = Seat { version: label.version, index: u16(index) }
    bytes = frame.encode(label, contents, seat.index, berths)
    for berth in entry.claim_vacancies(seat.index) {
      turn = berth.next_turn(now)
      @spares.push(Spare { turn, berth, seat, bytes, is_replacement: false }, is_sooner)
      ends = max(ends, turn)
    }
  }

  staggered_for = plan.map(berths => worst_endurance(berths)).min() else panic("it has a block")
  Launch { version: label.version, ends, staggered_for }
}

pub fn Station.begin_read(edit self, name: Str) { @reading = Reading(name) }

pub type Answer = contents(List<u8>) | nothing

// Ends the read and returns its answer, or returns none if it has to go on listening. An
// interrupted write can leave two versions. There's no answer until one is gone, or a later cut
// could bring the other back after this read had shown it to be outdated.
pub fn Station.finish_read(edit self) -> Answer? {
  reading = @reading else panic("a read has begun")
  if @is_listening() { return none }
  answer: Answer = match @directory.versions(reading.name) {
    // The file may have been lost only after each of its blocks had come home.
    [] => if reading.newest_whole() is some(contents) { :contents(contents) } else { :nothing }
    [version] => :contents(try reading.whole(version))
    else => return none
  }

  @reading = none
  answer
}
