// The ground station. This type is its whole memory. It can't see the sky: all that it learns comes
// through `hear`, as bytes.
import ./clock { Micros }
import ./directory { Directory }
import ./frame { Label, Name, Version }
import ./reading { Reading }
import ./seating { Route, Seat, Seating, Shortage }
import ./sky { Berth, Body }

// A copy that's waiting for its berth's turn.
pub data Spare { turn: Micros, berth: Berth, seat: Seat, bytes: List<u8> }

fn is_sooner(a: Spare, b: Spare) -> Bool { a.turn < b.turn }

pub type Station {
  pub readonly directory: Directory = Directory(),
  seating: Seating = Seating(),
  spares: Heap<Spare> = Heap(),
  reading: Reading? = none,
  // Counts the changes that a command might be waiting for, so that it needn't look after each
  // echo.
  pub readonly milestones: Int = 0,
}

pub fn Station.new() -> Station { Station {} }

// Handles an echo, and returns whether to send it out again.
pub fn Station.hear(edit self, now: Micros, body: Body, bytes: [u8]) -> Bool {
  echo = frame.verify(bytes) else return false
  edit entry = @directory.entry(echo.version()) else panic("every echo is in the directory")
  if edit @reading is some(reading) and reading.name == entry.label.name {
    if reading.gather(echo) { @milestones += 1 }
  }

  if entry.is_retired {
    entry.set_aloft(echo.index(), body.berth_at(now), false)
    @forget_if_gone(echo.version())
    return false
  }

  true
}

// Stops sending a version's echoes out again. They keep their slots until the last one is home.
pub fn Station.retire(edit self, version: Version) {
  edit entry = @directory.entry(version) else panic("only a known version is retired")
  entry.retire()
  @forget_if_gone(version)
}

fn Station.forget_if_gone(edit self, version: Version) {
  if @directory.entry(version)?.copies_aloft != 0 { return }
  for berth in @directory.remove(version).berths() { @seating.release(berth) }
  @milestones += 1
}

// When the station next has something to do, even if no echo comes.
pub fn Station.next_alarm(self) -> Micros? { @spares.peek()?.turn }

// Returns a spare to send now, if there is one.
pub fn Station.take_spare(edit self, now: Micros) -> Spare? {
  if (try @spares.peek()).turn > now { return none }
  spare = try @spares.pop(is_sooner)
  edit entry = @directory.entry(spare.seat.version) else panic("every spare is in the directory")
  entry.end_wait(spare.seat.index, spare.berth)
  entry.set_aloft(spare.seat.index, spare.berth, true)
  spare
}

pub fn Station.shortage(self, route: Route, file_size: Int) -> Shortage? {
  @seating.shortage(route, frame.block_count(file_size))
}

// A write that has begun. Its last copy leaves at `ends`.
pub data Launch { version: Version, ends: Micros }

// Makes a spare for each copy of each block. There must be room, and no other write at this time.
pub fn Station.launch(edit self, now: Micros, name: Name, contents: [u8], route: Route) -> Launch {
  label = Label { version: u64(now), name, size: u32(contents.size) }
  plan = @seating.book_file(label.version, frame.block_count(contents.size), route, now)
  @directory.add(label)
  var ends = now
  for index, berths in plan {
    edit entry = @directory.entry(label.version) else panic("it was just added")
    entry.place(u16(index), berths)
    seat = Seat { version: label.version, index: u16(index) }
    bytes = frame.encode(label, contents, seat.index, berths)
    for berth in entry.claim_vacancies(seat.index) {
      @spares.push(Spare { turn: berth.next_turn(now), berth, seat, bytes }, is_sooner)
      ends = max(ends, berth.next_turn(now))
    }
  }

  Launch { version: label.version, ends }
}

pub fn Station.begin_read(edit self, name: Str) { @reading = Reading(name) }

pub type Answer = contents(List<u8>) | nothing

// Ends the read and returns its answer, or returns none if it has to go on listening.
pub fn Station.finish_read(edit self) -> Answer? {
  reading = @reading else panic("a read has begun")
  answer: Answer = match @directory.versions(reading.name) {
    [] => :nothing
    [version] => :contents(try reading.whole(version))
    else => return none
  }

  @reading = none
  answer
}
