// The ground station. This type is its whole memory. It can't see the sky: all that it learns comes
// through its three ways to hear an echo.
//
// Most intact echoes tell it nothing new, and are simply relayed. It only has to hear those that
// come in the berths that it watches, and the first in each berth after a cut.
import ./agenda { Agenda }
import ./clock { Micros, never_due }
import ./directory { Directory, Entry, EntryId }
import ./endurance { all_outlast }
import ./events { Event }
import ./frame { History, Intact, Label, Name, Version }
import ./reading { Found, Reading, Wanted }
import ./seating { BlockId, Route, Seating, Shortage, aloft, booked, covered, maiden }
import ./sky { Berth, Dial, longest_trip }
import ./slots { each_bit }
import ./spares { Spares }

type Phase =
  | listening(until: Micros)  // after a cut, there may be echoes that it hasn't heard yet
  | replenishing
  | steady

pub type Station {
  phase: Phase = :steady,
  replaced: Int = 0,  // copies, since the power came on
  pub readonly directory: Directory = Directory(),
  seating: Seating = Seating(),
  spares: Spares = Spares(),
  pub readonly reading: Reading? = none,
  pub watched: Agenda = Agenda(),
  // Counts the changes that a command might be waiting for, so that it needn't look after each
  // echo.
  pub readonly milestones: Int = 0,
}
  // No version is ruled out until the listening ends.
  claim if @phase is :listening(_) and @reading is some(reading) { reading.wanted is :any_version }
  // A read may end, but it stays a read of the same file, and of any version that it's held to.
  claim every method except [begin_read] { continues(@reading, old @reading) }

pub spec fn continues(later: Reading?, earlier: Reading?) -> Bool {
  now = later else return true
  earlier is some(then)
    and now.name == then.name
    and identical(now.history, then.history)
    and (then.wanted is :any_version or now.wanted == then.wanted)
}

// Whether the echo was written before any read that's in progress began.
pub spec fn Station.can_gather(self, echo: Intact) -> Bool {
  if @reading is some(reading) { echo.is_from(reading.history) } else { true }
}

// A station under a sky that's known to be empty.
pub fn Station.new() -> Station { Station {} }

// Leaves the station knowing nothing but the time. Whatever outlasted the cut will be home within
// the longest round trip. Until then it relays and replaces, but can't say that anything is lost.
pub fn Station.restart(edit self, now: Micros) {
  @phase = :listening(now + longest_trip)
  @replaced = 0
  @directory.clear()
  @seating.clear()
  @spares.clear()
  @reading = none
  @watched.clear()
  @milestones = 0
}

pub fn Station.is_listening(self) -> Bool { @phase is :listening(_) }

// When the power came back, if the station is still listening.
pub fn Station.listening_since(self) -> Micros? {
  if @phase is :listening(until) { until - longest_trip } else { none }
}

// Handles an intact echo, and returns whether to send it out again. The dial is set to the time
// that `Spares.add` counts from.
pub fn Station.hear(edit self, now: Micros, came_in: Berth, echo: Intact, dial: Dial) -> Bool {
  proved require came_in.is_turn(now), @can_gather(echo)

  @hear_first(now, came_in, echo, dial, _ => false)
  block = @seating.block(came_in) else panic("the echo has just been heard")
  @gather(echo)
  if @directory.at(block.file()).is_retired() {
    @drop_retired(came_in, block.file())
    return false
  }

  // A missing copy is replaced in its own berth, so the block stays staggered. Then the other
  // copies have nothing to add.
  for number in 0..echo.copy_count() {
    berth = echo.berth(number)
    @watched.remove(berth)
    if @seating.has(berth, covered) { continue }
    @seating.set(berth, covered)
    @spares.add(berth, now, dial.next_turn(berth))
  }

  true
}

inline fn Station.gather(edit self, echo: Intact) {
  proved require @can_gather(echo)

  if edit @reading is some(reading) and reading.gather(echo) { @milestones += 1 }
}

// Handles an intact echo that may be the first in its berth since a cut. If its block is new, this
// rebuilds that part of the directory, and makes a spare for each other copy in case it's missing.
//
// The echoes since the dial's time may be delivered in any order. `is_coming` says whether a berth
// has one, so that the spares are made when the block's first copy really came home.
pub inline fn Station.hear_first(
  edit self,
  now: Micros,
  came_in: Berth,
  echo: Intact,
  dial: Dial,
  is_coming: fn(Berth) -> Bool,
) {
  proved require came_in.is_turn(now), @can_gather(echo)

  if @seating.has(came_in, booked) { return @seating.set(came_in, aloft) }
  if not @is_listening() { panic("every echo has a booked berth") }
  block = BlockId(@directory.find_or_add(echo), echo.index())
  edit entry = @directory.at(block.file())
  var passed: u64 = 0
  entry.record_berths(block.index(), number => {
    berth = echo.berth(number)
    @seating.book(berth, block, covered)
    turn = dial.next_turn(berth)
    if turn > now {
      @spares.add(berth, now, turn)
    } else if berth != came_in {
      passed |= u64(1) << number
    }

    berth
  })

  // Of the other copies whose berths have passed by now, one may have come home first.
  var first = came_in, heard = now
  each_bit(passed, number => {
    berth = echo.berth(number)
    turn = dial.next_turn(berth)
    if is_coming(berth) and (turn, Int(berth.body)) < (heard, Int(first.body)) {
      (first, heard) = (berth, turn)
    }
  })

  each_bit(passed, number => {
    berth = echo.berth(number)
    if berth != first { @spares.add(berth, heard, dial.next_turn(berth)) }
  })

  entry.note_arrival(heard, first.body)
  @seating.set(came_in, aloft)
  @gather(echo)
}

// A garbled echo's own header can't be trusted, so it's known only by the slot that it came in.
pub fn Station.hear_garbled(edit self, now: Micros, came_in: Berth, edit events: List<Event>) {
  proved require came_in.is_turn(now)

  @watched.remove(came_in)
  block = @seating.block(came_in) else {
    if @is_listening() { return }
    panic("every echo has a booked berth")
  }

  id = block.file()
  if @directory.at(id).is_retired() { return @drop_retired(came_in, id) }
  @seating.unset(came_in, if @spares.has(came_in) { aloft } else { aloft | covered })

  // Any other copy can replace this one.
  dial = Dial(now)
  var is_lost = true
  for recorded in @directory.at(id).block_berths(block.index()) {
    berth = recorded else panic("a booked block has its berths recorded")
    if not @seating.has(berth, covered) { continue }
    is_lost = false
    @watched.add(berth, dial.next_turn(berth))
  }

  if not is_lost { return }
  @directory.at(id).lose_block()
  if @is_listening() { return }
  label = @directory.at(id).label
  @retire(label.version, now)
  if @directory.live_version(label.name) is none {
    events.push(Event { time: now, what: :lost(label.name) })
  }
}

// Stops sending a version's echoes out again. They keep their slots until the last one is home.
// Does nothing if the version is retired already.
pub fn Station.retire(edit self, version: Version, now: Micros) {
  require not @is_listening()

  id = @directory.find(version) else panic("only a known version is retired")
  if @directory.at(id).is_retired() { return }
  dial = Dial(now)
  for recorded in @directory.at(id).berths() {
    berth = recorded else continue
    @spares.remove(berth)
    if @seating.has(berth, aloft) { @watched.add(berth, dial.next_turn(berth)) }
  }

  @directory.retire(id, @copies_aloft(@directory.at(id)))
  @forget_if_gone(id)
}

fn Station.drop_retired(edit self, berth: Berth, id: EntryId) {
  @seating.unset(berth, aloft)
  @watched.remove(berth)
  @directory.at(id).count_down()
  @forget_if_gone(id)
}

// Forgets a retired version once it has no echoes left.
fn Station.forget_if_gone(edit self, id: EntryId) {
  if @directory.at(id).echoes_left != 0 { return }
  for recorded in @directory.remove(id).berths() {
    berth = recorded else continue
    @seating.release(berth)
    @watched.remove(berth)
  }

  @milestones += 1
}

// Whether the version that has this entry is live, or may turn out to be. One that has no entry is
// gone, unless the station is still listening and may yet hear of it.
pub inline fn Station.may_keep(self, entry: read Entry?) -> Bool {
  if entry is some(known) { not known.is_retired() } else { @is_listening() }
}

pub fn Station.copies_aloft(self, entry: Entry) -> Int {
  entry.berths().count(recorded => recorded is some(berth) and @seating.has(berth, aloft))
}

pub fn Station.has_spare(self, entry: Entry, index: Int) -> Bool {
  entry.block_berths(index).any(recorded => recorded is some(berth) and @spares.has(berth))
}

// When the station next has an echo to hear or a spare to send.
pub inline fn Station.next_event(self) -> Micros { min(@watched.first_turn(), @spares.next_turn()) }

// When the phase of recovery may next change.
pub fn Station.next_review(self) -> Micros {
  match @phase {
    :listening(until) => until
    :replenishing => @spares.last_turn
    :steady => never_due
  }
}

// Moves on to the next phase of recovery, if it's time.
pub fn Station.review(edit self, now: Micros, edit events: List<Event>) {
  // When the listening ends, a read that's in progress is held to the version that's kept.
  claim if (old self).is_listening() and not @is_listening() and @reading is some(reading) {
    if @directory.live_version(reading.name) is some(kept) { reading.wanted == :only(kept) }
  }

  if @phase is :listening(until) and until <= now {
    @phase = :replenishing
    @choose_versions(now, edit events)
    @milestones += 1
  }

  if @phase is :replenishing and @spares.last_turn <= now {
    @phase = :steady
    if @replaced > 0 {
      events.push(Event { time: now, what: :replenished(@replaced) })
    }
  }
}

// Keeps the newest whole version of each file, and retires all else.
fn Station.choose_versions(edit self, now: Micros, edit events: List<Event>) {
  proved require not @is_listening(),
    if @reading is some(reading) { reading.wanted is :any_version }

  var whole_files = 0, lost = List<Text>(), unwanted = List<Version>(), older = List<Version>()
  @directory.each_file((name, versions) => {
    var kept: Version? = none
    for version in versions {
      if @directory.entry(version)?.is_whole() == true { kept = max(version, kept else version) }
    }

    for version in versions {
      if version != kept { unwanted.push(version) }
      if kept is some(chosen) and version < chosen { older.push(version) }
    }

    if kept is none { lost.push(name) } else { whole_files += 1 }
  })

  for version in older {
    @directory.at(@directory.find(version) else panic("it's listed")).displace()
  }

  for version in unwanted { @retire(version, now) }
  if edit @reading is some(reading) and @directory.live_version(reading.name) is some(kept) {
    reading.hold_to(kept)
  }

  for name in lost.sorted() { events.push(Event { time: now, what: :lost(name) }) }
  events.push(Event { time: now, what: :rebuilt(whole_files) })
}

// Offers each spare whose turn has come to `send`, which returns false if the berth has an echo in
// it already. That happens after a cut, when a copy that seemed to be missing comes home. Returns
// how many lost copies were replaced.
pub inline fn Station.send_spares(edit self, now: Micros, send: fn(Berth) -> Bool) -> Int {
  var replaced = 0
  @spares.take_due(now, berth => {
    if send(berth) { replaced += Int(not @seating.has(berth, maiden)) }
    @seating.unset(berth, maiden)
    @seating.set(berth, aloft)
  })

  @replaced += replaced
  replaced
}

pub fn Station.shortage(self, route: Route, file_size: Int) -> Shortage? {
  @seating.shortage(route, frame.block_count(file_size))
}

pub fn Station.route_outlasting(self, file_size: Int, span: Micros) -> Route? {
  @seating.route_outlasting(frame.block_count(file_size), span)
}

pub fn Station.longest_span(self, file_size: Int) -> Micros? {
  @seating.longest_span(frame.block_count(file_size))
}

// A write that has begun. It has its berths block by block, and its last copy leaves at `ends`.
pub data Launch { label: Label, berths: List<Berth>, ends: Micros }

// Makes a spare for each copy of each block. There must be room, and no other write at this time.
pub fn Station.launch(
  edit self,
  now: Micros,
  name: Name,
  size: Int,
  route: Route,
  outlasting: Micros?,
) -> Launch {
  require not @is_listening(), @reading is none
  claim if outlasting is some(span) { all_outlast(result.berths, route.size, span) }

  label = Label { version: u64(now), name, size: u32(size) }
  id = @directory.add(label, route.size)
  blocks = frame.block_count(size)
  plan = match outlasting {
    some(span) => @seating.book_outlasting(id, blocks, route, now, span)
    none => @seating.book_file(id, blocks, route, now)
  }

  for index in 0..blocks {
    @directory.at(id).record_berths(index, number => plan[index * route.size + number])
  }

  dial = Dial(now)
  var ends = now
  for berth in plan {
    @spares.add(berth, now, dial.next_turn(berth))
    ends = max(ends, dial.next_turn(berth))
  }

  Launch { label, berths: plan, ends }
}

// Once the station has chosen, a new read can only give the version that it still keeps.
pub spec fn Station.may_give(self, name: Str, version: Version) -> Bool {
  @is_listening() or @directory.live_version(name) == version
}

pub fn Station.begin_read(edit self, name: Str, now: Micros, history: ProofOnly<History>) {
  claim @reading is some(reading) and reading.name == name and identical(reading.history, history)
  claim if @reading is some(reading) {
    every version: Version { reading.wanted.allows(version) == @may_give(name, version) }
  }

  // A retired version is outdated or has lost a block, so a read that begins now can't give it.
  wanted: Wanted = match @directory.live_version(name) {
    _ if @is_listening() => :any_version
    some(version) => :only(version)
    none => :no_version
  }

  @reading = Reading(name, wanted, history)
  dial = Dial(now)
  for version in @directory.versions(name) {
    entry = @directory.entry(version) else panic("every listed version has an entry")
    for recorded in entry.berths() {
      if recorded is some(berth) { @watched.add(berth, dial.next_turn(berth)) }
    }
  }
}

pub type Outcome = found(Found) | nothing

// Ends the read and returns its answer, or returns none if it has to go on listening. An
// interrupted write can leave two versions. There's no answer until one is gone, or a later cut
// could bring the other back after this read had shown it to be outdated.
pub fn Station.finish_read(edit self) -> Outcome? {
  claim if result is some(:found(found)) {
    old @reading is some(reading) and found.was_written(reading.name, reading.history)
  }

  // It gives no version but the one that it's held to, and gives that if it has heard all of it.
  claim if result is some(outcome) and old @reading is some(reading) {
    match reading.wanted {
      :only(kept) if reading.has_heard_all(kept) =>
        outcome is :found(found) and found.version == kept
      :only(_) | :no_version => outcome is :nothing
      :any_version => true
    }
  }

  // The station knows of no other version that a cut could bring back.
  claim if result is some(outcome) and old @reading is some(reading) {
    not @is_listening() and every version in @directory.versions(reading.name) {
      outcome is :found(found) and found.version == version
    }
  }

  reading = @reading else panic("a read has begun")
  if @is_listening() { return none }
  outcome: Outcome = match @directory.versions(reading.name) {
    // The file may have been lost only after each of its blocks had come home.
    [] => if reading.newest_whole() is some(found) { :found(found) } else { :nothing }
    [version] => :found(try reading.whole(version))
    else => return none
  }

  @reading = none
  outcome
}
