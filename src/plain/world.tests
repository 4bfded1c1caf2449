// The simulation: the sky, the station and the clock, which jumps from each event to the next.
// Each command runs the clock until it's done. Between commands, every event up to now has
// happened.
import ../clock { Micros, second }
import ../events { Event }
import ./frame { Name, Version }
import ./noise { Chance, Noise }
import ./path { Path }
import ./seating { Route, Shortage }
import ../sky { Body }
import ./station { Answer, Station }

const never_due = Int.max_value()

pub data Tally { caught: Int = 0, garbled: Int = 0, missed: Int = 0, replaced: Int = 0 }

data Cut { start: Micros, end: Micros }

fn starts_sooner(a: Cut, b: Cut) -> Bool { a.start < b.start }

// A cut came before the command was done. The power is back by the time that it fails with this.
pub data Interrupted {}

pub type World {
  pub readonly now: Micros = 0,
  pub readonly paths: List<Path> = Body.all.map(body => Path(body)),
  pub readonly station: Station = Station(),
  pub readonly tally: Tally = Tally {},
  noise: Noise,
  cuts: Heap<Cut> = Heap(),
  events: List<Event> = [],
}

pub fn World.new(seed: u64 = 0) -> World { World { noise: Noise(seed) } }

// Returns what has happened since the last call.
pub fn World.take_events(edit self) -> List<Event> { @events.take() }

pub fn World.set_static(edit self, chance: Chance) { @noise.chance = chance }

pub fn World.flare(edit self, body: Body) { @paths[Int(body)].flare(@now) }

pub type WriteFailure = no_room(Shortage) | no_route(span: Micros, longest: Micros)

// Returns when every copy has been sent, and the last echo of any older version is gone. The new
// version goes up before the old one comes down, so it needs slots of its own. The result is the
// longest cut that those are staggered for.
pub fn World.write(
  edit self,
  name: Name,
  contents: [u8],
  route: Route,
  outlasting: Micros?,
) -> Micros {
  @make_room(route, contents.size)
  launch = @station.launch(@now, name, contents, route, outlasting)
  @run_until(launch.ends)

  // The new version can't have been lost yet, since none of its farthest copies is home.
  @drain(@station.directory.versions(name).filter(version => version != launch.version))
  launch.staggered_for
}

// If slots are short, waits for those that the remains of lost files still hold.
pub fn World.make_room(edit self, route: Route, file_size: Int) {
  @finish_listening()
  while @station.shortage(route, file_size) is some(shortage) {
    if not @station.directory.has_retired() { fail WriteFailure.no_room(shortage) }
    @run_to_milestone()
  }
}

pub fn World.choose_route(edit self, file_size: Int, span: Micros) -> Route {
  @finish_listening()
  blocks = frame.block_count(file_size)
  if @station.seating.route_outlasting(blocks, span) is some(route) { return route }
  while @station.directory.has_retired() { @run_to_milestone() }
  @station.seating.route_outlasting(blocks, span)
    else fail WriteFailure.no_route(span, @station.seating.longest_span(blocks))
}

// Returns when the file's last echo is gone, or returns false if the station knows no such file.
pub fn World.delete(edit self, name: Str) -> Bool {
  @finish_listening()
  versions = @station.directory.versions(name)
  @drain(versions)
  not versions.is_empty()
}

// After a cut, the station will believe any whole version that it hears. So a command isn't done
// while the sky still has an echo of what it replaced.
fn World.drain(edit self, versions: [Version]) {
  for version in versions { @station.retire(version) }
  for version in versions {
    while @station.directory.entry(version) is not none { @run_to_milestone() }
  }
}

pub fn World.read(edit self, name: Str) -> Answer {
  @station.begin_read(name)
  loop {
    if @station.finish_read() is some(answer) { return answer }
    @run_to_milestone()
  }
}

// Cuts don't interrupt a wait. If it would end in the dark, it lasts until the power is back.
pub fn World.wait(edit self, span: Micros) {
  end = @now + span
  loop {
    @run_until(max(end, @now)) catch Interrupted(_) { continue }
    return
  }
}

// Looks after every event, for up to ten minutes.
pub fn World.settle(edit self) {
  end = @now + 600 * second
  while not @is_settled() {
    if not @step(min(end, @next_cut())) { break }
  }

  stop = if @is_settled() { @now } else { min(end, @next_cut()) }
  is_interrupted = @next_cut() <= stop
  @wait(stop - @now)
  if is_interrupted { fail Interrupted {} }
}

pub fn World.is_settled(self) -> Bool {
  entries = @station.directory.entries
  if @station.is_listening() { return false }
  if entries.any((_, entry) => not entry.is_retired and entry.copies_aloft < entry.copies_wanted) {
    return false
  }

  // A version is in the directory until its last echo has come home.
  if entries.any((version, entry) => version < (@station.choices.get(entry.label.name) else 0)) {
    return false
  }

  // The station doesn't know yet what a flare has garbled. Those echoes are the first on their
  // path.
  for path in @paths {
    for echo in path.echoes {
      if not path.is_garbled(echo) { break }
      seat = @station.seating.seat(path.body.berth_at(echo.due)) else panic("every echo has a seat")
      if entries.get(seat.version)?.is_retired == false { return false }
    }
  }

  true
}

// Cuts the power now, and returns when it's back.
pub fn World.cut(edit self, span: Micros) {
  @plan_cut(span, 0)
  @wait(0)
}

// Arranges a cut for later, which interrupts whatever command is running then.
pub fn World.plan_cut(edit self, span: Micros, delay: Micros) {
  require span > 0, delay >= 0

  @cuts.push(Cut { start: @now + delay, end: @now + delay + span }, starts_sooner)
}

fn World.next_cut(self) -> Micros { @cuts.peek()?.start else never_due }

// Goes through the next cut, and any that overlap it. An echo that's due at the very moment that
// the power fails or returns is caught.
fn World.black_out(edit self) {
  first = @cuts.pop(starts_sooner) else panic("the station only waits for what's on its way")
  @events.push(Event { time: first.start, what: :power_off })
  @now = first.end
  while @next_cut() < @now and @cuts.pop(starts_sooner) is some(cut) { @now = max(@now, cut.end) }
  @station = Station.after_cut(@now)

  var missed = 0
  for edit path in @paths {
    while path.receive(@now - 1) is not none { missed += 1 }
  }

  @tally.missed += missed
  @events.push(Event { time: @now, what: :power_on(missed) })
  _ = @step(@now)
}

// Until it has heard everything, the station can't know which names and slots are in use.
fn World.finish_listening(edit self) {
  while @station.is_listening() { @run_to_milestone() }
}

fn World.run_until(edit self, end: Micros) {
  limit = min(end, @next_cut())
  while @step(limit) {}
  if @next_cut() <= end {
    @black_out()
    fail Interrupted {}
  }

  @now = end
}

fn World.run_to_milestone(edit self) {
  seen = @station.milestones
  limit = @next_cut()
  while @station.milestones == seen {
    if not @step(limit) {
      @black_out()
      fail Interrupted {}
    }
  }
}

// Jumps to the next event and handles all that happens then, unless that's after `limit`.
fn World.step(edit self, limit: Micros) -> Bool {
  var now = @station.next_alarm() else never_due
  for path in @paths { now = min(now, path.next_due() else never_due) }
  if now > limit or now == never_due { return false }
  @now = now

  for edit path in @paths {
    var echo = path.receive(now) else continue
    @tally.caught += 1
    if path.is_garbled(echo) or @noise.strikes() {
      @noise.garble(edit echo.frame)
      @tally.garbled += 1
    }

    if @station.hear(now, path.body, echo.frame, edit @events) { path.send(now, echo.frame) }
  }

  while @station.take_spare(now) is some(spare) {
    if spare.is_replacement { @tally.replaced += 1 }
    @paths[Int(spare.berth.body)].send(now, spare.bytes)
  }

  @station.review(now, edit @events)
  true
}
