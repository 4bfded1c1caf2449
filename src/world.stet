// The simulation: the sky, the station and the clock. This file has the commands. Each runs the
// clock until it's done, by the machinery in clockwork.stet. Between commands, every event up to
// now has happened.
part clockwork

import ./clock { Micros, never_due }
import ./endurance { all_outlast }
import ./events { Event }
import ./frame { Name, Version }
import ./lookahead { Chance }
import ./noise { Noise }
import ./path { Paths }
import ./seating { Route, Shortage }
import ./settling { Position, awaits_nothing, find_awaited, max_settling }
import ./sky { Berth, Body, Dial, shortest_trip }
import ./station { Station }
import ./store { Store }
import ./traffic { Count }

pub data Tally { caught: Int = 0, garbled: Int = 0, missed: Int = 0, replaced: Int = 0 }

// A cut came before the command was done. The power is back by the time that it fails with this.
pub data Interrupted {}

pub type World {
  pub readonly now: Micros = 0,
  pub readonly paths: Paths = Paths(),
  pub readonly store: Store = Store(),
  pub readonly station: Station = Station(),
  pub readonly tally: Tally = Tally {},
  pub noise: Noise,
  cuts: Heap<Cut> = Heap(),
  events: List<Event> = [],
  // For each name, the versions before this one have been overwritten or deleted. The station never
  // sees it, and it only serves to check each read's answer.
  outdated_before: Map<Text, Version> = Map(),
}
  claim if @station.reading is some(reading) { identical(reading.history, @store.history) }
  // Only these two begin a read, and `protect` does that by calling `read`.
  claim every method except [read, protect] {
    station.continues(@station.reading, old @station.reading)
  }

pub fn World.new(seed: u64 = 0) -> World { World { noise: Noise(seed) } }

// Returns what has happened since the last call.
pub fn World.take_events(edit self) -> List<Event> { @events.take() }

pub fn World.set_static(edit self, chance: Chance) { @noise.set_chance(chance) }

pub fn World.flare(edit self, body: Body) { @paths.flare(body, @now) }

pub type WriteFailure =
  | no_room(Shortage)
  | no_route(span: Micros, longest: Micros?)  // there's no longest without room for two copies

// Returns when every copy has been sent, and the last echo of any older version is gone. The new
// version goes up before the old one comes down, so it needs slots of its own. With `outlasting`,
// the route has to be the one that `choose_route` has just given for that span.
//
// The result is the longest cut that the new version's slots are staggered for, even if static has
// destroyed it by then.
pub fn World.write(
  edit self,
  name: Name,
  contents: [u8],
  route: Route,
  outlasting: Micros? = none,
) -> ignorable Micros {
  // The write is on record, and every other write to this name is outdated.
  claim if succeeds {
    @outdated_before.get(name) is some(version)
      and @store.history.get(version) is some(write)
      and write.name == name
      and write.contents == contents
      and every other: Version { other <= version or not @store.history.has(other) }
  }

  // Whenever a cut of that span starts, each stored block has a berth that's due after it.
  claim before Store.add(_, _, _, stored_route, berths, _) {
    if outlasting is some(span) { all_outlast(berths, stored_route.size, span) }
  }

  @make_room(route, contents.size)
  if @has_many_dead_frames() { @free_dead_frames() }
  launch = @station.launch(@now, name, contents.size, route, outlasting)
  guarantee = @store.add(launch.label, contents, route, launch.berths, @paths)
  @run_until(launch.ends)

  // The new version can't have been lost yet, since none of its farthest copies is home.
  @drain(@station.directory.versions(name).filter(version => version != launch.label.version))
  @outdated_before[name] = launch.label.version
  guarantee
}

// Looking for dead frames takes a while, so it waits until they're a fair share of the store.
fn World.has_many_dead_frames(self) -> Bool {
  (@store.copy_count - @station.directory.copies_wanted) * 32 > @store.copy_count
}

// Once the station has heard everything, a version that it doesn't know has nothing in flight.
fn World.free_dead_frames(edit self) {
  require not @station.is_listening()

  @store.retain(@paths, version => @station.directory.entry(version) is not none)
}

// Until it has heard everything, the station can't know which names and slots are in use.
fn World.finish_listening(edit self) {
  while @station.is_listening() { @run_to_milestone() }
}

// If slots are short, waits for those that the remains of lost files still hold.
pub fn World.make_room(edit self, route: Route, file_size: Int) {
  @finish_listening()
  while @station.shortage(route, file_size) is some(shortage) {
    if not @station.directory.has_retired() { fail WriteFailure.no_room(shortage) }
    @run_to_milestone()
  }
}

// Returns a route that has room to make a file outlast any cut of `span`. If there's none at first,
// waits until all remains of lost files and old versions are gone.
pub fn World.choose_route(edit self, file_size: Int, span: Micros) -> Route {
  @finish_listening()
  loop {
    if @station.route_outlasting(file_size, span) is some(route) { return route }
    if not @station.directory.has_retired() {
      fail WriteFailure.no_route(span, @station.longest_span(file_size))
    }

    while @station.directory.has_retired() { @run_to_milestone() }
  }
}

// Returns when the file's last echo is gone, or returns false if the station knows no such file.
pub fn World.delete(edit self, name: Str) -> Bool {
  // Every write to this name is outdated.
  claim if succeeds {
    @outdated_before.get(name) is some(version)
      and every other: Version { other < version or not @store.history.has(other) }
  }

  @finish_listening()
  versions = copy @station.directory.versions(name)
  @drain(versions)
  @outdated_before[name] = @store.next_version
  not versions.is_empty()
}

// After a cut, the station will believe any whole version that it hears. So a command isn't done
// while the sky still has an echo of what it replaced.
fn World.drain(edit self, versions: [Version]) {
  for version in versions { @station.retire(version, @now) }
  for version in versions {
    while @station.directory.entry(version) is not none { @run_to_milestone() }
  }
}

pub type Answer = contents(List<u8>) | nothing

pub fn World.read(edit self, name: Str) -> Answer {
  // Any bytes are exactly those of one write to this name, which isn't outdated. If the station had
  // already chosen between versions, it's the one that it kept.
  claim if succeeds and result is :contents(contents) {
    any version: Version {
      @store.history.get(version) is some(write)
        and write.name == name
        and write.contents == contents
        and version >= (@outdated_before.get(name) else 0)
        and (old @station).may_give(name, version)
    }
  }

  @station.begin_read(name, @now, @store.history)
  spec begun = @station.reading
  loop {
    invariant if @station.reading is some(reading) { reading.name == name }
    invariant station.continues(@station.reading, begun)

    match @station.finish_read() {
      some(:found(found)) => {
        if found.version < (@outdated_before.get(name) else 0) {
          panic("what has been overwritten or deleted never comes back")
        }

        return :contents(found.contents)
      }
      some(:nothing) => return :nothing
      none => @run_to_milestone()
    }
  }
}

pub type Protection =
  | unreadable
  | already_staggered(missing_copies: Int)
  | rewritten(contents: List<u8>, route: Route)

// Reads a file, and writes it again unless its slots already outlast any cut of `span`. So the new
// version is the stronger, and all of it is up before the old one comes down.
pub fn World.protect(edit self, name: Name, span: Micros) -> Protection {
  // It writes nothing but the bytes that a read of this name gave, and writes them for this span.
  claim before World.write(_, written_name, bytes, _, outlasting) {
    written_name == name
      and outlasting == span
      and any World.read(_, read_name) returned :contents(gathered) {
        read_name == name and gathered == bytes
      }
  }

  // It says that no copy is missing just if each one is in flight, and no flare has garbled it.
  claim if succeeds and result is :already_staggered(missing) {
    @station.directory.live_entry(name) is some(entry)
      and (missing == 0) == every recorded in entry.berths() {
        recorded is some(berth) and @paths.carry_unflared(berth, @now)
      }
  }

  :contents(contents) = @read(name) else return :unreadable

  // A file can be lost after the read has heard all of it. Then its slots count for nothing.
  if @station.directory.live_entry(name) is some(entry) and entry.is_staggered_for(span) {
    return :already_staggered(@paths.count_missing(entry.berths(), @now))
  }

  route = @choose_route(contents.size, span)
  @write(name, contents, route, span)
  :rewritten(contents, route)
}

// Cuts don't interrupt a wait. If it would end in the dark, it lasts until the power is back.
pub fn World.wait(edit self, span: Micros) {
  end = @now + span
  loop {
    @run_until(max(end, @now)) catch Interrupted(_) { continue }
    return
  }
}

spec fn World.is_settled(self) -> Bool {
  not @station.is_listening() and awaits_nothing(@station.directory, @paths, @now)
}

// Waits until the listening is over, every file that isn't lost has all of its copies in flight and
// intact, and no echo is left of a version older than one that the station kept. Returns false if
// that hasn't happened within `max_settling`.
pub fn World.settle(edit self) -> Bool {
  // Its answer is true of the sky, and no cut is due.
  claim if succeeds { result == @is_settled() and @next_cut() > @now }

  // It takes at most ten minutes, and gives up no sooner.
  claim if succeeds { @now <= old @now + 600 * clock.second }
  claim if succeeds and not result { @now == old @now + 600 * clock.second }

  // If there's nothing to wait for, nothing changes.
  claim if (old self).is_settled() and (old self).next_cut() > old @now {
    succeeds and identical(self, old self)
  }

  is_settled = @run_until_settled(min(@now + max_settling, @next_cut()))
  if @next_cut() > @now { return is_settled }

  // As a wait does, this also goes through a cut that begins just as the power returns.
  @wait(0)
  fail Interrupted {}
}

// Returns false if `limit` comes first.
fn World.run_until_settled(edit self, limit: Micros) -> Bool {
  claim result == @is_settled(), result or @now >= limit, @now <= max(limit, old @now)
  claim if (old self).is_settled() { identical(self, old self) }

  var position = Position {}
  loop {
    var end = limit
    if not @station.is_listening() {
      // A missing copy can't be back before its berth's turn, and an old one can't be gone. A file
      // may be lost sooner, but only by a garbled echo, and `advance` stops at each of those.
      awaited = find_awaited(@station.directory, @paths, @now, position) else return true
      position = awaited.position
      end = min(limit, awaited.berth.next_turn(@now))
    }

    if @now >= limit { return false }
    @advance(end)
  }
}

// Cuts the power now, and returns when it's back.
pub fn World.cut(edit self, span: Micros) {
  @plan_cut(span, 0)
  @wait(0)
}

// Arranges a cut for later, which interrupts whatever command is running then.
pub fn World.plan_cut(edit self, span: Micros, delay: Micros) {
  require span > 0, delay >= 0

  @cuts.push(Cut { start: @now + delay, end: @now + delay + span }, starts_sooner)
}
