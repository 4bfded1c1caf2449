// Works out which cuts each file can outlast. This looks at the sky itself, as the station can't.
// It counts the intact echoes that are in flight now, and supposes that no more are garbled.
import ../clock { Micros }
import ./frame { Label, Version }
import ../sky { Berth, longest_trip }
import ./world { World }

// The longest cut from `start` that one block outlasts, if it has copies in these berths.
fn endurance(berths: [Berth], start: Micros) -> Micros {
  var longest = 0
  for berth in berths { longest = max(longest, berth.next_turn(start) - start) }
  longest
}

// The longest cut that one block outlasts whenever it starts. The worst moment is just before one
// of the copies arrives, and the timetable repeats, so there are few to try.
pub fn worst_endurance(berths: [Berth]) -> Micros {
  var worst: Micros? = none
  for berth in berths {
    var arrival = berth.next_turn(0)
    while arrival <= longest_trip {
      span = endurance(berths, arrival - 1) - 1
      worst = min(span, worst else span)
      arrival += berth.body.round_trip
    }
  }

  worst else 0
}

// One version of a file, with the berths of each block's intact echoes.
pub type Flock { pub readonly label: Label, blocks: List<List<Berth>> }

pub fn Flock.echo_count(self) -> Int { @blocks.sum(berths => berths.size) }

// The longest cut that the file outlasts if it starts at this time, which is now or later.
pub fn Flock.outlasts_from(self, start: Micros) -> Micros {
  @weakest(berths => endurance(berths, start))
}

// The longest cut that the file outlasts however badly it's timed.
pub fn Flock.always_outlasts(self) -> Micros { @weakest(berths => worst_endurance(berths)) }

fn Flock.weakest(self, measure: fn([Berth]) -> Micros) -> Micros {
  @blocks.map(berths => measure(berths)).min() else panic("even an empty file has a block")
}

// Returns the version that the station will keep of each file, by name. A file that's lost, or is
// bound to be, is left out.
pub fn survey(world: World) -> Map<Text, Flock> {
  var by_name = Map<Text, Flock>()
  flocks = flocks_in_flight(world)
  for version, flock in flocks {
    if not will_be_whole(flock, world) { continue }
    if flocks.any((_, other) => displaces(other, flock, world)) { continue }
    if by_name.get(flock.label.name) is some(other) and other.label.version > version { continue }
    by_name[flock.label.name] = flock
  }

  by_name
}

pub fn intact_echoes(world: World, version: Version) -> Int {
  flocks_in_flight(world).get(version)?.echo_count() else 0
}

fn flocks_in_flight(world: World) -> Map<Version, Flock> {
  var flocks = Map<Version, Flock>()

  // A file that the station knows may have nothing in flight but garbled echoes, and still have
  // spares.
  directory = world.station.directory
  for name in directory.names() {
    for version in directory.versions(name) {
      entry = directory.entry(version) else panic("every listed version has an entry")
      flocks[version] = empty_flock(entry.label)
    }
  }

  for path in world.paths {
    for echo in path.echoes {
      if path.is_garbled(echo) { continue }
      intact = frame.verify(echo.frame) else panic("only intact frames are sent")
      edit flock = flocks.get_or_insert_by(intact.version(), () => empty_flock(intact.label()))
      flock.blocks[intact.index()].push(path.body.berth_at(echo.due))
    }
  }

  flocks
}

fn empty_flock(label: Label) -> Flock {
  Flock { label, blocks: List.filled(frame.block_count(label.size), List<Berth>()) }
}

fn will_be_whole(flock: Flock, world: World) -> Bool {
  entry = world.station.directory.entry(flock.label.version)
  if entry?.is_retired == true { return false }
  for index, berths in flock.blocks {
    if berths.is_empty() and entry?.has_spare(u16(index)) != true { return false }
  }

  true
}

// Whether the station will choose `newer` when it stops listening. It takes a garbled echo for a
// copy until that comes home.
fn displaces(newer: Flock, flock: Flock, world: World) -> Bool {
  until = world.station.listening_until() else return false
  if newer.label.name != flock.label.name or newer.label.version <= flock.label.version {
    return false
  }

  var hopeful = copy newer
  for path in world.paths {
    for echo in path.echoes {
      sent = frame.verify(echo.frame) else panic("only intact frames are sent")
      if sent.version() == newer.label.version and echo.due > until {
        hopeful.blocks[sent.index()].push(path.body.berth_at(echo.due))
      }
    }
  }

  will_be_whole(hopeful, world)
}
