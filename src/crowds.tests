// Checks the main rules against the sky itself after every command, in skies that are too crowded
// for the plain version.
import ./clock { Micros }
import ./script { Command }
import ./sky { Berth, Body }
import ./test_helpers/stories { crowded_sky, many_files }
import ./world { World }

// What one name may hold. It has several contents only after an interrupted write.
data File { allowed: List<List<u8>> = [], oldest_version: Int = 0 }

// The echo that's next due in a berth.
data Sighting { berth: Berth, due: Micros, version: u64, index: u16 }

// Looks at every berth in turn, and expects each echo to have a stored frame that names its berth.
fn sightings(world: World) -> List<Sighting> {
  var stored = Map<u64, List<u32>>(), found = List<Sighting>()
  for batch in world.store.batches { stored[batch.version] = batch.frames }
  for path in world.paths.all {
    for slot in 0..path.body.slot_count() {
      berth = Berth(path.body, slot)
      if not path.has_echo(berth.slot) { continue }
      echo = world.store.frame(berth)
      var is_named = false
      for number in 0..echo.copy_count() { is_named = is_named or echo.berth(number) == berth }
      expect is_named and stored.has(echo.version())
      due = berth.next_turn(world.now)
      found.push(Sighting { berth, due, version: echo.version(), index: echo.index() })
    }
  }

  found
}

// Without static or flares, the echoes that outlast a cut are those that are due after it, with the
// frames that they had. One that's due just as the power returns has been heard by now.
fn check_cut(take world: World, span: Micros) {
  before = sightings(world)
  (end, missed) = (world.now + span, world.tally.missed)
  world.cut(span)
  if world.now != end { return }  // It overlapped a planned cut.
  expect sightings(world).filter(echo => echo.due != end + echo.berth.body.round_trip)
    == before.filter(echo => echo.due > end)
  expect world.tally.missed - missed == before.count(echo => echo.due < end)
}

fn run(edit world: World, command: Command, edit files: Map<Text, File>) {
  match command {
    :write(name, :random_bytes(size), :via(route)) => {
      world.make_room(route, size)
      began = world.now
      contents = List.filled_by(size, at => u8.wrap(began / 250 + at / 7))
      edit file = files.get_or_insert(name, File {})
      file.allowed.push(contents)
      world.write(name, contents, route)
      file = File { allowed: [contents], oldest_version: began }
    }
    :read(name) => {
      edit file = files.get_or_insert(name, File {})
      :contents(contents) = world.read(name) else {
        file = File { oldest_version: world.now }
        return
      }

      expect file.allowed.has(contents)
      file.allowed = [contents]
    }
    :delete(name) => {
      _ = world.delete(name)
      files[name] = File { oldest_version: world.now }
    }
    :wait(span) => world.wait(span)
    :cut(span) => {
      check_cut(world, span)
      world.cut(span)
    }
    :plan_cut(span, delay) => world.plan_cut(span, delay)
    :set_static(chance) => world.set_static(min(chance, 3000))
    :flare(body) => world.flare(body)
    else => {}
  }
}

fn check_rules(source: Str, seed: u64) {
  var world = World(seed), files = Map<Text, File>()
  for command in script.parse(source) {
    run(edit world, command, edit files) catch _ {}  // It's interrupted, or there's no room.
    for echo in sightings(world) {
      expect echo.version >= files[world.store.frame(echo.berth).name()].oldest_version
    }
  }
}

test "the rules hold when every path is crowded or full" (seed: u64) {
  set_time_limit(120s)
  source = crowded_sky(Body.all, 16)
  trace(source)
  check_rules(source, seed)
}

test "the rules hold among many files, whose frames are freed and reused" (seed: u64) {
  set_time_limit(120s)
  source = many_files(20, 80)
  trace(source)
  check_rules(source, seed)
}
