// An overwrite that a cut has torn can leave two versions. These test which one the station keeps,
// what reads and `outlast` give meanwhile, and what `settle` leaves in the sky.
import sim
import ../clock { Micros, second }
import ../frame { Version }
import ../script
import ../sky { longest_trip, shortest_trip }
import ../test_helpers/echoes
import ../test_helpers/stories { any_reads_around_choice, any_settling_around_choice }
import ../test_helpers/transcripts { last_row, story, transcript }
import ../test_helpers/worlds { echo_counts, holds, pattern }
import ../world { Interrupted, World }

test "an overwrite that's cut short leaves the old version or the new one" {
  var world = World()
  world.write("a", pattern(1000), [:thule, :thule])

  // After 50 ms, only two of the four new blocks have left.
  delay = each(50_000, 1 * second)
  world.plan_cut(second, delay)
  expect world.write("a", pattern(900), [:thule, :thule]) fails Interrupted {}
  expect world.read("a") == :contents(pattern(if delay < second { 1000 } else { 900 }))
  world.wait(longest_trip)
  expect echo_counts(world) == [0, 0, 0, 0, 8]
}

test "once a read has shown the new version, no cut brings the old one back" {
  var world = World()
  world.write("a", "old", [:thule, :thule])
  world.plan_cut(1000, second)
  expect world.write("a", "new", [:pip]) fails Interrupted {}
  expect world.read("a") == holds("new")
  world.cut(6 * second)
  expect world.read("a") == :nothing
}

// Overwrites "old" with "new" via one body, which a cut interrupts, and then runs the commands.
// Returns the lines that follow the interruption.
fn after_torn_overwrite(body: Str, commands: Str) -> List<Text> {
  text = transcript("write a old\ncut 1us in 10s\nwrite a new via {body}\n{commands}")
  lines = text.lines()
  expect lines[..5] == [
    "0:01:00.020  wrote a via pip vesper thule: 3 bytes, CRC 3f5dd4e5",
    "0:01:00.020  a cut of 0.000001s is coming at 0:01:10.020",
    "0:01:10.020  POWER OFF",
    "0:01:10.020  POWER ON, after 0 echoes arrived in the dark",
    "0:01:10.020  the cut interrupted the write of a",
  ]

  lines[5..].map(line => copy line)
}

test "a read that has heard the old version doesn't give it once the new one is kept" {
  expect after_torn_overwrite("thule", "wait 235s\nflare thule\nread a\nread a") == [
    "0:05:05.020  a flare garbles 2 echoes on the path to thule",
    "0:05:10.020  directory rebuilt, with 1 whole file",
    "0:05:10.020  replenished 1 copy",
    "0:09:00.040  a is lost: it has a block with no copy left",
    "0:09:00.040  can't read a: it's lost",
    "0:09:00.040  can't read a: it's lost",
    "0:09:00.040  end: 45 echoes caught, 2 garbled, 0 missed in the dark, 1 copy replaced",
  ]
}

test "a read doesn't give an old version that's being cleared away, and no cut then brings it back" {
  expect after_torn_overwrite("pip", "wait 239s\nflare pip\nwait 10s\nread a\ncut 1us\nread a") == [
    "0:05:09.020  a flare garbles 2 echoes on the path to pip",
    "0:05:10.020  directory rebuilt, with 1 whole file",
    "0:05:10.020  replenished 1 copy",
    "0:05:10.020  a is lost: it has a block with no copy left",
    "0:08:00.020  can't read a: it's lost",
    "0:08:00.020  POWER OFF",
    "0:08:00.020  POWER ON, after 0 echoes arrived in the dark",
    "0:12:00.020  directory rebuilt, with 0 whole files",
    "0:12:00.020  can't read a: it's lost",
    "0:12:00.020  end: 93 echoes caught, 2 garbled, 0 missed in the dark, 1 copy replaced",
  ]
}

test "the old version is read if the station learns while listening that the new one is broken" {
  expect after_torn_overwrite("pip", "wait 100s\nflare pip\nread a\nread a") == [
    "0:02:50.020  a flare garbles 1 echo on the path to pip",
    "0:05:10.020  directory rebuilt, with 1 whole file",
    "0:05:10.020  replenished 1 copy",
    "0:05:10.020  read a: 3 bytes, CRC 3f5dd4e5: \"old\"",
    "0:05:12.520  read a: 3 bytes, CRC 3f5dd4e5: \"old\"",
    "0:05:12.520  end: 63 echoes caught, 1 garbled, 0 missed in the dark, 1 copy replaced",
  ]
}

test "a second cut wipes the station's choice, if no read has answered" {
  expect after_torn_overwrite("pip", "wait 239s\nflare pip\nwait 10s\ncut 1us\nread a") == [
    "0:05:09.020  a flare garbles 2 echoes on the path to pip",
    "0:05:10.020  directory rebuilt, with 1 whole file",
    "0:05:10.020  replenished 1 copy",
    "0:05:10.020  a is lost: it has a block with no copy left",
    "0:05:19.020  POWER OFF",
    "0:05:19.020  POWER ON, after 0 echoes arrived in the dark",
    "0:09:19.020  directory rebuilt, with 1 whole file",
    "0:09:19.020  replenished 1 copy",
    "0:09:19.020  read a: 3 bytes, CRC 3f5dd4e5: \"old\"",
    "0:09:19.020  end: 121 echoes caught, 2 garbled, 0 missed in the dark, 2 copies replaced",
  ]
}

test "a read gives the new version once the old one has been cleared away" {
  expect after_torn_overwrite("pip", "wait 230s\nflare vesper\nread a\nread a") == [
    "0:05:00.020  a flare garbles 1 echo on the path to vesper",
    "0:05:10.020  directory rebuilt, with 1 whole file",
    "0:05:10.020  replenished 1 copy",
    "0:08:00.020  read a: 3 bytes, CRC 6be34445: \"new\"",
    "0:08:00.020  read a: 3 bytes, CRC 6be34445: \"new\"",
    "0:08:00.020  end: 127 echoes caught, 1 garbled, 0 missed in the dark, 1 copy replaced",
  ]
}

test "a new version that was found broken doesn't stand in for the old one that was kept" {
  // The read hears "new" before static garbles it, and "old" is garbled when it's next home.
  torn = "write a old via thule\nwait 100s\ncut 1us in 1s\nwrite a new via pip\n"
  expect transcript("{torn}wait 200s\nstatic 50%\nread a").lines()[6..9] == [
    "0:05:41.020  directory rebuilt, with 1 whole file",
    "0:08:00.020  a is lost: it has a block with no copy left",
    "0:08:00.020  can't read a: it's lost",
  ]
}

test "nothing is promised of an old version that a garbled new one is about to displace" {
  // The power returns after 45 s, and the new version comes home 195 s later and is relayed.
  start = "fill a 1\ncut 1us in 45s\nfill a 2 via thule\nwait 197.5s\nflare thule\n"
  expect last_row("{start}outlast") == "a lost lost"
  expect last_row("{start}wait 5m\nread a") == "can't read a: it's lost"
}

test "an old version is kept if the station learns in time that the new one is garbled" {
  start = "fill a 1\ncut 1us in 45s\nfill a 2 via ochre\nwait 20s\nflare ochre\n"
  expect last_row("{start}outlast").starts_with("a 2 60s")
  expect last_row("{start}wait 4m\nread a").starts_with("read a: 1 byte,")
}

test "a file isn't called lost when another has taken the berths of its torn overwrite" {
  // Only the first of the two new blocks leaves, and b gets the berth that the second never used.
  torn = "write a old\ncut 1us in 30ms\nfill a 300 via thule\n"
  start = "{torn}fill b 1 via thule\ncut 1us\nwait 239.99s\n"
  expect last_row("{start}wait 10m\nread a").ends_with("\"old\"")
  rows = story("{start}outlast")
  expect rows[rows.size - 2].words().list()[..3] == ["a", "3", "60s"]
}

// Watches the sky of a world that has one file. It knows nothing of how a read works.
type Witness {
  written: Map<Version, List<u8>> = Map(),
  kept: Version? = none,                  // the station's choice, since the power came on
  heard: Map<Version, Set<u16>> = Map(),  // the blocks that have come home intact
}

// Runs a copy of the world until `end`, an echo at a time. No cut may be due by then.
fn Witness.follow(edit self, take world: World, end: Micros) {
  @heard.clear()
  while world.now < end {
    in_flight = echoes.in_flight(world)
    choice = world.station.listening_since().map(power_on => power_on + longest_trip)
    var next = min(end, choice else end)
    next = min(next, world.now + shortest_trip)  // No spare can leave and be home by then.
    for echo in in_flight { next = min(next, echo.due) }

    var noise = copy world.noise
    for echo in in_flight {
      if echo.due != next { continue }
      if echo.is_garbled or noise.strikes() {
        var bytes = copy echo.frame
        noise.garble(edit bytes)  // This takes the draws that the world's static will.
      } else {
        @heard.get_or_insert(echo.version(), Set()).add(echo.block_index())
      }
    }

    world.wait(next - world.now)
    if choice == next {
      known = world.station.directory
      @kept =
        known.versions("a").filter(version => known.entry(version)?.is_retired() == false).max()
    }
  }
}

fn Witness.check_read(edit self, edit world: World) {
  before = copy world
  answer = world.read("a")
  @follow(before, world.now)
  readable = @written.keys().filter(version => {
    version == (@kept else version)
      and @heard.get(version)?.size == max((@written[version].size + 255) / 256, 1)
  })

  // A later cut can only bring back what's still in flight.
  left = echoes.in_flight(world).map(echo => echo.version())
  match answer {
    :contents(contents) => {
      expect readable.any(version => @written[version] == contents and left.all(v => v == version))
    }
    :nothing => {
      expect readable == [] and left == []
      var later = copy world
      later.wait(Sim.below(longest_trip))
      later.cut(1)
      expect later.read("a") == :nothing
    }
  }
}

fn Witness.check_settling(edit self, edit world: World) {
  before = copy world
  is_settled = world.settle()
  @follow(before, world.now)
  kept = @kept else return
  if not is_settled { return }

  var later = copy world
  later.set_static(0)
  later.wait(sim.one_of([0, Sim.below(longest_trip)]))
  later.cut(1 + Sim.below(sim.one_of([shortest_trip, longest_trip])))
  later.wait(longest_trip)
  expect later.station.directory.versions("a").all(version => version >= kept)

  // Nor could any other cut bring an older one back.
  expect echoes.in_flight(world).all(echo => echo.version() >= kept)
}

fn run_with_witness(source: Str, seed: u64) {
  trace(source)
  var world = World(seed), witness = Witness {}, cut_due = 0
  for number, command in script.parse(source) {
    match command {
      :write(name, :random_bytes(size), :via(route)) => {
        {
          world.make_room(route, size)
          version = u64(world.now)
          witness.written[version] = List.filled(size, u8.wrap(number))
          witness.kept = version
          world.write(name, witness.written[version], route)
        } catch Interrupted(_) {}

        // It came too late to interrupt.
        if cut_due > world.now { world.wait(cut_due - world.now) }
      }
      :plan_cut(span, delay) => {
        cut_due = world.now + delay
        world.plan_cut(span, delay)
      }
      :wait(span) => {
        witness.follow(world, world.now + span)
        world.wait(span)
      }
      :read(_) => witness.check_read(edit world)
      :settle => witness.check_settling(edit world)
      :cut(span) => world.cut(span)
      :set_static(chance) => world.set_static(chance)
      :flare(body) => world.flare(body)
      else => panic("the script has no other commands")
    }

    if world.station.is_listening() { witness.kept = none }
  }
}

test "a read gives the kept version if it hears all of it, and otherwise the file is lost for good" (
  seed: u64,
) {
  run_with_witness(List.filled_by(8, _ => any_reads_around_choice("a")).join("\n"), seed)
}

test "once it has settled, no cut brings back a version older than the kept one" (seed: u64) {
  run_with_witness(List.filled_by(8, _ => any_settling_around_choice("a")).join("\n"), seed)
}
