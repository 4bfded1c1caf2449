// How the clock counts echoes, and the tests that need the world's private parts. The tests of what
// its commands do are in rules/.
import ./clock { hour, second }
import ./narrator { Narrator }
import ./script
import ./test_helpers/stories { any_reuse_of_berths, many_files }
import ./test_helpers/worlds { echo_counts, happenings, pattern, usual_route }

test "each copy comes home once in each of its round trips" {
  var world = World()
  world.write("a", pattern(512), usual_route)
  before = world.tally.caught
  world.wait(240 * second)
  expect world.tally.caught - before == 2 * (48 + 2 + 1)
  expect echo_counts(world) == [2, 0, 0, 2, 2]
}

test "an empty sky takes no work" {
  var world = World()
  world.wait(1_000_000 * hour)
  expect world.now == 1_000_000 * hour
}

test "a calm sky takes no work either, and every echo is counted" {
  var world = World()
  world.write("a", pattern(512), usual_route)
  before = world.tally.caught
  world.wait(800_000_000 * hour)
  expect world.tally.caught - before == 800_000_000 * 15 * 2 * (48 + 2 + 1)
  expect world.read("a") == :contents(pattern(512))
}

test "the frames of overwritten files are freed" {
  var world = World()
  for _ in 0..20 { world.write("a", pattern(1000), usual_route) }
  expect world.store.batches.size == 2
}

// A search that frees less would be repeated by every write.
test "the store is searched just when that frees a fair share of it" (seed: u64) {
  source = "{many_files(4, 20)}\n{any_reuse_of_berths("f0", "f1")}\n{many_files(4, 20)}"
  trace(source)
  var teller = Narrator(seed), output = List<u8>()
  for command in script.parse(source) {
    teller.run(command, edit output)
    if teller.world.station.is_listening() { continue }
    var searched = copy teller.world
    searched.free_dead_frames()
    stored = teller.world.store.copy_count
    freed = stored - searched.store.copy_count
    expect teller.world.has_many_dead_frames() == (freed * 32 > stored)
  }
}

test "a block that came home during a read counts, even if it's lost before the read ends" {
  var world = World()
  world.write("a", pattern(1000), [:ochre])
  world.station.begin_read("a", world.now, world.store.history)
  world.wait(60 * second)
  world.flare(:ochre)
  world.wait(60 * second)
  expect happenings(edit world) == [:lost("a")]
  expect world.station.finish_read() is some(:found(found)) and found.contents == pattern(1000)
}
