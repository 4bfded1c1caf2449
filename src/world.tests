import ./clock { hour, second }
import ./test_helpers/echoes
import ./narrator { Narrator }
import ./script
import ./sky { longest_trip }
import ./test_helpers/stories { any_reuse_of_berths, many_files }

const usual: Route = [:pip, :vesper, :thule]

fn pattern(size: Int) -> List<u8> { List.filled_by(size, i => u8(i % 251)) }

fn holds(text: Str) -> Answer { :contents(copy text.bytes) }

fn World.echo_counts(self) -> List<Int> { @paths.all.map(path => path.echo_count()) }

test "a file reads back as it was written" {
  size = each(0, 1, 256, 257, 3000)
  var world = World()
  world.write("a", pattern(size), usual)
  world.write("b", "other", usual)
  expect world.read("a") == :contents(pattern(size))
  expect world.read("b") == holds("other")
  expect world.read("c") == :nothing
}

test "a read takes one trip of the nearest copy" {
  var world = World()
  world.write("a", "text", [:tallow, :thule])
  expect world.now == 7_520_000
  _ = world.read("a")
  expect world.now == 22_520_000
}

test "each copy comes home once in each of its round trips" {
  var world = World()
  world.write("a", pattern(512), usual)
  before = world.tally.caught
  world.wait(240 * second)
  expect world.tally.caught - before == 2 * (48 + 2 + 1)
  expect world.echo_counts() == [2, 0, 0, 2, 2]
}

test "a path can be filled to its last slot, and no further" {
  var world = World()
  world.write("a", pattern(12_000 * 256), [:thule])
  expect world.write("b", "", usual) fails :no_room(Shortage { body: :thule, needed: 1, free: 0 })
  expect world.read("a") == :contents(pattern(12_000 * 256))

  expect world.delete("a")
  world.write("b", "", usual)
}

test "an empty sky takes no work" {
  var world = World()
  world.wait(1_000_000 * hour)
  expect world.now == 1_000_000 * hour
}

test "a calm sky takes no work either, and every echo is counted" {
  var world = World()
  world.write("a", pattern(512), usual)
  before = world.tally.caught
  world.wait(800_000_000 * hour)
  expect world.tally.caught - before == 800_000_000 * 15 * 2 * (48 + 2 + 1)
  expect world.read("a") == :contents(pattern(512))
}

test "the frames of overwritten files are freed" {
  var world = World()
  for _ in 0..20 { world.write("a", pattern(1000), usual) }
  expect world.store.batches.size == 2
}

// A search that frees less would be repeated by every write.
test "the store is searched just when that frees a fair share of it" (seed: u64) {
  source = "{many_files(4, 20)}\n{any_reuse_of_berths("f0", "f1")}\n{many_files(4, 20)}"
  trace(source)
  var teller = Narrator(seed), output = List<u8>()
  for command in script.parse(source) {
    teller.run(command, edit output)
    if teller.world.station.is_listening() { continue }
    var searched = copy teller.world
    searched.free_dead_frames()
    stored = teller.world.store.copy_count
    freed = stored - searched.store.copy_count
    expect teller.world.has_many_dead_frames() == (freed * 32 > stored)
  }
}

test "an overwrite leaves no echo of the old version" {
  var world = World()
  world.write("a", pattern(1000), usual)
  world.write("a", "new", [:ochre])
  expect world.echo_counts() == [0, 0, 1, 0, 0]
  expect world.read("a") == holds("new")
}

test "a delete leaves no echo, and spares other files" {
  var world = World()
  world.write("a", pattern(1000), usual)
  world.write("b", "kept", [:tallow])
  expect world.delete("a") and not world.delete("a")
  expect world.echo_counts() == [0, 1, 0, 0, 0]
  expect world.read("a") == :nothing and world.read("b") == holds("kept")
}

test "an overwrite that doesn't fit leaves the old version" {
  var world = World()
  world.write("a", "old", [:thule])
  expect world.write("a", pattern(12_000 * 256), [:thule]) fails :no_room(_)
  expect world.read("a") == holds("old")
}

fn World.happenings(edit self) -> List<events.Happening> { @take_events().map(event => event.what) }

fn World.dues(self) -> List<List<Micros>> {
  Body.all.map(body => echoes.on_path(self, body).map(echo => echo.due % longest_trip))
}

test "garbled copies are replaced in their own slots" {
  var world = World()
  world.write("a", pattern(1000), usual)
  before = world.dues()
  world.flare(:pip)
  world.flare(:thule)
  world.wait(2 * longest_trip)
  expect world.dues() == before
  expect world.tally.garbled == 8 and world.tally.replaced == 8
  expect world.read("a") == :contents(pattern(1000)) and world.happenings() == []
}

test "a file is lost when every copy of a block is garbled" {
  var world = World()
  world.write("a", pattern(1000), usual)
  for body in usual { world.flare(body) }
  expect world.read("a") == :nothing
  expect world.happenings() == [:lost("a")]
  expect world.echo_counts() == [0, 0, 0, 0, 0]
}

test "a block that came home during a read counts, even if it's lost before the read ends" {
  var world = World()
  world.write("a", pattern(1000), [:ochre])
  world.station.begin_read("a", world.now, world.store.history)
  world.wait(60 * second)
  world.flare(:ochre)
  world.wait(60 * second)
  expect world.happenings() == [:lost("a")]
  expect world.station.finish_read() is some(:found(found)) and found.contents == pattern(1000)
}

test "the old version doesn't stand in for a new one that static destroys" {
  var world = World()
  world.write("a", "old", [:thule])
  world.write("a", "new", [:pip, :tallow])
  world.set_static(lookahead.million)
  expect world.read("a") == :nothing and world.happenings() == [:lost("a")]
}

test "a write waits for the slots that a lost file still holds" {
  var world = World()
  world.write("a", pattern(12_000 * 256), [:thule])
  world.flare(:thule)
  world.wait(1 * second)
  world.write("b", "next", [:thule])
  expect world.happenings() == [:lost("a")] and world.read("b") == holds("next")
}

test "replacement outruns light static" (seed: u64) {
  var world = World(seed)
  world.set_static(2000)
  world.write("a", pattern(600), [:pip, :tallow, :ochre, :ochre, :vesper, :thule])
  world.wait(hour)
  expect world.read("a") == :contents(pattern(600))
}

test "the station rebuilds its directory and replenishes what the cut took" {
  var world = World()
  world.write("a", pattern(1000), usual)
  world.write("near", "gone", [:pip, :tallow])
  before = world.dues()
  world.cut(50 * second)
  expect world.station.directory.names() == []
  expect world.echo_counts() == [0, 0, 0, 4, 4]

  world.wait(2 * longest_trip)
  expect world.happenings() == [:power_off, :power_on(6), :rebuilt(1), :replenished(4)]
  expect world.dues()[3..] == before[3..] and world.echo_counts() == [4, 0, 0, 4, 4]
  expect world.read("a") == :contents(pattern(1000)) and world.read("near") == :nothing
}

test "an echo that arrives just as the power returns is caught" {
  var world = World()
  world.write("a", "text", [:ochre])
  extra = each(0, 1)
  world.cut(60 * second + extra)
  expect world.read("a") == if extra == 0 { holds("text") } else { :nothing }
}

test "a file with one block missing is lost, and its remains are cleared away" {
  var world = World()
  world.write("a", pattern(1000), [:thule])
  world.cut(240 * second - 50_000)  // The blocks are 20 ms apart, and the last one has just left.
  expect world.read("a") == :nothing
  expect world.happenings() == [:power_off, :power_on(1), :lost("a"), :rebuilt(0)]
  expect world.echo_counts() == [0, 0, 0, 0, 0]
}

test "a second cut can take what the first one left" {
  var world = World()
  world.write("a", "text", [:thule, :thule])
  world.cut(121 * second)
  pause = each(1 * second, 2 * longest_trip - 2 * second)
  world.wait(pause)
  world.cut(121 * second)
  expect world.read("a") == if pause > longest_trip { holds("text") } else { :nothing }
}

test "a write after a cut neither takes an unheard echo's slot nor leaves its version behind" {
  var world = World()
  world.write("a", "old", [:thule])
  world.write("b", "kept", [:thule, :thule])
  world.cut(second)
  world.write("a", "new", [:pip])
  world.cut(6 * second)
  expect world.read("a") == :nothing and world.read("b") == holds("kept")
}

test "an overwrite that's cut short leaves the old version or the new one" {
  var world = World()
  world.write("a", pattern(1000), [:thule, :thule])

  // After 50 ms, only two of the four new blocks have left.
  delay = each(50_000, 1 * second)
  world.plan_cut(second, delay)
  expect world.write("a", pattern(900), [:thule, :thule]) fails Interrupted {}
  expect world.read("a") == :contents(pattern(if delay < second { 1000 } else { 900 }))
  world.wait(longest_trip)
  expect world.echo_counts() == [0, 0, 0, 0, 8]
}

test "once a read has shown the new version, no cut brings the old one back" {
  var world = World()
  world.write("a", "old", [:thule, :thule])
  world.plan_cut(1000, second)
  expect world.write("a", "new", [:pip]) fails Interrupted {}
  expect world.read("a") == holds("new")
  world.cut(6 * second)
  expect world.read("a") == :nothing
}

test "a cut interrupts a read or a delete" {
  var world = World()
  world.write("a", "text", [:thule, :thule])
  world.plan_cut(second, second)
  if each(true, false) {
    expect world.read("a") fails Interrupted {}
  } else {
    expect world.delete("a") fails Interrupted {}
  }

  expect world.read("a") == holds("text")
}

test "cuts that overlap are one, and a wait outlasts them" {
  var world = World()
  world.plan_cut(10 * second, 5 * second)
  world.plan_cut(10 * second, 12 * second)
  world.plan_cut(1 * second, 13 * second)
  world.wait(6 * second)
  expect world.now == 22 * second
  expect world.happenings() == [:power_off, :power_on(0)]
}
