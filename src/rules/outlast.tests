// The figures and the chart that `outlast` gives, which are tried against real cuts.
import sim
import ../clock { Micros, second }
import ../narrator { Narrator }
import ../outlast { Outlook }
import ../script
import ../seating { Route }
import ../sky { Body, longest_trip }
import ../test_helpers/outlooks { outlooks }
import ../test_helpers/stories {
  any_body, any_command, any_fill, any_reuse_of_berths, any_torn_overwrite, crowded_sky,
}
import ../test_helpers/transcripts { after_each_command, last_row, story, tell, transcript }
import ../test_helpers/trials { any_bad_delay, contents_of, read_after_cut, survivors }
import ../world { World }

fn outlook_of(world: World) -> Outlook {
  [outlook] = outlooks(world).values() else panic("one file is in the sky")
  outlook
}

fn guarantee(route: Route) -> Micros {
  var world = World()
  world.write("a", "text", route)
  outlook_of(world).any_time
}

expect guarantee([:thule]) == 0
expect guarantee([:pip, :thule]) == 2_500_000
expect guarantee([:pip, :vesper, :thule]) == 60 * second
expect guarantee([:thule, :thule, :thule]) == 160 * second

type FileSize = Int where 0 <= it <= 1000
type Delay = Int where 0 <= it <= 2 * longest_trip

test "a file outlasts the cut that's promised, and not one that's a microsecond longer" (
  route: Route,
  size: FileSize,
  delay: Delay,
) {
  contents = List.filled(size, u8(7))
  var world = World()
  world.write("a", contents, route)
  var later = copy world
  later.wait(delay)
  span = outlook_of(later).right_now
  expect read_after_cut(world, "a", delay, span) == contents
  expect read_after_cut(world, "a", delay, span + 1) is none
  expect read_after_cut(world, "a", delay, outlook_of(world).any_time) == contents
}

test "garbled echoes don't count" {
  var world = World()
  world.write("a", "text", [:pip, :vesper, :thule])
  world.flare(:thule)
  expect outlook_of(world).echo_count == 2
  world.flare(:vesper)
  expect outlook_of(world).any_time == 0
  world.flare(:pip)
  expect outlooks(world).is_empty()
}

test "a file that lives only in a spare isn't lost, but outlasts nothing" {
  var world = World()
  world.write("a", "text", [:pip, :thule])
  world.cut(6 * second)
  world.wait(231_500_000)  // The copy from thule has just come home, and one for pip is waiting.
  world.flare(:thule)
  expect outlook_of(world).right_now == 0
  expect world.read("a") is :contents(_)
}

test "a lost version isn't made whole by the echoes of a file that took its berths" {
  var world = World()
  world.write("kept", List.filled(20_000, u8(7)), [:thule, :thule])
  world.write("a", "text", [:pip])
  world.wait(5 * second - 1)
  expect world.delete("a")
  world.wait(5 * second - 250)
  world.write("b", "text", [:pip])
  world.cut(1)
  expect outlooks(world).size == 2 and world.store.batches.size == 3
}

test "one copy outlasts less and less, until it's home" {
  expect last_row("write a b via thule\noutlast")
    == "a 1 0s 240s █▇▇▇▇▇▆▆▆▆▆▅▅▅▅▅▄▄▄▄▄▃▃▃▃▃▂▂▂▂▂▁▁▁▁▁...."
  expect last_row("write a b via thule\nflare thule\noutlast") == "a lost lost"
  expect last_row("outlast") == "no files"
}

test "bars are rounded down to whole half minutes" {
  source = """
    write a x
    write b y via pip pip
    write c z via thule
    outlast
    wait 6s
    cut 210s
    read c
    """

  expect transcript(source) == """
    0:01:00.020  wrote a via pip vesper thule: 1 byte, CRC 8cdc1683
    0:01:02.520  wrote b via pip pip: 1 byte, CRC fbdb2615
    0:01:02.540  wrote c via thule: 1 byte, CRC 62d277af
    0:01:02.540  the longest cut that each file outlasts:
                   file  echoes  any time  right now  over the next 4 minutes (█ is 240s)
                   a          3       60s    177.48s  ▅▅▅▅▅▄▄▄▄▄▃▃▃▃▃▂▂▂▂▂▃▃▃▃▃▂▂▂▂▂▇▇▇▇▇▆▆▆▆▆
                   b          2      2.5s   4.98025s  ........................................
                   c          1        0s       240s  █▇▇▇▇▇▆▆▆▆▆▅▅▅▅▅▄▄▄▄▄▃▃▃▃▃▂▂▂▂▂▁▁▁▁▁....
    0:01:08.540  POWER OFF
    0:04:38.540  POWER ON, after 5 echoes arrived in the dark
    0:08:38.540  directory rebuilt, with 1 whole file
    0:08:38.540  read c: 1 byte, CRC 62d277af: "z"
    0:08:38.540  end: 16 echoes caught, 0 garbled, 5 missed in the dark, 0 copies replaced
    """
}

test "a start that outlasts 216s doesn't get a full bar" {
  expect last_row("write a x\nwait 204s\noutlast").starts_with("a 3 60s 216s ▇")
  expect last_row("write a x\noutlast").char_list().last_items(40)[204 / 6] == '▇'
}

test "the chart is blank while a block has no echo" {
  rows = story("write a x via pip thule\ncut 6s\nwait 231.5s\nflare thule\noutlast")
  expect rows.last()?.ends_with("0s  {" ".repeat(40)}") == true
}

test "a file that lives only in a spare has a blank chart, and is read back" {
  source = """
    write a x via pip thule
    cut 6s
    wait 231.5s
    flare thule
    outlast
    read a
    """

  expect transcript(source) == """
    0:00:02.520  wrote a via pip thule: 1 byte, CRC 8cdc1683
    0:00:02.520  POWER OFF
    0:00:08.520  POWER ON, after 1 echo arrived in the dark
    0:04:00.020  a flare garbles 1 echo on the path to thule
    0:04:00.020  the longest cut that each file outlasts:
                   file  echoes  any time  right now  over the next 4 minutes (█ is 240s)
                   a          0        0s         0s  {" ".repeat(40)}
    0:04:08.520  directory rebuilt, with 1 whole file
    0:04:08.520  replenished 1 copy
    0:04:08.520  read a: 1 byte, CRC 8cdc1683: "x"
    0:04:08.520  end: 2 echoes caught, 0 garbled, 1 missed in the dark, 1 copy replaced
    """
}

// Whether the station will have this version once all is calm after the cut.
fn keeps(take world: World, version: u64, span: Micros) -> Bool {
  world.set_static(0)
  world.cut(span)
  world.wait(2 * longest_trip)
  world.station.directory.entry(version) is not none
}

fn try_promises(world: World) {
  shown = outlooks(world)

  // The other files are shown as lost, which has to be as true as the figures are.
  expect shown.keys().sorted() == survivors(world)

  for name, outlook in shown {
    contents = contents_of(world, outlook.version)
    expect read_after_cut(world, name, 0, outlook.right_now) == contents
    expect not keeps(world, outlook.version, outlook.right_now + 1)

    for delay in [0, Sim.below(longest_trip), longest_trip + 2_500_000 * Sim.below(200) - 1] {
      expect read_after_cut(world, name, delay, outlook.any_time) == contents
    }

    // A bar of n stands for a cut of n half minutes.
    bar = Sim.below(40)
    span = Int(outlook.chart[bar]) * 30 * second
    expect read_after_cut(world, name, bar * 6 * second, span) == contents
  }
}

// Tries the promises after each command, unless a planned cut is still to come. It passes over
// the first `skipped` commands.
fn try_throughout(source: Str, seed: u64, skipped: Int = 0) {
  after_each_command(source, seed, (number, world, _) => if number >= skipped {
    try_promises(world)
  })
}

test "promises hold after overwrites, cuts, flares and static" (seed: u64) {
  source = List.filled_by(12, _ => any_command(sim.one_of(["a", "b", "c"]))).join("\n")
  try_throughout(source, seed)
}

test "promises hold while the station is choosing between two versions" (seed: u64) {
  source = List.filled_by(3, _ => any_torn_overwrite("a")).join("\n")
  try_throughout(source, seed)
}

test "promises hold when another file has the berths of a torn overwrite" (seed: u64) {
  source = List.filled_by(2, _ => any_reuse_of_berths("a", "b")).join("\n")
  try_throughout(source, seed)
}

// Copies that miss their ideal slots are staggered less well, so the figures aren't the usual ones.
test "promises hold for files that are squeezed into a crowded path" (seed: u64) {
  set_time_limit(120s)
  body = sim.one_of(Body.all)
  squeezed = "fill a 700 via {body.name} {body.name} {any_body()}"
  source = "{crowded_sky([body], 3)}\n{squeezed}"
  try_throughout(source, seed, script.parse(source).size - 1)
}

test "each printed bar is the most half minutes that the file outlasts from its start" (seed: u64) {
  var teller = Narrator(seed)
  _ = tell(edit teller, any_fill("a"))
  contents = read_after_cut(teller.world, "a", 0, 0)

  // The chart is often drawn just as a copy is due at one of its starts, or a microsecond away.
  due = any_bad_delay(teller.world, "a") + 1 + 6 * second * Sim.below(40)
  delay = sim.one_of([due, due, due - 1, due + 1, Sim.below(longest_trip)])
  row = tell(edit teller, "wait {delay}us\noutlast").trim_end().char_list()
  for k, bar in row.last_items(40) {
    span = 30 * second * (".▁▂▃▄▅▆▇█".char_list().find(bar) else panic("it's a bar"))
    expect read_after_cut(teller.world, "a", k * 6 * second, span) == contents
    expect read_after_cut(teller.world, "a", k * 6 * second, span + 30 * second) is none
  }
}
