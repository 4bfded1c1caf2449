// Compares all that the program prints with what the plain version in plain/ prints. That version
// queues a separate frame for every echo, and catches, checks and relays each one in turn.
import sim
import ./narrator { Narrator }
import ./plain/narrator as plain
import ./script
import ./sky { Body }
import ./test_helpers/stories {
  any_command, any_reads_around_choice, any_torn_overwrite, crowded_sky, many_files, any_staggering,
  patchy_thule, staggered_files, settled_files, with_settling, any_settling_around_choice,
}

fn expect_same(source: Str, seed: u64) {
  var fast = Narrator(seed), slow = plain.Narrator(seed)
  for command in script.parse(source) {
    var output = List<u8>()
    fast.run(command, edit output)
    expect output.utf8() == slow.run(command)
  }

  expect fast.summary() == slow.summary()
}

const tour: [u8] = embed "../examples/tour.echo"

test "the tour, in static" {
  expect_same("static {each("0", "0.01", "1", "30", "100")}%\n{tour.utf8_lossy()}", 7)
}

test "the outlast table, with odd names and a file that lives only in a spare" {
  name = each("a", " a ", "日本", "e\u{301}", "👨‍👩‍👧", "\u{301}", "|  |", "\u{a0}")
  expect_same("fill '{name}' 300\nfill wide_name 1 via pip\noutlast\ncut 6s\noutlast", 0)
  expect_same("fill '{name}' 1 via pip thule\ncut 6s\nwait 231.5s\nflare thule\noutlast", 0)
}

test "a file's versions are listed in the order that they came home" {
  start = "fill a 7504 via ochre\nfill a 28844 via tallow ochre tallow\n"
  expect_same("{start}cut 200ms in 9s\nfill a 13015\nwait 11.5s\nlist", 0)
}

test "a crowded sky, whose static is searched alongside the commands" {
  set_time_limit(120s)
  var source = "fill a 300kB\nfill b 100kB via pip pip tallow\nfill c 50kB\nstatic 0.05%\n"
  for round in 1..=3 {
    source.add("wait 9m\ncut {round}s\nread a\nfill c 40kB\noutlast\n")
  }

  commands = script.parse(source)
  var fast = Narrator(1), slow = plain.Narrator(1), output = List<u8>(), expected = ""
  for batch in commands.chunks(5) { expect fast.run_some(batch, edit output) == batch.size }
  for command in commands { expected.add(slow.run(command)) }
  expect output.utf8() == expected and fast.summary() == slow.summary()
}

test "generated scripts" (seed: u64) {
  commands = List.filled_by(40, _ => any_command(sim.one_of(["a", "b", "ç", "日本"])))
  source = commands.join("\n") + "\nlist\noutlast\nwait 9m\nlist"
  trace(source)
  expect_same(source, seed)
}

test "generated overwrites that are cut short" (seed: u64) {
  source = List.filled_by(4, _ => "{any_torn_overwrite("a")}\noutlast\nlist\n").join("")
  trace(source)
  expect_same(source, seed)
}

test "generated reads of overwrites that were cut short" (seed: u64) {
  source = List.filled_by(8, _ => any_reads_around_choice("a")).join("\n")
  trace(source)
  expect_same(source, seed)
}

test "generated scripts of many files" (seed: u64) {
  set_time_limit(120s)
  source = many_files(60, 150)
  trace(source)
  expect_same(source, seed)
}

// The plain version takes too long over a crowded moon. crowds.tests has those.
test "generated scripts in which a planet's path is crowded or full" (seed: u64) {
  set_time_limit(120s)
  source = crowded_sky([sim.one_of([Body.vesper, :thule])], 10)
  trace(source)
  expect_same(source, seed)
}

test "generated scripts in which the station chooses routes" (seed: u64) {
  set_time_limit(120s)
  source = "{staggered_files(20)}\nlist\noutlast"
  trace(source)
  expect_same(source, seed)
}

test "generated scripts in which the station has to search a patchy path" (seed: u64) {
  set_time_limit(120s)
  source =
    "{patchy_thule()}\nfill b 700 via pip\n{any_staggering("b")}\n{staggered_files(5)}\noutlast"
  trace(source)
  expect_same(source, seed)
}

test "generated scripts that settle" (seed: u64) {
  source = "{settled_files()}\nlist\noutlast"
  trace(source)
  expect_same(source, seed)
}

test "generated scripts that settle overwrites that were cut short" (seed: u64) {
  source = List.filled_by(8, _ => any_settling_around_choice(sim.one_of(["a", "b"]))).join("\n")
  trace(source)
  expect_same(source, seed)
}

test "generated scripts that settle many files, or a crowded path" (seed: u64) {
  set_time_limit(120s)
  source =
    with_settling(if Sim.below(2) == 0 { many_files(30, 40) } else { crowded_sky([:thule], 6) })
  trace(source)
  expect_same(source, seed)
}
