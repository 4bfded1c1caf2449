// What `protect` does and says. named_cuts.tests has how the station chooses its slots.
import sim
import ../clock { Micros, exact_seconds }
import ../narrator { Narrator }
import ../sky { longest_trip }
import ../test_helpers/echoes
import ../test_helpers/outlooks { any_time_figure }
import ../test_helpers/stories { any_damage, any_fill, any_span, any_time }
import ../test_helpers/transcripts { after_script, outcome, tell, transcript }
import ../test_helpers/trials { any_bad_delay, contents_of, read_after_cut }
import ../world { World, WriteFailure }

test "a file is protected, left alone or refused" {
  source = """
    write poem "Ask the moon"
    write memo soon via pip
    protect poem 60s
    protect poem 150s
    protect poem 4m
    cut 150s
    protect poem 160s
    protect memo 1s
    protect ghost 1s
    read poem
    """

  expect transcript(source) == """
    0:01:00.020  wrote poem via pip vesper thule: 12 bytes, CRC d736c0d7
    0:01:00.020  wrote memo via pip: 4 bytes, CRC 532a6744
    0:01:02.520  poem is already staggered for cuts of 60s
    0:05:00.020  protected poem via thule thule thule: 12 bytes, CRC d736c0d7
    0:05:07.540  can't make poem outlast 240s: the most that one body can give is 210s
    0:05:07.540  POWER OFF
    0:07:37.540  POWER ON, after 2 echoes arrived in the dark
    0:11:37.540  directory rebuilt, with 1 whole file
    0:11:37.540  replenished 1 copy
    0:11:37.540  poem is already staggered for cuts of 160s
    0:11:37.540  can't protect memo: it's lost
    0:11:37.540  can't protect ghost: no such file
    0:11:47.540  read poem: 12 bytes, CRC d736c0d7: "Ask the moon"
    0:11:47.540  end: 102 echoes caught, 0 garbled, 2 missed in the dark, 1 copy replaced
    """
}

test "a protection that's cut short leaves the file's bytes" {
  source = """
    write poem "Ask the moon"
    cut 60s in 100s
    protect poem 200s
    read poem
    wait 4m
    cut 200s
    read poem
    """

  expect transcript(source) == """
    0:01:00.020  wrote poem via pip vesper thule: 12 bytes, CRC d736c0d7
    0:01:00.020  a cut of 60s is coming at 0:02:40.020
    0:02:40.020  POWER OFF
    0:03:40.020  POWER ON, after 2 echoes arrived in the dark
    0:03:40.020  the cut interrupted the protection of poem
    0:07:40.020  directory rebuilt, with 1 whole file
    0:08:22.540  replenished 5 copies
    0:09:00.020  read poem: 12 bytes, CRC d736c0d7: "Ask the moon"
    0:13:00.020  POWER OFF
    0:16:20.020  POWER ON, after 5 echoes arrived in the dark
    0:20:20.020  directory rebuilt, with 1 whole file
    0:20:20.020  replenished 5 copies
    0:20:20.020  read poem: 12 bytes, CRC d736c0d7: "Ask the moon"
    0:20:20.020  end: 89 echoes caught, 0 garbled, 7 missed in the dark, 10 copies replaced
    """
}

test "a cut interrupts a protection that's still gathering" {
  expect outcome("write a b\ncut 1s in 1ms\nprotect a 1s")
    == "the cut interrupted the protection of a"
}

test "a file's slots count even while copies are missing" {
  expect outcome("write a b\nflare thule\nflare vesper\nprotect a 60s")
    == "a is already staggered for cuts of 60s, but is missing 2 copies"
  expect outcome("write a b\nprotect a 60.000001s").starts_with("protected a via thule thule:")
}

test "a protection says how many copies are missing, until they're back" {
  source = """
    write a x
    flare vesper
    flare thule
    protect a 60s
    wait 5m
    protect a 60s
    settle
    protect a 60s
    cut 60s
    read a
    """

  expect transcript(source) == """
    0:01:00.020  wrote a via pip vesper thule: 1 byte, CRC 8cdc1683
    0:01:00.020  a flare garbles 1 echo on the path to vesper
    0:01:00.020  a flare garbles 1 echo on the path to thule
    0:01:02.520  a is already staggered for cuts of 60s, but is missing 2 copies
    0:06:07.520  a is already staggered for cuts of 60s, but is missing 1 copy
    0:08:00.020  settled, with 1 file that outlasts any cut of 60s
    0:08:02.520  a is already staggered for cuts of 60s
    0:08:02.520  POWER OFF
    0:09:02.520  POWER ON, after 2 echoes arrived in the dark
    0:13:02.520  directory rebuilt, with 1 whole file
    0:13:02.520  replenished 2 copies
    0:13:02.520  read a: 1 byte, CRC 8cdc1683: "x"
    0:13:02.520  end: 112 echoes caught, 2 garbled, 2 missed in the dark, 4 copies replaced
    """
}

test "the missing copies of all blocks are counted" {
  expect outcome("fill a 256kB\nflare thule\nflare vesper\nprotect a 1s")
    == "a is already staggered for cuts of 1s, but is missing 2,000 copies"
}

test "a file that's lost once it has been gathered is written again, whatever its slots gave" {
  source = "write a hi via pip pip\ncut 1us\nstatic 30%\nprotect a 1s"
  expect transcript(source).contains("a is lost")
  expect outcome(source) == "protected a via pip pip: 2 bytes, CRC d8932aac"
}

test "a protection never loses a file to a cut that it would have outlasted" (seed: u64) {
  set_time_limit(120s)
  before = after_script("fill a 1 via pip\n{any_fill("a")}\nwait {any_time()}", seed)
  safe = any_time_figure(before, "a")
  (contents, span) = (read_after_cut(before, "a", 0, 0), any_span())

  var undisturbed = copy before
  _ = undisturbed.protect("a", span) catch WriteFailure(_) {}
  expect contents is not none and read_after_cut(undisturbed, "a", 0, safe) == contents
  if safe == 0 { return }

  duration = undisturbed.now - before.now
  for delay in [0, any_bad_delay(before, "a"), Sim.below(duration), Sim.below(duration), duration] {
    var world = copy before
    world.plan_cut(safe, delay)
    _ = world.protect("a", span) catch _ {}  // It's interrupted or refused.
    world.wait(longest_trip)
    expect read_after_cut(world, "a", 0, 0) == contents
  }
}

// Holds an "already staggered" line against the frames in flight, and against real cuts.
fn try_already_staggered(world: World, told: Str, span: Micros) {
  entry = world.station.directory.live_entry("a") else panic("the file is kept")
  intact = echoes.in_flight(world)
    .count(echo => not echo.is_garbled and echo.version() == entry.label.version)
  missing = entry.copies_wanted() - intact
  if missing > 0 {
    expect told.ends_with(", but is missing {missing.with_noun("copy", "copies")}\n")
    return
  }

  expect told.ends_with("for cuts of {exact_seconds(span)}\n")
  for delay in [0, any_bad_delay(world, "a")] {
    expect read_after_cut(world, "a", delay, span) == contents_of(world, entry.label.version)
  }
}

test "a file that's already staggered outlasts the cut, or I'm told what it's missing" (seed: u64) {
  var teller = Narrator(seed)
  for _ in 0..8 {
    _ = tell(edit teller, "static 0%\n{any_fill("a")}")
    span = max(any_time_figure(teller.world, "a"), 1)
    damage =
      List.filled_by(Sim.below(4), _ => sim.one_of([any_damage(), "cut {any_time()}"])).join("\n")
    told = tell(edit teller, "{damage}\nprotect a {span}us")
    if told.contains("already staggered") { try_already_staggered(teller.world, told, span) }
  }
}
