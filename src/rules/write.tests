// Writes, overwrites and deletes: the room that they need, and what a write says of its staggering.
import sim
import ../clock { exact_seconds, second, stopwatch }
import ../narrator { Narrator }
import ../seating { Shortage }
import ../sky { Body }
import ../test_helpers/outlooks { any_time_figure }
import ../test_helpers/stories { any_body, any_time }
import ../test_helpers/transcripts { outcome, story, tell, transcript }
import ../test_helpers/trials { any_bad_delay, read_after_cut }
import ../test_helpers/worlds { echo_counts, happenings, holds, pattern, usual_route }
import ../world { World }

test "an overwrite leaves no echo of the old version" {
  var world = World()
  world.write("a", pattern(1000), usual_route)
  world.write("a", "new", [:ochre])
  expect echo_counts(world) == [0, 0, 1, 0, 0]
  expect world.read("a") == holds("new")
}

test "a delete leaves no echo, and spares other files" {
  var world = World()
  world.write("a", pattern(1000), usual_route)
  world.write("b", "kept", [:tallow])
  expect world.delete("a") and not world.delete("a")
  expect echo_counts(world) == [0, 1, 0, 0, 0]
  expect world.read("a") == :nothing and world.read("b") == holds("kept")
}

test "a path can be filled to its last slot, and no further" {
  var world = World()
  world.write("a", pattern(12_000 * 256), [:thule])
  expect world.write("b", "", usual_route) fails :no_room(Shortage {
    body: :thule,
    needed: 1,
    free: 0,
  })

  expect world.read("a") == :contents(pattern(12_000 * 256))

  expect world.delete("a")
  world.write("b", "", usual_route)
}

test "an overwrite that doesn't fit leaves the old version" {
  var world = World()
  world.write("a", "old", [:thule])
  expect world.write("a", pattern(12_000 * 256), [:thule]) fails :no_room(_)
  expect world.read("a") == holds("old")
}

test "a write waits for the slots that a lost file still holds" {
  var world = World()
  world.write("a", pattern(12_000 * 256), [:thule])
  world.flare(:thule)
  world.wait(1 * second)
  world.write("b", "next", [:thule])
  expect happenings(edit world) == [:lost("a")] and world.read("b") == holds("next")
}

test "a file that's too large is refused before it's made" {
  expect story("fill a 9223372036854775807\nread a") == [
    "no room for a: it needs 36,028,797,018,963,968 slots on pip, which has 20,000 free",
    "can't read a: no such file",
  ]
}

test "a write is done even if static has destroyed the file meanwhile" {
  source = """
    write a x via thule
    static 100%
    write a y via pip
    read a
    outlast
    """

  expect transcript(source) == """
    0:00:00.020  wrote a via thule: 1 byte, CRC 8cdc1683
    0:00:00.020  static garbles 1,000,000 in a million echoes
    0:00:05.020  a is lost: it has a block with no copy left
    0:04:00.020  wrote a via pip: 1 byte, CRC fbdb2615
    0:04:00.020  can't read a: it's lost
    0:04:00.020  the longest cut that each file outlasts:
                   file  echoes  any time  right now  over the next 4 minutes (█ is 240s)
                   a                 lost       lost
    0:04:00.020  end: 2 echoes caught, 2 garbled, 0 missed in the dark, 0 copies replaced
    """
}

test "a write says when it has lost its staggering" {
  source = """
    fill big 2MB via thule
    write a x via thule thule
    write b y via thule
    write c z via vesper vesper
    protect a 80s
    """

  expect transcript(source) == """
    0:02:36.260  wrote big via thule: 2,000,000 bytes, CRC a2fcdbd1
    0:02:36.300  wrote a via thule thule: 1 byte, CRC 8cdc1683
    0:02:36.300  a is staggered for only 0.02s, though its route can give 120s
    0:02:36.320  wrote b via thule: 1 byte, CRC fbdb2615
    0:03:36.330  wrote c via vesper vesper: 1 byte, CRC 62d277af
    0:10:36.300  protected a via thule thule: 1 byte, CRC 8cdc1683
    0:10:36.300  end: 15,637 echoes caught, 0 garbled, 0 missed in the dark, 0 copies replaced
    """
}

test "nine tenths of what the route can give is enough, and a slot less isn't" {
  source = """
    fill big 256kB via thule
    wait 107.98s
    write a x via thule thule
    wait 108s
    write b y via thule thule
    settle
    """

  expect transcript(source) == """
    0:00:20.000  wrote big via thule: 256,000 bytes, CRC 16e9b9e1
    0:04:20.020  wrote a via thule thule: 1 byte, CRC 8cdc1683
    0:04:20.020  a is staggered for only 107.98s, though its route can give 120s
    0:08:20.040  wrote b via thule thule: 1 byte, CRC fbdb2615
    0:08:20.040  settled, with 3 files that outlast any cut of 0s
    0:08:20.040  end: 2,002 echoes caught, 0 garbled, 0 missed in the dark, 0 copies replaced
    """
}

test "so does a fill, by its weakest block, and even if it's lost before the write is done" {
  expect outcome("fill a 1MB via thule\nwait 200s\nfill b 1MB via thule thule")
    == "b is staggered for only 0.02s, though its route can give 120s"
  torn = "fill big 2MB via vesper\nwrite a x via thule\nstatic 100%\nfill a 1 via vesper vesper"
  expect transcript(torn).contains("a is lost")
  expect outcome(torn) == "a is staggered for only 0.01s, though its route can give 60s"
}

test "a write that names its cut or is interrupted, and a protection, don't speak of the route" {
  command = each(
    "write a x outlasting 61s",
    "write a x via pip\nprotect a 61s",
    "cut 1s in 30ms\nwrite a x via thule thule",
  )

  text = transcript("fill big 2MB via thule\n{command}")
  expect not text.contains("staggered for only")
  expect text.contains("a via thule thule:") or text.contains("interrupted the write of a")
}

test "a write outlasts nine tenths of what its route can give, or says what it does outlast" (
  seed: u64,
) {
  set_time_limit(120s)
  var teller = Narrator(seed)
  crowded = sim.one_of(Body.all)
  _ = tell(edit teller, "fill big {Sim.below(crowded.slot_count() - 400) * 256} via {crowded.name}")
  for _ in 0..6 {
    others = List.filled_by(Sim.below(8), _ => sim.one_of([crowded.name, any_body()]))
    route = "{crowded.name} {others.join(" ")}"
    var fresh = Narrator(0)
    _ = tell(edit fresh, "write a x via {route}")
    usual = any_time_figure(fresh.world, "a")

    told = tell(edit teller, "wait {any_time()}\nfill a {Sim.below(3000)} via {route}")
    figure = any_time_figure(teller.world, "a")
    if figure * 10 >= usual * 9 {
      expect told.contains("wrote a") and told.lines().size == 1
    } else {
      warning = "only {exact_seconds(figure)}, though its route can give {exact_seconds(usual)}"
      expect told.lines()[1..] == ["{stopwatch(teller.world.now)}  a is staggered for {warning}"]
    }

    delay = any_bad_delay(teller.world, "a")
    expect read_after_cut(teller.world, "a", delay, figure) is not none
  }
}
