// Tries what `outlast` promises against real cuts, in skies that have a history.
import sim
import ./clock { Micros, exact_seconds, stopwatch }
import ./narrator { Narrator }
import ./sky { Body, longest_trip }
import ./test_helpers/echoes
import ./test_helpers/outlooks { any_time_figure, outlooks }
import ./test_helpers/stories { any_body, any_damage, any_fill, any_span, any_time, settled_files }
import ./test_helpers/transcripts { after_each_command, after_script, tell }
import ./test_helpers/trials { any_bad_delay, contents_of, read_after_cut, survivors }
import ./world { World, WriteFailure }

test "a write outlasts nine tenths of what its route can give, or says what it does outlast" (
  seed: u64,
) {
  set_time_limit(120s)
  var teller = Narrator(seed)
  crowded = sim.one_of(Body.all)
  _ = tell(edit teller, "fill big {Sim.below(crowded.slot_count() - 400) * 256} via {crowded.name}")
  for _ in 0..6 {
    others = List.filled_by(Sim.below(8), _ => sim.one_of([crowded.name, any_body()]))
    route = "{crowded.name} {others.join(" ")}"
    var fresh = Narrator(0)
    _ = tell(edit fresh, "write a x via {route}")
    usual = any_time_figure(fresh.world, "a")

    told = tell(edit teller, "wait {any_time()}\nfill a {Sim.below(3000)} via {route}")
    figure = any_time_figure(teller.world, "a")
    if figure * 10 >= usual * 9 {
      expect told.contains("wrote a") and told.lines().size == 1
    } else {
      warning = "only {exact_seconds(figure)}, though its route can give {exact_seconds(usual)}"
      expect told.lines()[1..] == ["{stopwatch(teller.world.now)}  a is staggered for {warning}"]
    }

    delay = any_bad_delay(teller.world, "a")
    expect read_after_cut(teller.world, "a", delay, figure) is not none
  }
}

test "a file outlasts the cut that it was staggered for, after other writes and cuts" (seed: u64) {
  set_time_limit(120s)
  var world = after_script("", seed)
  (contents, span) = (List.filled_by(Sim.below(3000), at => u8(at % 251)), any_span())
  {
    if Sim.below(2) == 0 {
      world.write("a", contents, [sim.one_of(Body.all), sim.one_of(Body.all), :pip])
      protection = world.protect("a", span)
      expect protection is not :unreadable
    } else {
      route = world.choose_route(contents.size, span)
      world.write("a", contents, route, span)
    }
  } catch WriteFailure(_) {
    return
  }

  for _ in 0..4 {
    world.wait(any_bad_delay(world, "a"))
    world.cut(span)
    expect world.read("a") == :contents(contents)
    world.write("b", contents, [sim.one_of(Body.all)]) catch WriteFailure(_) {}
    world.wait(longest_trip)  // The copies are back by then.
  }
}

test "a protection never loses a file to a cut that it would have outlasted" (seed: u64) {
  set_time_limit(120s)
  before = after_script("fill a 1 via pip\n{any_fill("a")}\nwait {any_time()}", seed)
  safe = any_time_figure(before, "a")
  (contents, span) = (read_after_cut(before, "a", 0, 0), any_span())

  var undisturbed = copy before
  _ = undisturbed.protect("a", span) catch WriteFailure(_) {}
  expect contents is not none and read_after_cut(undisturbed, "a", 0, safe) == contents
  if safe == 0 { return }

  duration = undisturbed.now - before.now
  for delay in [0, any_bad_delay(before, "a"), Sim.below(duration), Sim.below(duration), duration] {
    var world = copy before
    world.plan_cut(safe, delay)
    _ = world.protect("a", span) catch _ {}  // It's interrupted or refused.
    world.wait(longest_trip)
    expect read_after_cut(world, "a", 0, 0) == contents
  }
}

// Holds an "already staggered" line against the frames in flight, and against real cuts.
fn try_already_staggered(world: World, told: Str, span: Micros) {
  entry = world.station.directory.live_entry("a") else panic("the file is kept")
  intact = echoes.in_flight(world)
    .count(echo => not echo.is_garbled and echo.version() == entry.label.version)
  missing = entry.copies_wanted() - intact
  if missing > 0 {
    expect told.ends_with(", but is missing {missing.with_noun("copy", "copies")}\n")
    return
  }

  expect told.ends_with("for cuts of {exact_seconds(span)}\n")
  for delay in [0, any_bad_delay(world, "a")] {
    expect read_after_cut(world, "a", delay, span) == contents_of(world, entry.label.version)
  }
}

test "a file that's already staggered outlasts the cut, or I'm told what it's missing" (seed: u64) {
  var teller = Narrator(seed)
  for _ in 0..8 {
    _ = tell(edit teller, "static 0%\n{any_fill("a")}")
    span = max(any_time_figure(teller.world, "a"), 1)
    damage =
      List.filled_by(Sim.below(4), _ => sim.one_of([any_damage(), "cut {any_time()}"])).join("\n")
    told = tell(edit teller, "{damage}\nprotect a {span}us")
    if told.contains("already staggered") { try_already_staggered(teller.world, told, span) }
  }
}

// Holds the line that `settle` has just printed against `outlast`, and against real cuts.
fn try_settled(world: World, told: Str) {
  shown = outlooks(world)
  expect shown.size == survivors(world).size
  span = shown.map((_, outlook) => outlook.any_time).min() else {
    expect told.ends_with("with no files\n")
    return
  }

  expect told.contains("settled, with {shown.size} file")
  expect told.ends_with("any cut of {exact_seconds(span)}\n")
  for name, outlook in shown {
    for delay in [0, any_bad_delay(world, name)] {
      expect read_after_cut(world, name, delay, span) == contents_of(world, outlook.version)
    }
  }
}

test "files outlast the cut that settle promises" (seed: u64) {
  after_each_command(settled_files(), seed, (_, world, told) => {
    if told.contains("settled, with") { try_settled(world, told) }
  })
}
