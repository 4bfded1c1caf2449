// Tries what `outlast` promises against real cuts, in skies that have a history.
import sim
import ./clock { Micros, exact_seconds, second, stopwatch }
import ./test_helpers/echoes
import ./narrator { Narrator }
import ./test_helpers/outlooks { outlooks }
import ./script
import ./sky { Body, longest_trip }
import ./test_helpers/stories {
  any_command, any_reuse_of_berths, any_torn_overwrite, crowded_sky, any_fill, any_span,
  patchy_thule, settled_files, any_damage,
}
import ./test_helpers/transcripts { after_each_command, tell }
import ./test_helpers/trials { read_after_cut }
import ./world { World, WriteFailure }

// The contents of one version of a file, from the store.
fn contents_of(world: World, version: u64) -> List<u8> {
  batch = world.store.batches.first_where(batch => batch.version == version)
    else panic("a version that has an outlook is stored")
  batch.frames.flat_map(id => copy world.store.pool.frame(id).block())
}

// Whether the station will have this version once all is calm after the cut.
fn keeps(take world: World, version: u64, span: Micros) -> Bool {
  world.set_static(0)
  world.cut(span)
  world.wait(2 * longest_trip)
  world.station.directory.entry(version) is not none
}

// The files that the station will have once all is calm, if the power stays on.
fn survivors(take world: World) -> List<Text> {
  world.set_static(0)
  world.wait(3 * longest_trip)
  world.station.directory.names()
}

fn try_promises(world: World) {
  shown = outlooks(world)

  // The other files are shown as lost, which has to be as true as the figures are.
  expect shown.keys().sorted() == survivors(world)

  for name, outlook in shown {
    contents = contents_of(world, outlook.version)
    expect read_after_cut(world, name, 0, outlook.right_now) == contents
    expect not keeps(world, outlook.version, outlook.right_now + 1)

    for delay in [0, Sim.below(longest_trip), longest_trip + 2_500_000 * Sim.below(200) - 1] {
      expect read_after_cut(world, name, delay, outlook.any_time) == contents
    }

    // A bar of n stands for a cut of n half minutes.
    bar = Sim.below(40)
    span = Int(outlook.chart[bar]) * 30 * second
    expect read_after_cut(world, name, bar * 6 * second, span) == contents
  }
}

// Tries the promises after each command, unless a planned cut is still to come. It passes over
// the first `skipped` commands.
fn try_throughout(source: Str, seed: u64, skipped: Int = 0) {
  after_each_command(source, seed, (number, world, _) => if number >= skipped {
    try_promises(world)
  })
}

test "promises hold after overwrites, cuts, flares and static" (seed: u64) {
  source = List.filled_by(12, _ => any_command(sim.one_of(["a", "b", "c"]))).join("\n")
  try_throughout(source, seed)
}

test "promises hold while the station is choosing between two versions" (seed: u64) {
  source = List.filled_by(3, _ => any_torn_overwrite("a")).join("\n")
  try_throughout(source, seed)
}

test "promises hold when another file has the berths of a torn overwrite" (seed: u64) {
  source = List.filled_by(2, _ => any_reuse_of_berths("a", "b")).join("\n")
  try_throughout(source, seed)
}

// Copies that miss their ideal slots are staggered less well, so the figures aren't the usual ones.
test "promises hold for files that are squeezed into a crowded path" (seed: u64) {
  set_time_limit(120s)
  body = sim.one_of(Body.all)
  squeezed = "fill a 700 via {body.name} {body.name} {stories.any_body()}"
  source = "{crowded_sky([body], 3)}\n{squeezed}"
  try_throughout(source, seed, script.parse(source).size - 1)
}

test "each printed bar is the most half minutes that the file outlasts from its start" (seed: u64) {
  var teller = Narrator(seed)
  _ = tell(edit teller, any_fill("a"))
  contents = read_after_cut(teller.world, "a", 0, 0)

  // The chart is often drawn just as a copy is due at one of its starts, or a microsecond away.
  due = any_bad_delay(teller.world, "a") + 1 + 6 * second * Sim.below(40)
  delay = sim.one_of([due, due, due - 1, due + 1, Sim.below(longest_trip)])
  row = tell(edit teller, "wait {delay}us\noutlast").trim_end().char_list()
  for k, bar in row.last_items(40) {
    span = 30 * second * (".▁▂▃▄▅▆▇█".char_list().find(bar) else panic("it's a bar"))
    expect read_after_cut(teller.world, "a", k * 6 * second, span) == contents
    expect read_after_cut(teller.world, "a", k * 6 * second, span + 30 * second) is none
  }
}

// Runs a script in a sky that may be patchy.
fn after_script(source: Str, seed: u64) -> World {
  var teller = Narrator(seed)
  _ = tell(edit teller, "{sim.one_of(["", patchy_thule()])}\n{source}")
  teller.world
}

// The worst moments for a cut are just before a copy comes home. Returns the wait for one of them.
fn any_bad_delay(world: World, name: Str) -> Micros {
  entry = world.station.directory.live_entry(name) else panic("the file is kept")
  berth = sim.one_of(entry.berths()) else panic("its blocks are placed")
  berth.next_turn(world.now) - 1 - world.now
}

fn any_time_figure(world: World, name: Str) -> Micros { outlooks(world).get(name)?.any_time else 0 }

test "a write outlasts nine tenths of what its route can give, or says what it does outlast" (
  seed: u64,
) {
  set_time_limit(120s)
  var teller = Narrator(seed)
  crowded = sim.one_of(Body.all)
  _ = tell(edit teller, "fill big {Sim.below(crowded.slot_count() - 400) * 256} via {crowded.name}")
  for _ in 0..6 {
    others = List.filled_by(Sim.below(8), _ => sim.one_of([crowded.name, stories.any_body()]))
    route = "{crowded.name} {others.join(" ")}"
    var fresh = Narrator(0)
    _ = tell(edit fresh, "write a x via {route}")
    usual = any_time_figure(fresh.world, "a")

    told = tell(edit teller, "wait {stories.any_time()}\nfill a {Sim.below(3000)} via {route}")
    figure = any_time_figure(teller.world, "a")
    if figure * 10 >= usual * 9 {
      expect told.contains("wrote a") and told.lines().size == 1
    } else {
      warning = "only {exact_seconds(figure)}, though its route can give {exact_seconds(usual)}"
      expect told.lines()[1..] == ["{stopwatch(teller.world.now)}  a is staggered for {warning}"]
    }

    delay = any_bad_delay(teller.world, "a")
    expect read_after_cut(teller.world, "a", delay, figure) is not none
  }
}

test "a file outlasts the cut that it was staggered for, after other writes and cuts" (seed: u64) {
  set_time_limit(120s)
  var world = after_script("", seed)
  (contents, span) = (List.filled_by(Sim.below(3000), at => u8(at % 251)), any_span())
  {
    if Sim.below(2) == 0 {
      world.write("a", contents, [sim.one_of(Body.all), sim.one_of(Body.all), :pip])
      protection = world.protect("a", span)
      expect protection is not :unreadable
    } else {
      route = world.choose_route(contents.size, span)
      world.write("a", contents, route, span)
    }
  } catch WriteFailure(_) {
    return
  }

  for _ in 0..4 {
    world.wait(any_bad_delay(world, "a"))
    world.cut(span)
    expect world.read("a") == :contents(contents)
    world.write("b", contents, [sim.one_of(Body.all)]) catch WriteFailure(_) {}
    world.wait(longest_trip)  // The copies are back by then.
  }
}

test "a protection never loses a file to a cut that it would have outlasted" (seed: u64) {
  set_time_limit(120s)
  before = after_script("fill a 1 via pip\n{any_fill("a")}\nwait {stories.any_time()}", seed)
  safe = any_time_figure(before, "a")
  (contents, span) = (read_after_cut(before, "a", 0, 0), any_span())

  var undisturbed = copy before
  _ = undisturbed.protect("a", span) catch WriteFailure(_) {}
  expect contents is not none and read_after_cut(undisturbed, "a", 0, safe) == contents
  if safe == 0 { return }

  duration = undisturbed.now - before.now
  for delay in [0, any_bad_delay(before, "a"), Sim.below(duration), Sim.below(duration), duration] {
    var world = copy before
    world.plan_cut(safe, delay)
    _ = world.protect("a", span) catch _ {}  // It's interrupted or refused.
    world.wait(longest_trip)
    expect read_after_cut(world, "a", 0, 0) == contents
  }
}

// Holds an "already staggered" line against the frames in flight, and against real cuts.
fn try_already_staggered(world: World, told: Str, span: Micros) {
  entry = world.station.directory.live_entry("a") else panic("the file is kept")
  intact = echoes.in_flight(world)
    .count(echo => not echo.is_garbled and echo.version() == entry.label.version)
  missing = entry.copies_wanted() - intact
  if missing > 0 {
    expect told.ends_with(", but is missing {missing.with_noun("copy", "copies")}\n")
    return
  }

  expect told.ends_with("for cuts of {exact_seconds(span)}\n")
  for delay in [0, any_bad_delay(world, "a")] {
    expect read_after_cut(world, "a", delay, span) == contents_of(world, entry.label.version)
  }
}

test "a file that's already staggered outlasts the cut, or I'm told what it's missing" (seed: u64) {
  var teller = Narrator(seed)
  for _ in 0..8 {
    _ = tell(edit teller, "static 0%\n{any_fill("a")}")
    span = max(any_time_figure(teller.world, "a"), 1)
    damage = List
      .filled_by(Sim.below(4), _ => sim.one_of([any_damage(), "cut {stories.any_time()}"]))
      .join("\n")
    told = tell(edit teller, "{damage}\nprotect a {span}us")
    if told.contains("already staggered") { try_already_staggered(teller.world, told, span) }
  }
}

// Holds the line that `settle` has just printed against `outlast`, and against real cuts.
fn try_settled(world: World, told: Str) {
  shown = outlooks(world)
  expect shown.size == survivors(world).size
  span = shown.map((_, outlook) => outlook.any_time).min() else {
    expect told.ends_with("with no files\n")
    return
  }

  expect told.contains("settled, with {shown.size} file")
  expect told.ends_with("any cut of {exact_seconds(span)}\n")
  for name, outlook in shown {
    for delay in [0, any_bad_delay(world, name)] {
      expect read_after_cut(world, name, delay, span) == contents_of(world, outlook.version)
    }
  }
}

test "files outlast the cut that settle promises" (seed: u64) {
  after_each_command(settled_files(), seed, (_, world, told) => {
    if told.contains("settled, with") { try_settled(world, told) }
  })
}
