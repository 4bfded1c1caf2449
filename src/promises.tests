// Tries what `outlast` promises against real cuts, in skies that have a history.
import sim
import ./clock { Micros, second }
import ./narrator { Narrator }
import ./outlast { Outlook, survey }
import ./script
import ./sky { Body, longest_trip }
import ./stories { any_command, any_reuse_of_berths, any_torn_overwrite, crowded_sky }
import ./world { World }

// The contents of one version of a file, from the store.
fn contents_of(world: World, version: u64) -> List<u8> {
  batch = world.store.batches.first_where(batch => batch.version == version)
    else panic("a version that has an outlook is stored")
  batch.frames.flat_map(id => copy world.store.pool.frame(id).block())
}

fn read_after_cut(take world: World, name: Str, delay: Micros, span: Micros) -> List<u8>? {
  world.set_static(0)
  world.wait(delay)
  if span > 0 { world.cut(span) }
  if world.read(name) is :contents(contents) { contents } else { none }
}

// Whether the station will have this version once all is calm after the cut.
fn keeps(take world: World, version: u64, span: Micros) -> Bool {
  world.set_static(0)
  world.cut(span)
  world.wait(2 * longest_trip)
  world.station.directory.entry(version) is not none
}

// The files that the station will have once all is calm, if the power stays on.
fn survivors(take world: World) -> List<Text> {
  world.set_static(0)
  world.wait(3 * longest_trip)
  world.station.directory.names()
}

fn try_promises(world: World) {
  var shown = Map<Text, Outlook>()
  survey(world, (name, outlook) => {
    if outlook.version >= (shown.get(name)?.version else 0) { shown[name] = outlook }
  })

  // The other files are shown as lost, which has to be as true as the figures are.
  expect shown.keys().sorted() == survivors(world)

  for name, outlook in shown {
    contents = contents_of(world, outlook.version)
    expect read_after_cut(world, name, 0, outlook.right_now) == contents
    expect not keeps(world, outlook.version, outlook.right_now + 1)

    for delay in [0, Sim.below(longest_trip), longest_trip + 2_500_000 * Sim.below(200) - 1] {
      expect read_after_cut(world, name, delay, outlook.any_time) == contents
    }

    // A bar of n stands for a cut of over n - 1 half minutes.
    bar = Sim.below(40)
    if outlook.chart[bar] > 0 {
      span = (Int(outlook.chart[bar]) - 1) * 30 * second + 1
      expect read_after_cut(world, name, bar * 6 * second, span) == contents
    }
  }
}

// Tries the promises after each command, unless a planned cut is still to come. It passes over
// the first `skipped` commands.
fn try_throughout(source: Str, seed: u64, skipped: Int = 0) {
  var teller = Narrator(seed), output = List<u8>(), last_cut = -1
  for number, command in script.parse(source) {
    if command is :plan_cut(_, delay) { last_cut = max(last_cut, teller.world.now + delay) }
    teller.run(command, edit output)
    if number >= skipped and last_cut < teller.world.now { try_promises(teller.world) }
  }
}

test "promises hold after overwrites, cuts, flares and static" (seed: u64) {
  source = List.filled_by(12, _ => any_command(sim.one_of(["a", "b", "c"]))).join("\n")
  trace(source)
  try_throughout(source, seed)
}

test "promises hold while the station is choosing between two versions" (seed: u64) {
  source = List.filled_by(3, _ => any_torn_overwrite("a")).join("\n")
  trace(source)
  try_throughout(source, seed)
}

test "promises hold when another file has the berths of a torn overwrite" (seed: u64) {
  source = List.filled_by(2, _ => any_reuse_of_berths("a", "b")).join("\n")
  trace(source)
  try_throughout(source, seed)
}

// Copies that miss their ideal slots are staggered less well, so the figures aren't the usual ones.
test "promises hold for files that are squeezed into a crowded path" (seed: u64) {
  set_time_limit(120s)
  body = sim.one_of(Body.all)
  squeezed = "fill a 700 via {body.name} {body.name} {stories.any_body()}"
  source = "{crowded_sky([body], 3)}\n{squeezed}"
  trace(source)
  try_throughout(source, seed, script.parse(source).size - 1)
}
