// Works out which cuts each file can outlast. This looks at the sky itself, as the station can't.
// It counts the unflared echoes that are in flight now, and supposes that no more are garbled.
import parallel
import ./clock { Micros, second }
import ./endurance { endurance, worst_endurance }
import ./frame { Version, max_copies }
import ./sky { Berth, Body, Dial, body_count, longest_trip }
import ./store { Batch }
import ./world { World }

// A chart has a bar for each starting time. It's the longest cut that's outlasted, rounded down to
// whole steps of `bar_height`, so one of `full_bar` is the longest round trip.
const bar_step = 6 * second
pub const bar_count = longest_trip / bar_step
pub const full_bar = 8

// The bars, padded to whole vectors.
pub type Chart = [u8; 48]

// The longest cuts that one version of a file outlasts.
pub data Outlook {
  version: Version,
  echo_count: Int,
  any_time: Micros,  // however badly the cut is timed
  right_now: Micros,
  chart: Chart,
}

// Returns the outlook for each of these files, in their order, or none for one that's lost or is
// bound to be. If the station could keep several of a file's versions, it will keep the newest.
pub fn survey(world: World, names: Set<Text>) -> List<Outlook?> {
  dial = Dial(world.now)
  batches = world.store.batches
  outlooks = parallel.map(batches, batch => assess(batch, world, dial))
  var newest = List<Outlook?>.filled(names.size, none)
  for at, batch in batches {
    outlook = outlooks[at] else continue
    name = world.store.pool.frame(batch.frames[0]).name()
    if will_be_displaced(name, batch.version, world, dial) { continue }
    edit kept = newest[names.position(name) else continue]
    if outlook.version >= (kept?.version else 0) { kept = outlook }
  }

  newest
}

// When it stops listening, the station keeps the newest version that seems whole. That one may be
// garbled already, and then the older ones are lost with it.
fn will_be_displaced(name: Str, version: Version, world: World, dial: Dial) -> Bool {
  power_on = world.station.listening_since() else return false
  world.station.directory.versions(name)
    .any(other => other > version and will_seem_whole(other, power_on + longest_trip, world, dial))
}

// Whether the station will still know of a copy of each block at `time`.
fn will_seem_whole(version: Version, time: Micros, world: World, dial: Dial) -> Bool {
  entry = world.station.directory.entry(version) else return false
  batch = world.store.batches.first_where(batch => batch.version == version)
    else panic("a version that the station knows is stored")
  for index, id in batch.frames {
    block = world.store.pool.frame(id)
    var has_copy = false
    for number in 0..block.copy_count() {
      berth = block.berth(number)

      // The station doesn't learn that a flare has garbled an echo until it comes home.
      seems_sound = world.paths.has_unflared_echo(berth, dial)
        or world.paths.has_echo(berth) and dial.next_turn(berth) > time
      if seems_sound and is_echo_of(version, berth, world) { has_copy = true }
    }

    if not has_copy and not world.station.has_spare(entry, index) { return false }
  }

  true
}

// Whether the echo in one of a version's berths is of that version. Other files may have taken the
// berths of a dead one, which the station can't tell from a live one while it's listening. At other
// times, this is only for a version that's live.
inline fn is_echo_of(version: Version, berth: Berth, world: World) -> Bool {
  not world.station.is_listening() or world.store.frame(berth).version() == version
}

simd fn assess(batch: Batch, world: World, dial: Dial) -> Outlook? {
  version = batch.version
  entry = world.station.directory.entry(version)
  if not world.station.may_keep(entry) { return none }

  var outlook = Outlook {
    version,
    echo_count: 0,
    any_time: batch.guarantee,
    right_now: longest_trip,
    chart: [full_bar; 48],
  }

  var unflared = [Berth(:pip, 0); max_copies], last_shapes: u64? = none
  for index, id in batch.frames {
    block = world.store.pool.frame(id)
    var count = 0, shapes: u64 = 0
    for number in 0..block.copy_count() {
      berth = block.berth(number)
      wait = dial.wait_for(berth)  // The next line needs this too, and so shares the work.
      if not world.paths.has_unflared_echo(berth, dial) { continue }
      if not is_echo_of(version, berth, world) { continue }
      shapes = shapes << 8 | u64(shape_of(berth.body, wait))
      unflared[count] = berth
      count += 1
    }

    if count < block.copy_count() {
      if count == 0 and not (entry is some(known) and world.station.has_spare(known, index)) {
        return none
      }

      outlook.any_time = min(outlook.any_time, worst_endurance(unflared[..count]))
    }

    outlook.echo_count += count
    outlook.right_now = min(outlook.right_now, endurance(unflared[..count], dial))

    // A file's blocks follow each other closely, so most have the same chart as the one before.
    if shapes != last_shapes { lower(edit outlook.chart, shapes) }
    last_shapes = shapes
  }

  outlook
}

// Lowers a file's chart to that of one block. `shapes` has a byte for each of the block's copies.
inline fn lower(edit chart: Chart, shapes: u64) {
  var best: Chart = [0; 48], left = shapes
  while left != 0 {
    shape = shape_charts[Int(left & 0xff)]
    for k in 0..48 { best[k] = max(best[k], shape[k]) }
    left >>= 8
  }

  for k in 0..48 { chart[k] = min(chart[k], best[k]) }
}

// One copy's chart depends only on its body, on the step in which it next comes home, and on
// whether that's at the step's very end. So a planet has two charts for each step. A moon's bars
// are always the lowest, so each moon has just one. The charts are numbered from 1.
inline fn shape_of(body: Body, wait: Micros) -> Int {
  (first, count) = shape_numbers[Int(body)]
  first + min(Int(u32(wait - 1) / u32(bar_step) + u32(wait) / u32(bar_step)), count - 1)
}

const bar_height = longest_trip / full_bar

claim bar_height % bar_step == 0

claim every body: Body {
  body.round_trip < bar_height or body.round_trip % bar_step == 0
}

const shape_numbers: [(Int, Int); body_count] = {
  var numbers = [(0, 0); body_count], first = 1
  for body in Body.all {
    count = if body.round_trip < bar_height { 1 } else { 2 * body.round_trip / bar_step }
    numbers[Int(body)] = (first, count)
    first += count
  }

  numbers
}

const shape_charts: List<Chart> = {
  var charts: List<Chart> = [[0; 48]]
  for body in Body.all {
    for half_steps in 1..=shape_numbers[Int(body)].1 {
      due = half_steps * bar_step / 2
      var chart: Chart = [0; 48]
      for k in 0..bar_count {
        // A copy that's due just as the cut starts is caught, and has a whole round trip to go.
        wait = (due - k * bar_step - 1).floor_mod(body.round_trip) + 1
        chart[k] = u8(wait / bar_height)
      }

      charts.push(chart)
    }
  }

  charts
}

// A shape's number has to fit in a byte.
expect shape_charts.size <= 256
