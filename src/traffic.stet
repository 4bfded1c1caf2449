// Counts the echoes that come home on all of the paths, supposing that each is relayed.
import ./clock { Micros }
import ./path { Path, Paths }
import ./sky { Body }

// Every turn is at a multiple of this.
const tick: Micros = Body.pip.slot_time()

claim every body: Body { body.slot_time() % tick == 0 }

// Whether an echo comes home on this path at this very time.
pub spec fn arrives(path: Path, time: Micros) -> Bool {
  time % path.body.slot_time() == 0
    and path.carries(time % path.body.round_trip / path.body.slot_time())
}

// The count goes up by one for each echo that comes home, at the time that it does.
pub proof fn counts_each_arrival(paths: Paths, time: Micros) {
  require time > 0
  claim total_by(paths, time) - total_by(paths, time - 1)
    == paths.all.count(path => arrives(path, time))

  prove every path in paths.all {
    total_on(path, time) - total_on(path, time - 1) == Int(arrives(path, time))
  } by {
    counts_on_path(path, time)
  }
}

proof fn counts_on_path(path: Path, time: Micros) {
  require time > 0
  claim total_on(path, time) - total_on(path, time - 1) == Int(arrives(path, time))
}

pub spec fn total_by(paths: Paths, time: Micros) -> Int {
  [a, b, c, d, e] = paths.all
  total_on(a, time) + total_on(b, time) + total_on(c, time) + total_on(d, time) + total_on(e, time)
}

spec fn total_on(path: Path, time: Micros) -> Int {
  opaque

  turns = time / path.body.slot_time() + 1
  count = path.body.slot_count()
  turns / count * path.echoes.members.rank(count) + path.echoes.members.rank(turns % count)
}

proof fn same_within_tick(paths: Paths, time: Micros) {
  require time >= 0
  claim total_by(paths, time) == total_by(paths, time / tick * tick)
}

// Returns how many echoes would have come home by this time, had the paths always been as they are.
// So only the difference between two times means anything.
pub fn echoes_by(paths: Paths, time: Micros) -> Int {
  claim time >= 0, result == total_by(paths, time)

  count_by(paths, time)
}

inline fn count_by(paths: Paths, time: Micros) -> Int {
  claim time >= 0, result == total_by(paths, time)

  // These are written out so that each division is by a constant.
  count_on(paths, :pip, time)
    + count_on(paths, :tallow, time)
    + count_on(paths, :ochre, time)
    + count_on(paths, :vesper, time)
    + count_on(paths, :thule, time)
}

inline fn count_on(paths: Paths, body: Body, time: Micros) -> Int {
  claim time >= 0, result == total_on(paths.all[Int(body)], time)

  turns = u64(time) / u64(body.slot_time()) + 1
  slots = u64(body.slot_count())
  path = paths.to(body)
  Int(turns / slots) * path.echo_count() + path.count_below(Int(turns % slots))
}

// A time, and what `echoes_by` gives for it.
pub data Count { time: Micros, echoes: Int }

// Returns the last time at which `echoes_by` isn't over `echoes`, which is between these two.
pub fn last_before(paths: Paths, echoes: Int, from: Count, to: Count) -> Count {
  require from.echoes <= echoes < to.echoes
  proved require from.time >= 0, from.echoes == total_by(paths, from.time)
  require to.time >= from.time
  proved require to.echoes == total_by(paths, to.time)
  claim from.time <= result.time < to.time
  claim result.echoes == total_by(paths, result.time)
  claim result.echoes <= echoes < total_by(paths, result.time + 1)

  proof same_within_tick(paths, from.time)

  // Echoes come at a fairly even rate, so a few guesses from that get close, and halving finishes.
  ticks_per_echo = F64((to.time - from.time) / tick) / F64(to.echoes - from.echoes)
  var low = from.time / tick, high = to.time / tick, at_low = from.echoes
  var guess = low, short_by = echoes - from.echoes, guesses_left = 12
  while high - low > 1 {
    invariant from.time / tick <= low < high <= to.time / tick

    // The count passes `echoes` between `low` and `high`.
    invariant at_low == total_by(paths, low * tick), at_low <= echoes < total_by(paths, high * tick)

    leap = ((F64(short_by) + 0.5) * ticks_per_echo).to_int_clamped(low - high, high - low)
    guess += leap
    if guesses_left <= 0 or not low < guess < high { guess = low + (high - low) / 2 }
    guesses_left -= 1
    short_by = echoes - count_by(paths, guess * tick)
    if short_by < 0 { high = guess } else { (low, at_low) = (guess, echoes - short_by) }
  }

  Count { time: high * tick - 1, echoes: at_low }
}
