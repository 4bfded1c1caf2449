// Counts the echoes that come home on all of the paths, supposing that each is relayed.
import ./clock { Micros }
import ./path { Paths }
import ./sky { Body }

// Every turn is at a multiple of this.
const tick: Micros = Body.pip.slot_time()

claim every body: Body { body.slot_time() % tick == 0 }

// Returns how many echoes would have come home by this time, had the paths always been as they are.
// So only the difference between two times means anything.
pub fn echoes_by(paths: Paths, time: Micros) -> Int { count_by(paths, time) }

inline fn count_by(paths: Paths, time: Micros) -> Int {
  // These are written out so that each division is by a constant.
  count_on(paths, :pip, time)
    + count_on(paths, :tallow, time)
    + count_on(paths, :ochre, time)
    + count_on(paths, :vesper, time)
    + count_on(paths, :thule, time)
}

inline fn count_on(paths: Paths, body: Body, time: Micros) -> Int {
  turns = u64(time) / u64(body.slot_time()) + 1
  slots = u64(body.slot_count())
  path = paths.to(body)
  Int(turns / slots) * path.echo_count() + path.count_below(Int(turns % slots))
}

// A time, and what `echoes_by` gives for it.
pub data Count { time: Micros, echoes: Int }

// Returns the last time at which `echoes_by` isn't over `echoes`, which is between these two.
pub fn last_before(paths: Paths, echoes: Int, from: Count, to: Count) -> Count {
  require from.echoes <= echoes < to.echoes
  claim result.time < to.time

  // Echoes come at a fairly even rate, so a few guesses from that get close, and halving finishes.
  ticks_per_echo = F64((to.time - from.time) / tick) / F64(to.echoes - from.echoes)
  var low = from.time / tick, high = to.time / tick, at_low = from.echoes
  var guess = low, short_by = echoes - from.echoes, guesses_left = 12
  while high - low > 1 {
    leap = ((F64(short_by) + 0.5) * ticks_per_echo).to_int_clamped(low - high, high - low)
    guess += leap
    if guesses_left <= 0 or not low < guess < high { guess = low + (high - low) / 2 }
    guesses_left -= 1
    short_by = echoes - count_by(paths, guess * tick)
    if short_by < 0 { high = guess } else { (low, at_low) = (guess, echoes - short_by) }
  }

  Count { time: high * tick - 1, echoes: at_low }
}
