import sim
import ./plain/noise as plain

test "garbling always changes something" (seed: u64) {
  var noise = Noise(seed), bytes = List.filled(20, u8(0))
  noise.garble(edit bytes)
  expect 1 <= bytes.count(byte => byte != 0) <= 8
}

fn expect_same_damage(edit fast: Noise, edit slow: plain.Noise) {
  var fast_bytes = [u8(0); 340], slow_bytes = [u8(0); 340]
  fast.garble(edit fast_bytes)
  slow.garble(edit slow_bytes)
  expect fast_bytes == slow_bytes
}

// Takes this many echoes past both, in quiet runs for the fast one.
fn expect_same_strikes(edit fast: Noise, edit slow: plain.Noise, echoes: Int) {
  var left = echoes
  while left > 0 {
    quiet = fast.quiet_run(left)
    fast.pass(quiet)
    for _ in 0..quiet { expect not slow.strikes() }
    left -= quiet + 1
    is_struck = fast.strikes()
    expect is_struck == slow.strikes()
    if is_struck { expect_same_damage(edit fast, edit slow) }
  }
}

test "looking ahead strikes the echoes that a draw for each would" (seed: u64) {
  var fast = Noise(seed), slow = plain.Noise(seed)
  for _ in 0..8 {
    slow.chance = sim.one_of([0, 1, 100, 3000, 400_000, million])
    fast.set_chance(slow.chance)
    _ = fast.quiet_run(Sim.below(3000))
    if Sim.below(2) == 0 { expect_same_damage(edit fast, edit slow) }  // as in a flare
    expect_same_strikes(edit fast, edit slow, Sim.below(2000))
  }
}

test "the same, over several sweeps" {
  var fast = Noise(5), slow = plain.Noise(5)
  for chance in [each(1, 100), max_sweep_chance] {
    slow.chance = chance
    fast.set_chance(chance)
    for _ in 0..3 {
      expect_same_strikes(edit fast, edit slow, sweep_size / 2)
      expect_same_damage(edit fast, edit slow)
    }
  }
}

test "a search that ran alongside is only used where it fits" {
  var fast = Noise(5), slow = plain.Noise(5)
  slow.chance = 100
  fast.set_chance(100)
  expect_same_strikes(edit fast, edit slow, 100)
  _ = fast.quiet_run(sweep_size / 8)
  fast.search(sweep_size)
  search = fast.next_search(2 * sweep_size)

  // Meanwhile the commands may search part or all of it for themselves, or change the chance.
  (chances, echoes) = each(
    ([100, 100], 0),
    ([100, 100], sweep_size * 3 / 2),
    ([100, 100], 4 * sweep_size),
    ([100, 300], 0),
    ([300, 100], 0),
  )
  for chance in chances { fast.set_chance(chance) }
  slow.chance = chances[1]
  expect_same_strikes(edit fast, edit slow, echoes)
  fast.add_findings(search.run())
  expect_same_strikes(edit fast, edit slow, 2 * sweep_size)
}
