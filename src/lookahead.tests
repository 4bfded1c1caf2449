const inverse_of_5: u64 = 0xcccc_cccc_cccc_cccd
const inverse_of_9: u64 = 0x8e38_e38e_38e3_8e39

// Returns a generator whose next draw is this one.
fn about_to_draw(draw: u64) -> Rng {
  b = (draw *% inverse_of_9).rotate_right(7) *% inverse_of_5
  Rng.from_stand_in((0x1234_5678_9abc_def1, b, 0x0fed_cba9_8765_4321, 0x1357_9bdf_0246_8ace))
    else panic("the state isn't all zeros")
}

// Returns a draw whose product with million has a low half of 64 times `low`. The six bits of `top`
// make no difference to that.
fn draw_with_low_half(low: u64, top: u64) -> u64 {
  var draw = low
  for _ in 0..6 { draw *%= inverse_of_5 }
  (draw % (1 << 58)) +% (top <<% 58)
}

test "a draw is a suspect just if it strikes or is drawn again" {
  chance = each(1, 100, million - 1)
  last_strike = u64((i128(chance) << 64) / million)
  edges = [0, last_strike, last_strike + 1, u64.max_value()]
  for draw in edges.map(d => d) + [0, 1, 8618, 8619].map(low => draw_with_low_half(u64(low), 63)) {
    var drawn = about_to_draw(draw), stepped = about_to_draw(draw)
    is_struck = drawn.below(million) < chance
    expect stepped.next() == draw
    expect is_suspect(draw, chance) == (is_struck or drawn.stand_in() != stepped.stand_in())
  }
}

fn expect_same_as_single_draws(start: Rng, chance: Chance) -> List<Int> {
  var fast = Mark { position: 9, rng: start }, slow = Mark { position: 9, rng: start }
  suspects = sweep(edit fast, chance)
  for suspect in suspects {
    expect first_suspect(edit slow, 9 + sweep_size, chance)?.parts() == suspect.parts()
  }

  expect first_suspect(edit slow, 9 + sweep_size, chance) is none
  expect fast.parts() == slow.parts()
  suspects.map(suspect => suspect.position - 9)
}

fn Mark.parts(self) -> (Int, (u64, u64, u64, u64)) { (@position, @rng.stand_in()) }

test "a sweep finds the suspects that single draws do" {
  chance = each(1, 100, max_sweep_chance)
  _ = expect_same_as_single_draws(random.new(chance), chance)
}

fn step_back(rng: Rng) -> Rng {
  (a, b, c, d) = rng.stand_in()
  mix = d.rotate_right(45)
  var old_b = b ^ c
  old_b ^= old_b <<% 17
  old_b ^= old_b <<% 34
  generator(a ^ mix, old_b, b ^ old_b ^ a ^ mix, old_b ^ mix)
}

test "a sweep finds a rejected draw, and the last draw that strikes, wherever they are" {
  position = each(0, 3 * stretch + 31, sweep_size - 1)
  var rng = about_to_draw(each(draw_with_low_half(8618, 40), u64((i128(100) << 64) / million)))
  for _ in 0..position { rng = step_back(rng) }
  expect expect_same_as_single_draws(rng, 100).has(position)
}

fn gets_through_sieve(draw: u64, chance: Chance) -> Bool {
  now = ~about_to_draw(draw).stand_in().1
  u32.wrap(now) *% low_factor <= low_limit
    or u32.wrap(now >> 32) *% high_factor <= high_limit(chance)
}

// The top six bits don't reach the low product, so two settings of them are enough.
test "every rejected draw gets through the sieve" {
  for low in 0..8619 {
    for top in [0, 63] {
      expect gets_through_sieve(draw_with_low_half(u64(low), u64(top)), 1)
    }
  }
}

type SweepChance = Int where 1 <= it <= max_sweep_chance

test "a draw that strikes gets through the sieve" (chance: SweepChance, offset: u64) {
  last_strike = u64(((i128(chance) << 64) - 1) / million)
  expect gets_through_sieve(offset % last_strike, chance)
  expect gets_through_sieve(last_strike - offset % last_strike, chance)
}
