const inverse_of_5: u64 = 0xcccc_cccc_cccc_cccd
const inverse_of_9: u64 = 0x8e38_e38e_38e3_8e39

// Returns a generator whose next draw is this one.
fn about_to_draw(draw: u64) -> Rng {
  b = (draw *% inverse_of_9).rotate_right(7) *% inverse_of_5
  Rng.from_stand_in((0x1234_5678_9abc_def1, b, 0x0fed_cba9_8765_4321, 0x1357_9bdf_0246_8ace))
    else panic("the state isn't all zeros")
}

// Returns a draw whose product with million has a low half of 64 times `low`. The six bits of `top`
// make no difference to that.
fn draw_with_low_half(low: u64, top: u64) -> u64 {
  var draw = low
  for _ in 0..6 { draw *%= inverse_of_5 }
  (draw % (1 << 58)) +% (top <<% 58)
}

test "a draw is a suspect just if it strikes or is drawn again" {
  chance = each(1, 100, million - 1)
  last_strike = u64((i128(chance) << 64) / million)
  edges = [0, last_strike, last_strike + 1, u64.max_value()]
  for draw in edges.map(d => d) + [0, 1, 8618, 8619].map(low => draw_with_low_half(u64(low), 63)) {
    var drawn = about_to_draw(draw), stepped = about_to_draw(draw)
    is_struck = drawn.below(million) < chance
    expect stepped.next() == draw
    expect is_suspect(draw, chance) == (is_struck or drawn.stand_in() != stepped.stand_in())
  }
}
