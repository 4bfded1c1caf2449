// Why a file outlasts a cut if there are no long gaps between its copies.
part of seating

// Returns the last of the first `count` copies that's at or below this slot, or -1 if none is.
spec fn last_up_to(hand: [Int], count: Int, slot: Int) -> Int {
  claim result == -1 or 0 <= result < min(count, hand.size) and hand[result] <= slot
  claim every later in result + 1..min(count, hand.size) { hand[later] > slot }

  if count <= 0 { return -1 }
  if count <= hand.size and hand[count - 1] <= slot {
    count - 1
  } else {
    last_up_to(hand, count - 1, slot)
  }
}

// The copy that left last before a cut is still on its way at the end of it.
proof fn last_copy_outlasts(body: Body, hand: [Int], span: Micros, start: Micros) {
  require start >= 0, hand.size >= 1
  require is_spaced(hand, body.slot_count(), (body.round_trip - span) / body.slot_time())
  require span < body.round_trip
  claim any number in 0..hand.size { body.turn_after(hand[number], start) > start + span }

  passing = start % body.round_trip / body.slot_time()
  found = last_up_to(hand, hand.size, passing)
  number = if found == -1 { hand.size - 1 } else { found }
  prove body.turn_after(hand[number], start) > start + span
}

proof fn short_gaps_outlast(body: Body, hand: [Int], berths: [Berth], span: Micros) {
  require hand.size >= 1, span < body.round_trip, berths.size == hand.size
  require is_spaced(hand, body.slot_count(), (body.round_trip - span) / body.slot_time())
  require every number, berth in berths { berth.body == body and berth.slot == hand[number] }
  claim always_outlasts(berths, span)

  prove every start: Micros { start < 0 or outlasts(berths, start, span) } by {
    if start >= 0 { last_copy_outlasts(body, hand, span, start) }
  }
}

proof fn one_block_more(plan: [Berth], berths: [Berth], block_count: Int, span: Micros) {
  spec copies = berths.size

  require plan.size == block_count * copies
  require all_outlast(plan, copies, span), always_outlasts(berths, span)

  claim all_outlast(plan + berths, copies, span)
}
