// Why `worst_endurance` need only try the windows around one arrival of a farthest copy.
part of endurance

// How long before an arrival of the farthest copy this one last came home.
spec fn lead(berth: Berth, farthest: Berth) -> Micros {
  claim 0 <= result < berth.body.round_trip

  (farthest.first_turn() - berth.first_turn()).floor_mod(berth.body.round_trip)
}

// How far past that arrival a window has to go for this copy, if it begins `back` before it.
spec fn lag(berth: Berth, farthest: Berth, back: Micros) -> Micros {
  if lead(berth, farthest) > back { berth.body.round_trip - lead(berth, farthest) } else { 0 }
}

// A window that begins `back` before that arrival needs at least `span` to have every copy.
spec fn needs(berths: [Berth], farthest: Berth, back: Micros, span: Micros) -> Bool {
  span <= back or any berth in berths { span <= back + lag(berth, farthest, back) }
}

// And it needs no more than `span`.
spec fn fits(berths: [Berth], farthest: Berth, back: Micros, span: Micros) -> Bool {
  every berth in berths { back + lag(berth, farthest, back) <= span }
}

// The longest lead that's under `reach`.
spec fn longest_lead(berths: [Berth], farthest: Berth, reach: Micros) -> Micros {
  claim result == 0 or result < reach and any berth in berths { lead(berth, farthest) == result }
  claim result >= 0
  claim every berth in berths {
    lead(berth, farthest) >= reach or lead(berth, farthest) <= result
  }

  last = berths.last() else return 0
  own = if lead(last, farthest) < reach { lead(last, farthest) } else { 0 }
  max(own, longest_lead(berths[..berths.size - 1], farthest, reach))
}

// Each round trip divides the farthest one, so a copy has the same lead at every arrival of that.
proof fn turns_around(berth: Berth, farthest: Berth, arrival: Micros, start: Micros) {
  require Int(berth.body) <= Int(farthest.body), 0 <= start < arrival, farthest.is_turn(arrival)

  spec home = arrival - lead(berth, farthest)
  spec next = berth.body.turn_after(berth.slot, start)
  claim if home > start { next <= home } else { next == home + berth.body.round_trip }
}

proof fn no_window_is_shorter(berths: [Berth], farthest: Berth, span: Micros, start: Micros) {
  require start >= 0, berths.has(farthest)
  require every berth in berths { Int(berth.body) <= Int(farthest.body) }
  require every berth in berths { needs(berths, farthest, lead(berth, farthest), span) }
  claim outlasts(berths, start, span)

  arrival = farthest.body.turn_after(farthest.slot, start)
  back = longest_lead(berths, farthest, arrival - start)
  prove lead(farthest, farthest) == 0
  prove every berth in berths {
    lag(berth, farthest, back) == 0
      or berth.body.turn_after(berth.slot, start) == arrival + lag(berth, farthest, back)
  } by {
    turns_around(berth, farthest, arrival, start)
  }
}

proof fn window_has_every_copy(berths: [Berth], farthest: Berth, back: Micros, span: Micros) {
  require 0 <= back <= longest_trip, fits(berths, farthest, back, span)
  require every berth in berths { Int(berth.body) <= Int(farthest.body) }
  claim any start: Micros { start >= 0 and not outlasts(berths, start, span + 1) }

  arrival = 2 * longest_trip + farthest.first_turn()

  moment = arrival - back - 1
  prove every berth in berths {
    berth.body.turn_after(berth.slot, moment) <= moment + span + 1
  } by {
    turns_around(berth, farthest, arrival, moment)
  }
}
