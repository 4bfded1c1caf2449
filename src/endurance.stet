// How long a cut one block outlasts, given the berths of its copies.
import ./clock { Micros }
import ./frame { max_copies }
import ./sky { Berth, Dial }

// The longest cut from the dial's time that a block outlasts, if it has copies in these berths.
pub inline fn endurance(berths: [Berth], dial: Dial) -> Micros {
  // Some copy comes home after a cut of this length, and none after a longer one.
  claim berths.is_empty() or any berth in berths { berth.next_turn(dial.now) == dial.now + result }
  claim every berth in berths { berth.next_turn(dial.now) <= dial.now + result }

  var longest = 0
  for at, berth in berths {
    invariant every done in berths[..at] { done.next_turn(dial.now) <= dial.now + longest }
    invariant if at == 0 {
      longest == 0
    } else {
      any done in berths[..at] { done.next_turn(dial.now) == dial.now + longest }
    }

    longest = max(longest, dial.wait_for(berth))
  }

  longest
}

// The longest cut that a block outlasts whenever it starts, which is the shortest time that has an
// arrival of every copy. The others come home in the same pattern around each arrival of a farthest
// copy, so the only choice is which of them to take before that, and which after.
pub fn worst_endurance(berths: [Berth]) -> Micros {
  require berths.size <= max_copies

  farthest = berths.max_by(berth => Int(berth.body)) else return 0
  var before = [0; max_copies]
  for at, berth in berths {
    before[at] = (farthest.first_turn() - berth.first_turn()).floor_mod(berth.body.round_trip)
  }

  var shortest = Int.max_value()
  for reach_back in before[..berths.size] {
    var reach_on = 0
    for at, berth in berths {
      after = if before[at] > reach_back { berth.body.round_trip - before[at] } else { 0 }
      reach_on = max(reach_on, after)
    }

    shortest = min(shortest, reach_back + reach_on)
  }

  shortest
}
