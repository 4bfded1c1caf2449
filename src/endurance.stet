// How long a cut one block outlasts, given the berths of its copies.
part proofs/endurance

import ./clock { Micros }
import ./frame { max_copies }
import ./sky { Berth, Dial, longest_trip }

// The longest cut from the dial's time that a block outlasts, if it has copies in these berths.
pub inline fn endurance(berths: [Berth], dial: Dial) -> Micros {
  // Some copy comes home after a cut of this length, and none after a longer one.
  claim berths.is_empty() or any berth in berths { berth.next_turn(dial.now) == dial.now + result }
  claim every berth in berths { berth.next_turn(dial.now) <= dial.now + result }

  var longest = 0
  for at, berth in berths {
    invariant every done in berths[..at] { done.next_turn(dial.now) <= dial.now + longest }
    invariant if at == 0 {
      longest == 0
    } else {
      any done in berths[..at] { done.next_turn(dial.now) == dial.now + longest }
    }

    longest = max(longest, dial.wait_for(berth))
  }

  longest
}

// The longest cut that a block outlasts whenever it starts, which is the shortest time that has an
// arrival of every copy. The others come home in the same pattern around each arrival of a farthest
// copy, so the only choice is which of them to take before that, and which after.
pub fn worst_endurance(berths: [Berth]) -> Micros {
  require berths.size <= max_copies

  // Whenever a cut of this length starts, some copy comes home after it.
  claim berths.is_empty() or every start: Micros { start < 0 or outlasts(berths, start, result) }

  // And there's a moment from which every copy is home within a microsecond more.
  claim any start: Micros { start >= 0 and not outlasts(berths, start, result + 1) }

  farthest = berths.max_by(berth => Int(berth.body)) else return 0
  var before = [0; max_copies]
  for at, berth in berths {
    invariant every done in 0..at { before[done] == lead(berths[done], farthest) }

    before[at] = (farthest.first_turn() - berth.first_turn()).floor_mod(berth.body.round_trip)
  }

  var shortest = Int.max_value()
  spec var best = 0
  for choice, reach_back in before[..berths.size] {
    invariant every done in 0..choice { needs(berths, farthest, before[done], shortest) }

    // The shortest window so far begins `best` before the farthest copy's arrival.
    invariant if choice == 0 {
      shortest == Int.max_value()
    } else {
      0 <= best <= longest_trip and fits(berths, farthest, best, shortest)
    }

    var reach_on = 0
    for at, berth in berths {
      invariant every done in berths[..at] { lag(done, farthest, reach_back) <= reach_on }
      invariant reach_on == 0
        or any done in berths[..at] { lag(done, farthest, reach_back) == reach_on }

      after = if before[at] > reach_back { berth.body.round_trip - before[at] } else { 0 }
      reach_on = max(reach_on, after)
    }

    spec best = if reach_back + reach_on < shortest { reach_back } else { best }
    shortest = min(shortest, reach_back + reach_on)
  }

  prove every start: Micros { start < 0 or outlasts(berths, start, shortest) } by {
    if start >= 0 { no_window_is_shorter(berths, farthest, shortest, start) }
  }

  proof window_has_every_copy(berths, farthest, best, shortest)
  shortest
}

// Whether a copy is still on its way when a cut from `start` has lasted for `span`.
pub spec fn outlasts(berths: [Berth], start: Micros, span: Micros) -> Bool {
  any berth in berths { berth.body.turn_after(berth.slot, start) > start + span }
}

pub spec fn always_outlasts(berths: [Berth], span: Micros) -> Bool {
  every start: Micros { start < 0 or outlasts(berths, start, span) }
}

// The same for a file, whose `plan` has the first block's berths, then the second's, and so on.
pub spec fn all_outlast(plan: [Berth], copies: Int, span: Micros) -> Bool {
  copies >= 1 and every index in 0..plan.size / copies {
    always_outlasts(plan[index * copies..][..copies], span)
  }
}

// Whether a file outlasts any cut of `span` when all of its copies are in place.
pub fn is_staggered_for(plan: [Berth], copies: Int, span: Micros) -> Bool {
  require copies >= 1
  claim result == all_outlast(plan, copies, span)

  for index in 0..plan.size / copies {
    berths = plan[index * copies..][..copies]
    worst = worst_endurance(berths)
    prove always_outlasts(berths, span) == (worst >= span)
    if worst < span { return false }
  }

  true
}
