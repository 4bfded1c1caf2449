import ./sky { Body }

type Delay = Int where 0 <= it <= 2 * longest_trip

test "the guarantee is the shortest window that has an arrival of every copy" (
  copies: List<(Body, Delay)>,
) {
  berths = copies.first_items(4).map(((body, time)) => body.berth_at(time))
  var arrivals = List<(Micros, Int)>()
  for number, berth in berths {
    for trip in 0..2 * longest_trip / berth.body.round_trip {
      arrivals.push(
        (trip * berth.body.round_trip + Int(berth.slot) * berth.body.slot_time(), number)
      )
    }
  }

  arrivals.sort()
  var windows = List<Micros>()
  for first, (start, _) in arrivals {
    var seen = Set<Int>()
    for (end, number) in arrivals[first..] {
      seen.add(number)
      if seen.size == berths.size {
        windows.push(end - start)
        break
      }
    }
  }

  expect worst_endurance(berths) == (windows.min() else 0)
}
