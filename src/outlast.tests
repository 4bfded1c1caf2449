import ./clock { second }
import ./test_helpers/outlooks { outlooks }
import ./seating { Route }
import ./sky { Body }
import ./test_helpers/trials { read_after_cut }

fn outlook_of(world: World) -> Outlook {
  [outlook] = outlooks(world).values() else panic("one file is in the sky")
  outlook
}

fn guarantee(route: Route) -> Micros {
  var world = World()
  world.write("a", "text", route)
  outlook_of(world).any_time
}

expect guarantee([:thule]) == 0
expect guarantee([:pip, :thule]) == 2_500_000
expect guarantee([:pip, :vesper, :thule]) == 60 * second
expect guarantee([:thule, :thule, :thule]) == 160 * second

type FileSize = Int where 0 <= it <= 1000
type Delay = Int where 0 <= it <= 2 * longest_trip

test "a file outlasts the cut that's promised, and not one that's a microsecond longer" (
  route: Route,
  size: FileSize,
  delay: Delay,
) {
  contents = List.filled(size, u8(7))
  var world = World()
  world.write("a", contents, route)
  var later = copy world
  later.wait(delay)
  span = outlook_of(later).right_now
  expect read_after_cut(world, "a", delay, span) == contents
  expect read_after_cut(world, "a", delay, span + 1) is none
  expect read_after_cut(world, "a", delay, outlook_of(world).any_time) == contents
}

test "the guarantee is the shortest window that has an arrival of every copy" (
  copies: List<(Body, Delay)>,
) {
  berths = copies.first_items(4).map(((body, time)) => body.berth_at(time))
  var arrivals = List<(Micros, Int)>()
  for number, berth in berths {
    for trip in 0..2 * longest_trip / berth.body.round_trip {
      arrivals.push(
        (trip * berth.body.round_trip + Int(berth.slot) * berth.body.slot_time(), number)
      )
    }
  }

  arrivals.sort()
  var windows = List<Micros>()
  for first, (start, _) in arrivals {
    var seen = Set<Int>()
    for (end, number) in arrivals[first..] {
      seen.add(number)
      if seen.size == berths.size {
        windows.push(end - start)
        break
      }
    }
  }

  expect worst_endurance(berths) == (windows.min() else 0)
}

test "garbled echoes don't count" {
  var world = World()
  world.write("a", "text", [:pip, :vesper, :thule])
  world.flare(:thule)
  expect outlook_of(world).echo_count == 2
  world.flare(:vesper)
  expect outlook_of(world).any_time == 0
  world.flare(:pip)
  expect outlooks(world).is_empty()
}

test "a file that lives only in a spare isn't lost, but outlasts nothing" {
  var world = World()
  world.write("a", "text", [:pip, :thule])
  world.cut(6 * second)
  world.wait(231_500_000)  // The copy from thule has just come home, and one for pip is waiting.
  world.flare(:thule)
  expect outlook_of(world).right_now == 0
  expect world.read("a") is :contents(_)
}

test "a lost version isn't made whole by the echoes of a file that took its berths" {
  var world = World()
  world.write("kept", List.filled(20_000, u8(7)), [:thule, :thule])
  world.write("a", "text", [:pip])
  world.wait(5 * second - 1)
  expect world.delete("a")
  world.wait(5 * second - 250)
  world.write("b", "text", [:pip])
  world.cut(1)
  expect outlooks(world).size == 2 and world.store.batches.size == 3
}
