import sim
import ./clock { second }
import ./endurance { worst_endurance }

fn lags(route: Route) -> List<Micros> { stagger(route).map(stop => stop.lag) }

expect lags([:pip, :thule, :vesper]) == [0, 60 * second, 2_500_000]
expect lags([:thule, :thule, :thule]) == [0, 80 * second, 160 * second]
expect lags([:ochre, :thule, :ochre]) == [0, 15 * second, 45 * second]

test "a route's guarantee is that of the first block that's booked" (route: Route) {
  var seating = Seating()
  expect route_guarantee(route) == worst_endurance(seating.book_file(0, 1, route, 0))
}

type BlockCount = Int where 1 <= it <= 20

test "no two copies share a berth, and each is on its route" (
  files: List<(Route, BlockCount, u32)>,
) {
  var seating = Seating.new(), seen = Set<Berth>()
  for file, (route, block_count, now) in files {
    booking = seating.book_file(file, block_count, route, now)
    plan = booking.chunks(route.size).list()
    expect plan.size == block_count
    for index, berths in plan {
      expect berths.map(berth => Int(berth.body)).sorted() == route.map(body => Int(body)).sorted()
      for berth in berths {
        expect not seen.has(berth) and berth.slot < berth.body.slot_count()
        expect seating.block(berth).map(block => (block.file(), block.index())) == (file, index)
        seen.add(berth)
      }
    }
  }
}

test "copies stay a minute apart until the last slot is booked" {
  route: Route = [:pip, :vesper, :thule]
  var seating = Seating.new()
  for file in 0..12 {
    for berths in seating.book_file(file, 1000, route, file * 77 * second).chunks(3) {
      lag = berths[1].next_turn(berths[0].next_turn(0)) - berths[0].next_turn(0)
      expect 60 * second <= lag <= 60 * second + Body.vesper.slot_time()
    }
  }

  expect seating.shortage(route, 1) == Shortage { body: :vesper, needed: 1, free: 0 }
  expect seating.shortage([:pip], 8000) is none
  expect seating.shortage([:pip, :pip], 4001) == Shortage { body: :pip, needed: 8002, free: 8000 }
}

// A sky in which only these berths are free.
fn with_free(berths: [Berth]) -> Seating {
  var seating = Seating()
  for body in Body.all {
    for slot in 0..body.slot_count() { seating.book(Berth(body, slot), BlockId(0, 0), covered) }
  }

  for berth in Set.of(berths) { seating.release(berth) }
  seating
}

test "a route has the fewest copies, and then the nearest body" {
  expect Seating().route_outlasting(1, 2_500_000) == [:pip, :pip]
  expect Seating().route_outlasting(1, 2_500_001) == [:tallow, :tallow]
  expect Seating().route_outlasting(1, 121 * second) == [:thule, :thule, :thule]
  expect Seating().route_outlasting(1, Int.max_value()) is none
  expect Seating().route_outlasting(7501, 2_500_001) is none
}

test "the longest span falls as a file grows" {
  expect Seating().longest_span(1500) == 210 * second
  expect Seating().longest_span(1501) == 205_700_000
  expect Seating().longest_span(10_000) == 2_500_000
  expect Seating().longest_span(10_001) is none
  expect with_free([Berth(:pip, 0), Berth(:pip, 19_999), Berth(:thule, 7)]).longest_span(1) == 250
}

test "the usual staggering is kept just if it gives the span" {
  free = [10, 3000, 7000, 9000].map(slot => Berth(:thule, slot))
  (span, taken) = each((100_200_000, [free[0], free[2]]), (100_200_001, [free[1], free[3]]))
  var seating = with_free(free)
  expect seating.book_outlasting(1, 1, [:thule, :thule], 0, span) == taken
  expect free.filter(berth => seating.has(berth, booked)) == taken
  expect seating.free_slots(:thule) == 2
}

test "among scattered slots, the longest span can be booked, and no longer one" (
  block_count: BlockCount,
  now: u32,
) {
  free = List.filled_by(Sim.below(600), _ => sim.one_of(Body.all).berth_at(Sim.below(240 * second)))
  var seating = with_free(free)
  longest = seating.longest_span(block_count)
  expect seating.route_outlasting(block_count, (longest else 0) + 1) is none
  expect (longest is none) == Body.all.all(body => seating.free_slots(body) < 2 * block_count)

  span = longest else return
  route = seating.route_outlasting(block_count, span) else panic("the longest span has a route")
  plan = seating.book_outlasting(1, block_count, route, now, span)
  expect Set.of(plan).size == block_count * route.size
  expect plan.all(berth => free.has(berth) and berth.body == route[0])
  expect plan.chunks(route.size).map(berths => worst_endurance(berths)).min() == span
}
