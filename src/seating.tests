import ./clock { second }

fn lags(route: Route) -> List<Micros> { stagger(route).map(stop => stop.lag) }

expect lags([:pip, :thule, :vesper]) == [0, 60 * second, 2_500_000]
expect lags([:thule, :thule, :thule]) == [0, 80 * second, 160 * second]
expect lags([:ochre, :thule, :ochre]) == [0, 15 * second, 45 * second]

type BlockCount = Int where 1 <= it <= 20

test "no two copies share a berth, and each is on its route" (
  files: List<(Route, BlockCount, u32)>,
) {
  var seating = Seating.new(), seen = Set<Berth>()
  for file, (route, block_count, now) in files {
    booking = seating.book_file(file, block_count, route, now)
    plan = booking.chunks(route.size).list()
    expect plan.size == block_count
    for index, berths in plan {
      expect berths.map(berth => Int(berth.body)).sorted() == route.map(body => Int(body)).sorted()
      for berth in berths {
        expect not seen.has(berth) and berth.slot < berth.body.slot_count()
        expect seating.block(berth).map(block => (block.file(), block.index())) == (file, index)
        seen.add(berth)
      }
    }
  }
}

test "copies stay a minute apart until the last slot is booked" {
  route: Route = [:pip, :vesper, :thule]
  var seating = Seating.new()
  for file in 0..12 {
    for berths in seating.book_file(file, 1000, route, file * 77 * second).chunks(3) {
      lag = berths[1].next_turn(berths[0].next_turn(0)) - berths[0].next_turn(0)
      expect 60 * second <= lag <= 60 * second + Body.vesper.slot_time()
    }
  }

  expect seating.shortage(route, 1) == Shortage { body: :vesper, needed: 1, free: 0 }
  expect seating.shortage([:pip], 8000) is none
  expect seating.shortage([:pip, :pip], 4001) == Shortage { body: :pip, needed: 8002, free: 8000 }
}
