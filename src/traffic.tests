import ./sky { Berth, longest_trip }

test "echoes are counted and found as if each were listed" (copies: List<(Body, u32)>, start: u32) {
  var paths = Paths(), dues = List<Micros>()
  end = start + longest_trip
  for berth in Set.of(copies.first_items(8).map(((body, time)) => body.berth_at(time))) {
    expect paths.send(berth)
    for due in berth.next_turn(start)..=end by berth.body.round_trip { dues.push(due) }
  }

  from = Count { time: start, echoes: echoes_by(paths, start) }
  to = Count { time: end, echoes: echoes_by(paths, end) }
  expect to.echoes - from.echoes == dues.size
  for earlier, due in dues.sorted() {
    expect last_before(paths, from.echoes + earlier, from, to)
      == Count { time: due - 1, echoes: from.echoes + dues.count(other => other < due) }
  }
}
