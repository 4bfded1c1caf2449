test "an echo comes home after one round trip, and no sooner" (body: Body) {
  var path = Path.new(body)
  sent = 7 * body.slot_time()
  expect path.send(7)
  expect path.next_due(sent) == sent + body.round_trip
  expect path.black_out(sent, sent + body.round_trip) == 0
  expect path.black_out(sent, sent + body.round_trip + 1) == 1
  expect path.next_due(sent) is none
}

test "a full path has room only when an echo comes home" {
  var path = Path.new(:thule)
  for slot in 0..12_000 { expect path.send(u16(slot)) }
  expect path.next_due(240 * second - 20_000) == 240 * second

  expect not path.send(0)
  path.drop(0)
  expect path.send(0)
  expect path.echo_count() == 12_000
}
