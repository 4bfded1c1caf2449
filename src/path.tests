fn frame_of(byte: u8) -> List<u8> { List.filled(frame_size, byte) }

test "an echo comes home after one round trip, and no sooner" (body: Body) {
  var path = Path.new(body)
  path.send(7, frame_of(1))
  expect path.receive(6 + body.round_trip) is none
  expect path.receive(7 + body.round_trip) == Echo { due: 7 + body.round_trip, frame: frame_of(1) }
  expect path.next_due() is none
}

test "a full path has room only when an echo comes home" {
  var path = Path.new(:thule)
  for slot in 0..12_000 { path.send(slot * 20_000, frame_of(0)) }
  expect path.free_at == 240 * second and path.next_due() == 240 * second

  echo = path.receive(240 * second) else panic("the first echo is due")
  path.send(240 * second, echo.frame)
  expect path.echoes.size == 12_000
}
