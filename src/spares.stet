// The berths for which the station holds a spare copy, until their turn comes.
//
// The world sends spares in batches, after it has delivered the echoes of a stretch of time. So a
// spare can be made for a berth that has passed since the last batch, and has to miss the next.
import ./agenda { Agenda }
import ./clock { Micros }
import ./sky { Berth }

pub type Spares {
  queued: Agenda = Agenda(),
  held_over: List<(Berth, Micros)> = [],
  pub readonly last_turn: Micros = 0,  // the latest that any spare has waited for
}
  claim every (berth, turn) in @held_over { turn >= 0 and berth.is_turn(turn) }

pub fn Spares.new() -> Spares { Spares {} }

pub fn Spares.clear(edit self) {
  @queued.clear()
  @held_over.clear()
  @last_turn = 0
}

pub fn Spares.next_turn(self) -> Micros { @queued.first_turn() }

pub fn Spares.has(self, berth: Berth) -> Bool {
  @queued.has(berth) or @held_over.any(((other, _)) => other == berth)
}

// Adds a spare that's made at `now`. `turn` is the berth's first since the last batch, or since a
// later time before which no spare was due. That time has to be less than a round trip ago.
pub inline fn Spares.add(edit self, berth: Berth, now: Micros, turn: Micros) {
  proved require turn >= 0, berth.is_turn(turn)

  if turn > now {
    @queued.add(berth, turn)
    @last_turn = max(@last_turn, turn)
  } else {
    @held_over.push((berth, turn + berth.body.round_trip))
    @last_turn = max(@last_turn, turn + berth.body.round_trip)
  }
}

pub fn Spares.remove(edit self, berth: Berth) {
  @queued.remove(berth)
  @held_over.retain(((other, _)) => other != berth)
}

// Removes each spare whose turn has come by `now`, and passes its berth to `send`.
pub inline fn Spares.take_due(edit self, now: Micros, send: fn(Berth)) {
  @queued.take_due(now, send)
  for (berth, turn) in @held_over { @queued.add(berth, turn) }
  @held_over.clear()
}

test "a spare whose berth has passed waits for its next turn" {
  berth = Berth(:pip, 4)
  made = each(999, 1000)
  var spares = Spares(), sent = List<Berth>()
  spares.add(berth, made, 1000)
  expect spares.has(berth)
  spares.take_due(2000, due => sent.push(due))
  expect sent == if made == 1000 { [] } else { [berth] }
  expect spares.next_turn() == if made == 1000 { 5_001_000 } else { clock.never_due }
}
