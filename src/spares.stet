// The berths for which the station holds a spare copy, until their turn comes.
//
// The world sends spares in batches, after it has delivered the echoes of a stretch of time. So a
// spare can be made for a berth that has passed since the last batch, and has to miss the next.
import ./agenda { Agenda }
import ./clock { Micros }
import ./sky { Berth, Body, Dial }

pub type Spares {
  queued: Agenda = Agenda(),
  held_over: List<(Berth, Micros)> = [],
  pub readonly last_turn: Micros = 0,  // the latest that any spare has waited for
}

pub fn Spares.new() -> Spares { Spares {} }

pub fn Spares.next_turn(self) -> Micros { @queued.first_turn() }

// Adds a spare that's made at `now`, and returns whether it's held over. The dial is set to when
// spares were last sent, or a later time before which none was due, less than a round trip ago.
pub inline fn Spares.add(edit self, berth: Berth, now: Micros, dial: Dial) -> Bool {
  var turn = dial.next_turn(berth)
  has_passed = turn <= now
  if has_passed {
    turn += berth.body.round_trip
    @held_over.push((berth, turn))
  } else {
    @queued.add(berth, turn)
  }

  @last_turn = max(@last_turn, turn)
  has_passed
}

pub fn Spares.remove(edit self, berth: Berth) {
  @queued.remove(berth)
  @held_over.retain(((other, _)) => other != berth)
}

// Removes each spare whose turn has come by `now`, and passes its berth to `send`.
pub inline fn Spares.take_due(edit self, now: Micros, send: fn(Berth)) {
  for body in Body.all {
    loop {
      (berth, turn) = @queued.first_on(body)
      if turn > now { break }
      @queued.remove(berth)
      send(berth)
    }
  }

  for (berth, turn) in @held_over { @queued.add(berth, turn) }
  @held_over.clear()
}

test "a spare whose berth has passed waits for its next turn" {
  berth = Berth { body: :pip, slot: 4 }
  made = each(999, 1000)
  var spares = Spares(), sent = List<Berth>()
  expect spares.add(berth, made, Dial(0)) == (made == 1000)
  spares.take_due(2000, due => sent.push(due))
  expect sent == if made == 1000 { [] } else { [berth] }
  expect spares.next_turn() == if made == 1000 { 5_001_000 } else { clock.never_due }
}
