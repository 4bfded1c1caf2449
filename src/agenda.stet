// Berths whose next turn matters, in the order that those turns come.
import ./clock { Micros, never_due }
import ./sky { Berth, Body, body_count }
import ./slots { SlotSet }

// One path's part of an agenda. `turn` is that of `slot`, which is the first member to pass.
type Lane { slots: SlotSet = SlotSet(), turn: Micros = never_due, slot: u16 = 0 }

pub type Agenda { lanes: [Lane; body_count] = [Lane {}; body_count] }

pub fn Agenda.new() -> Agenda { Agenda {} }

pub fn Agenda.clear(edit self) {
  for edit lane in @lanes {
    if lane.turn != never_due { lane = Lane {} }
  }
}

pub inline fn Agenda.has(self, berth: Berth) -> Bool {
  @lanes[Int(berth.body)].slots.has(berth.slot)
}

// `turn` is the berth's next one.
pub inline fn Agenda.add(edit self, berth: Berth, turn: Micros) {
  edit lane = @lanes[Int(berth.body)]
  lane.slots.add(berth.slot)
  if turn < lane.turn { (lane.turn, lane.slot) = (turn, berth.slot) }
}

pub inline fn Agenda.remove(edit self, berth: Berth) {
  edit lane = @lanes[Int(berth.body)]
  lane.slots.remove(berth.slot)
  if lane.slot == berth.slot and lane.turn != never_due { lane.advance(berth.body) }
}

// Returns the berth that's first on this path, and its turn, which is `never_due` if there is none.
pub inline fn Agenda.first_on(self, body: Body) -> (Berth, Micros) {
  (Berth { body, slot: @lanes[Int(body)].slot }, @lanes[Int(body)].turn)
}

// The same, for the whole sky. If there's a tie, the nearer body is first.
pub inline fn Agenda.first(self) -> (Berth, Micros) {
  var soonest = 0, turn = @lanes[0].turn
  for at in 1..body_count {
    soonest = if @lanes[at].turn < turn { at } else { soonest }
    turn = min(turn, @lanes[at].turn)
  }

  @first_on(Body.all[soonest])
}

pub inline fn Agenda.first_turn(self) -> Micros {
  var turn = never_due
  for at in 0..body_count { turn = min(turn, @lanes[at].turn) }
  turn
}

// If a berth's turn on this path is at `now`, leaves it for its next turn.
pub inline fn Agenda.pass(edit self, body: Body, now: Micros) {
  edit lane = @lanes[Int(body)]
  if lane.turn == now { lane.advance(body) }
}

// Removes and visits each berth whose turn has come by `now`, a path at a time.
pub inline fn Agenda.take_due(edit self, now: Micros, visit: fn(Berth)) {
  for body in Body.all {
    edit lane = @lanes[Int(body)]
    if lane.turn > now { continue }
    body.each_run(lane.turn - 1, now, (first, after, _) => {
      lane.slots.take_each(first, after, slot => visit(Berth { body, slot: u16(slot) }))
    })

    lane.advance(body)
  }
}

inline fn Lane.advance(edit self, body: Body) {
  next = @slots.next_from(@slot + 1) else {
    @turn = never_due
    return
  }

  @turn += (next - @slot) * body.slot_time() + if next <= @slot { body.round_trip } else { 0 }
  @slot = u16(next)
}
