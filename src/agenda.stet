// Berths whose next turn matters, in the order that those turns come.
import ./clock { Micros, never_due }
import ./sky { Berth, Body, body_count }
import ./slots { SlotSet }

// One path's part of an agenda. `turn` is that of `slot`, which is the first member to pass.
type Lane { slots: SlotSet = SlotSet(), turn: Micros = never_due, slot: u16 = 0 }

pub type Agenda { lanes: [Lane; body_count] = [Lane {}; body_count] }
  claim every body: Body { @lanes[Int(body)].is_on(body) }

spec fn Lane.is_on(self, body: Body) -> Bool {
  @slot < body.slot_count()
    and (every slot: Int {
      if @slots.holds(slot) { slot < body.slot_count() }
    })
    and (@turn == never_due or @turn >= 0 and @turn % body.round_trip == @slot * body.slot_time())
}

pub fn Agenda.new() -> Agenda { Agenda {} }

pub fn Agenda.clear(edit self) {
  for at in 0..body_count {
    if @lanes[at].turn != never_due { @lanes[at] = Lane {} }
  }
}

pub inline fn Agenda.has(self, berth: Berth) -> Bool {
  @lanes[Int(berth.body)].slots.has(berth.slot)
}

// `turn` is the berth's next one.
pub inline fn Agenda.add(edit self, berth: Berth, turn: Micros) {
  proved require turn >= 0, berth.is_turn(turn)

  edit lane = @lanes[Int(berth.body)]
  lane.slots.add(berth.slot)
  if turn < lane.turn { (lane.turn, lane.slot) = (turn, berth.slot) }
}

pub inline fn Agenda.remove(edit self, berth: Berth) {
  edit lane = @lanes[Int(berth.body)]
  lane.slots.remove(berth.slot)
  if lane.slot == berth.slot and lane.turn != never_due { lane.advance(berth.body) }
}

// Returns the berth that's first on this path, and its turn, which is `never_due` if there is none.
pub inline fn Agenda.first_on(self, body: Body) -> (Berth, Micros) {
  claim result.1 == never_due or result.0.is_turn(result.1)

  (Berth(body, @lanes[Int(body)].slot), @lanes[Int(body)].turn)
}

// The same, for the whole sky. If there's a tie, the nearer body is first.
pub inline fn Agenda.first(self) -> (Berth, Micros) {
  claim result.1 == never_due or result.0.is_turn(result.1)

  var soonest = 0, turn = @lanes[0].turn
  for at in 1..body_count {
    soonest = if @lanes[at].turn < turn { at } else { soonest }
    turn = min(turn, @lanes[at].turn)
  }

  @first_on(Body.all[soonest])
}

pub inline fn Agenda.first_turn(self) -> Micros {
  var turn = never_due
  for at in 0..body_count { turn = min(turn, @lanes[at].turn) }
  turn
}

// If a berth's turn on this path is at `now`, leaves it for its next turn.
pub inline fn Agenda.pass(edit self, body: Body, now: Micros) {
  edit lane = @lanes[Int(body)]
  if lane.turn == now and now != never_due { lane.advance(body) }
}

// Removes and visits each berth whose turn has come by `now`, a path at a time.
pub inline fn Agenda.take_due(edit self, now: Micros, visit: fn(Berth)) {
  for body in Body.all {
    edit lane = @lanes[Int(body)]
    if lane.turn > now or lane.turn == never_due { continue }
    for run in body.runs(lane.turn - 1, now) {
      invariant lane.is_on(body), lane.turn != never_due

      if run.first == run.after { continue }
      var slot = lane.slots.first_from(run.first)
      while slot < run.after {
        lane.slots.remove(slot)
        visit(Berth(body, slot))
        slot = lane.slots.first_from(slot)
      }
    }

    lane.advance(body)
  }
}

inline fn Lane.advance(edit self, body: Body) {
  proved require @is_on(body), @turn != never_due
  claim @is_on(body)

  next = @slots.next_from(@slot + 1) else {
    @turn = never_due
    return
  }

  @turn += (next - @slot) * body.slot_time() + if next <= @slot { body.round_trip } else { 0 }
  @slot = u16(next)
}
