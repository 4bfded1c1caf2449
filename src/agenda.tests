type Change = add(Body, time: u32) | remove(u8) | pass | take_due(u32)

test "the first berth is the one whose turn comes soonest" (changes: List<Change>) {
  var agenda = Agenda(), berths = List<Berth>(), now = 0
  for change in changes {
    match change {
      :add(body, time) => {
        berth = body.berth_at(time)
        berths.push_unique(berth)
        agenda.add(berth, berth.next_turn(now))
      }
      :remove(at) => if not berths.is_empty() { agenda.remove(berths.remove(at % berths.size)) }
      :take_due(span) => {
        end = now + span / 16
        var taken = List<Berth>()
        agenda.take_due(end, berth => taken.push(berth))
        expect Set.of(taken) == Set.of(berths.filter(berth => berth.next_turn(now) <= end))
        berths.retain(berth => not taken.has(berth))
        now = end
      }
      :pass => if not berths.is_empty() {
        now = agenda.first().1
        for body in Body.all { agenda.pass(body, now) }
      }
    }

    if berths.min_by(berth => (berth.next_turn(now), Int(berth.body))) is some(soonest) {
      expect agenda.first() == (soonest, soonest.next_turn(now))
    } else {
      expect agenda.first().1 == never_due
    }
  }
}
