type Change = add(Body, time: u32) | remove(u8) | pass

test "the first berth is the one whose turn comes soonest" (changes: List<Change>) {
  var agenda = Agenda(), berths = List<Berth>(), now = 0
  for change in changes {
    match change {
      :add(body, time) => {
        berth = body.berth_at(time)
        berths.push_unique(berth)
        agenda.add(berth, berth.next_turn(now))
      }
      :remove(at) => if not berths.is_empty() { agenda.remove(berths.remove(at % berths.size)) }
      :pass => if not berths.is_empty() {
        now = agenda.first().1
        for body in Body.all { agenda.pass(body, now) }
      }
    }

    if berths.min_by(berth => (berth.next_turn(now), Int(berth.body))) is some(soonest) {
      expect agenda.first() == (soonest, soonest.next_turn(now))
    } else {
      expect agenda.first().1 == never_due
    }
  }
}
