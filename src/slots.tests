test "a set agrees with a list of its members" (changes: List<Slot>, probes: List<Slot>) {
  var set = CountedSet(), members = List<Int>()
  for slot in changes + changes.first_items(3) {
    if members.has(slot) {
      set.remove(slot)
      members.retain(other => other != slot)
    } else {
      set.add(slot)
      members.push(slot)
    }

    expect set.size() == members.size
    for probe in probes.first_items(5).map(p => p) + [0, slot, (slot + 1) % slot_limit] {
      expect set.members.has(probe) == members.has(probe)
      expect set.count_below(probe) == members.count(other => other < probe)
      expect set.members.next_from(probe)
        == members.min_by(other => (other - probe).floor_mod(slot_limit))
    }
  }
}

test "a range of members is visited or removed" (slots: List<Slot>, a: Slot, b: Slot) {
  (start, end) = (min(a, b), max(a, b) + 1)
  edges = [start - 1, start, end - 1, end].filter(slot => 0 <= slot < slot_limit)
  members = Set.of(slots.map(slot => Int(slot)) + edges).keys().sorted()
  inside = members.filter(slot => start <= slot < end)
  var set = CountedSet(), visited = List<Int>()
  for slot in members { set.add(slot) }

  var rest = copy set.members
  var next = rest.first_from(start)
  while next < end {
    visited.push(next)
    rest.remove(next)
    next = rest.first_from(next)
  }

  set.remove_all(start, end)
  expect visited == inside
  expect set.members == rest and set.size() == members.size - inside.size
  for at, slot in members.filter(slot => not inside.has(slot)) {
    expect rest.has(slot) and set.count_below(slot) == at
  }
}
