test "a set agrees with a list of its members" (changes: List<Slot>, probes: List<Slot>) {
  var set = CountedSet(), members = List<Int>()
  for slot in changes + changes.first_items(3) {
    if members.has(slot) {
      set.remove(slot)
      members.retain(other => other != slot)
    } else {
      set.add(slot)
      members.push(slot)
    }

    expect set.size == members.size
    for probe in probes.first_items(5).map(p => p) + [0, slot, (slot + 1) % slot_limit] {
      expect set.members.has(probe) == members.has(probe)
      expect set.count_below(probe) == members.count(other => other < probe)
      expect set.members.next_from(probe)
        == members.min_by(other => (other - probe).floor_mod(slot_limit))
    }
  }
}
