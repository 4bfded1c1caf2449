// The names of the files that should exist, which the station never sees. `outlast` has a row for
// each, and they tell "lost" from "no such file".

pub type Names {
  pub readonly all: Set<Text> = Set(),
  is_sorted: Bool = true,  // so that a script of many tables doesn't sort them for each
}

pub fn Names.new() -> Names { Names {} }

pub fn Names.is_empty(self) -> Bool { @all.is_empty() }

pub fn Names.has(self, name: Str) -> Bool { @all.has(name) }

pub fn Names.add(edit self, name: Str) {
  if @all.add(name) { @is_sorted = false }
}

pub fn Names.remove(edit self, name: Str) {
  if @all.swap_remove(name) { @is_sorted = false }
}

pub fn Names.sort(edit self) {
  if not @is_sorted { self = Names { all: Set.of(@all.keys().sorted()) } }
}

test "names are sorted again after each kind of change" {
  var names = Names()
  for name in ["c", "a", "b", "a"] { names.add(name) }
  names.sort()
  expect names.all.keys() == ["a", "b", "c"]

  names.remove("a")
  names.sort()
  expect names.all.keys() == ["b", "c"]
}
