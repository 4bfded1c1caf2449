// What the station knows of each file: its versions, and where their copies belong. It holds none
// of a file's data.
import ./clock { Micros, never_due }
import ./endurance
import ./frame { Intact, Label, Version }
import ./sky { Berth, Body }

// An entry's position in the directory, which stays the same until it's removed.
pub type EntryId = Int

// One version of one file.
pub type Entry {
  pub readonly label: Label,
  pub readonly copies_per_block: Int,
  berths: List<Berth?>,  // block by block, and none after a cut until the block is heard
  unrecorded_blocks: Int,
  // When its first echo came after a cut, and from which body.
  known_since: (Micros, Int) = (never_due, 0),
  has_lost_block: Bool = false,
  // The station kept a newer version when the listening ended. This one may still be whole, and a
  // cut would wipe that choice.
  pub readonly is_displaced: Bool = false,
  // Once it's retired, its echoes are dropped as they come home, and this counts those that are
  // left.
  pub readonly echoes_left: Int? = none,
}

pub fn Entry.copies_wanted(self) -> Int { @berths.size }

pub fn Entry.berths(self) -> [Berth?] { @berths }

pub inline fn Entry.block_berths(self, index: Int) -> [Berth?] {
  @berths[index * @copies_per_block..][..@copies_per_block]
}

// Whether every block outlasts any cut of `span` when all of its copies are in place.
pub fn Entry.is_staggered_for(self, span: Micros) -> Bool {
  berths =
    @berths.map(recorded => recorded else panic("a version that's kept has every berth recorded"))
  endurance.is_staggered_for(berths, @copies_per_block, span)
}

// Records where each of a block's copies belongs.
pub inline fn Entry.record_berths(edit self, index: Int, berth_of: fn(Int) -> Berth) {
  for number, edit berth in @berths[index * @copies_per_block..][..@copies_per_block] {
    berth = berth_of(number)
  }

  @unrecorded_blocks -= 1
}

pub inline fn Entry.note_arrival(edit self, time: Micros, body: Body) {
  if (time, Int(body)) < @known_since { @known_since = (time, Int(body)) }
}

pub fn Entry.lose_block(edit self) { @has_lost_block = true }

pub fn Entry.displace(edit self) { @is_displaced = true }

pub fn Entry.is_whole(self) -> Bool { @unrecorded_blocks == 0 and not @has_lost_block }

pub fn Entry.is_retired(self) -> Bool { @echoes_left is not none }

// One more echo of a retired version has been dropped.
pub fn Entry.count_down(edit self) {
  @echoes_left = (@echoes_left else panic("the version is retired")) - 1
}

pub type Directory {
  pub readonly entries: List<Entry?> = [],
  vacancies: List<EntryId> = [],  // where `entries` has none
  by_version: Map<Version, EntryId> = Map(),
  by_name: Map<Text, List<Version>> = Map(),
  retired_count: Int = 0,
  pub readonly copies_wanted: Int = 0,  // by all of the entries, retired or not
  // Two versions that were found lately. A path's neighbouring slots are mostly shared by a few
  // files.
  recent: [(Version, EntryId)?; 2] = [none; 2],
}

pub fn Directory.new() -> Directory { Directory {} }

// This keeps the room that the entries took, since about as many are likely to be added again.
pub fn Directory.clear(edit self) {
  @entries.clear()
  @vacancies.clear()
  @by_version.clear()
  @by_name.clear()
  @retired_count = 0
  @copies_wanted = 0
  @recent = [none; 2]
}

pub inline fn Directory.find(self, version: Version) -> EntryId? { try @by_version.get(version) }

pub inline fn Directory.at(self, id: EntryId) -> edit Entry {
  @entries[id] else panic("an id is only kept while its entry is")
}

pub fn Directory.entry(self, version: Version) -> read Entry? { @at(try @find(version)) }

pub fn Directory.names(self) -> List<Text> { @by_name.keys().sorted() }

pub fn Directory.versions(self, name: Str) -> [Version] { (@by_name.get(name) else return [])[..] }

// Returns them in the order that the station came to know them.
pub fn Directory.versions_in_order(self, name: Str) -> List<Version> {
  @versions(name).sorted_by(version => @entry(version)?.known_since else panic("it's listed"))
}

pub fn Directory.each_file(self, visit: fn(Str, [Version])) {
  for name, versions in @by_name { visit(name, versions) }
}

// A version is live if the station knows of it and hasn't retired it.
pub inline fn Directory.is_live(self, version: Version) -> Bool {
  @entry(version)?.is_retired() == false
}

pub spec fn Directory.is_live_version_of(self, name: Str, version: Version) -> Bool {
  @versions(name).has(version) and @entry(version)?.is_retired() == false
}

// A file only has several live versions while the station is listening or writing.
pub fn Directory.live_version(self, name: Str) -> Version? {
  claim match result {
    some(version) => @is_live_version_of(name, version)
    none => every version: Version { not @is_live_version_of(name, version) }
  }

  try @versions(name).first_where(version => @is_live(version))
}

pub fn Directory.live_entry(self, name: Str) -> read Entry? { @entry(try @live_version(name)) }

pub fn Directory.live_count(self) -> Int { @by_version.size - @retired_count }

pub fn Directory.has_retired(self) -> Bool { @retired_count > 0 }

pub fn Directory.add(edit self, take label: Label, copies_per_block: Int) -> EntryId {
  require not @by_version.has(label.version)

  id = @vacancies.pop() else @entries.size
  @by_version[label.version] = id
  @by_name.get_or_insert(label.name, []).push(label.version)
  blocks = frame.block_count(label.size)
  berths = List<Berth?>.filled(blocks * copies_per_block, none)
  @copies_wanted += berths.size
  if id == @entries.size { @entries.push(none) }
  @entries[id] = Entry { label, copies_per_block, berths, unrecorded_blocks: blocks }
  id
}

// Returns the entry for this echo's version.
pub inline fn Directory.find_or_add(edit self, echo: Intact) -> EntryId {
  for seen in @recent {
    if seen is some((version, id)) and version == echo.version() { return id }
  }

  id = @find(echo.version()) else @add(echo.label(), echo.copy_count())
  @recent = [(echo.version(), id), @recent[0]]
  id
}

// Retires a live entry, and starts the count of its echoes that are left.
pub fn Directory.retire(edit self, id: EntryId, echoes_left: Int) {
  require not @at(id).is_retired()

  @retired_count += 1
  @at(id).echoes_left = echoes_left
}

// Removes an entry that's retired.
pub fn Directory.remove(edit self, id: EntryId) -> Entry {
  require @at(id).is_retired()

  entry = @entries[id].take() else panic("only a known version is removed")
  @vacancies.push(id)
  @retired_count -= 1
  @copies_wanted -= entry.copies_wanted()
  @recent = [none; 2]
  _ = @by_version.swap_remove(entry.label.version)
  edit versions = @by_name.get(entry.label.name) else panic("every entry is listed by name")
  versions.retain(other => other != entry.label.version)
  if versions.is_empty() { _ = @by_name.swap_remove(entry.label.name) }
  entry
}
