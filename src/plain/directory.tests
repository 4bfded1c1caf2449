// What the station knows of each file: where its copies live, and which of them are in flight.
// It holds none of a file's data.
import ./frame { Berths, Label, Version }
import ../sky { Berth }

// `aloft` and `waiting` have a bit for each berth.
type Block {
  berths: List<Berth> = [],  // empty after a cut, until the block is heard
  aloft: u8 = 0,             // its echo was intact when last seen
  waiting: u8 = 0,           // a spare copy is waiting for its turn
}

fn Block.bit(self, berth: Berth) -> u8 {
  u8(1) << (@berths.find(berth) else panic("a copy stays in its block's berths"))
}

fn Block.is_lost(self) -> Bool { @aloft | @waiting == 0 }

// One version of one file.
pub type Entry {
  pub readonly label: Label,
  blocks: List<Block>,
  pub readonly copies_aloft: Int = 0,
  pub readonly copies_wanted: Int,
  pub readonly is_retired: Bool = false,  // its echoes are dropped as they come home
  pub is_given_up: Bool = false,          // the station kept another version
}

pub fn Entry.retire(edit self) { @is_retired = true }

pub fn Entry.berths(self) -> List<Berth> { @blocks.flat_map(block => block.berths) }

// Records where a block's copies belong.
pub fn Entry.place(edit self, index: u16, take berths: Berths) { @blocks[index].berths = berths }

pub fn Entry.is_placed(self, index: u16) -> Bool { not @blocks[index].berths.is_empty() }

pub fn Entry.is_whole(self) -> Bool { not @blocks.any(block => block.is_lost()) }

pub fn Entry.has_spare(self, index: u16) -> Bool { @blocks[index].waiting != 0 }

pub fn Entry.has_lost(self, index: u16) -> Bool { @blocks[index].is_lost() }

pub fn Entry.is_aloft(self, index: u16, berth: Berth) -> Bool {
  @blocks[index].aloft & @blocks[index].bit(berth) != 0
}

pub fn Entry.set_aloft(edit self, index: u16, berth: Berth, is_aloft: Bool) {
  if @is_aloft(index, berth) == is_aloft { return }
  @blocks[index].aloft ^= @blocks[index].bit(berth)
  @copies_aloft += if is_aloft { 1 } else { -1 }
}

// Returns the block's berths that have neither an echo nor a spare. The caller owes each a spare.
pub fn Entry.claim_vacancies(edit self, index: u16) -> List<Berth> {
  edit block = @blocks[index]
  covered = block.aloft | block.waiting
  vacant = block.berths.filter(berth => covered & block.bit(berth) == 0)
  for berth in vacant { block.waiting |= block.bit(berth) }
  vacant
}

pub fn Entry.end_wait(edit self, index: u16, berth: Berth) {
  @blocks[index].waiting &= ~@blocks[index].bit(berth)
}

pub type Directory {
  pub readonly entries: Map<Version, Entry> = Map(),
  by_name: Map<Text, List<Version>> = Map(),
}

pub fn Directory.new() -> Directory { Directory {} }

pub fn Directory.entry(self, version: Version) -> edit Entry? { @entries.get(version) }

pub fn Directory.names(self) -> List<Text> { @by_name.keys().sorted() }

pub fn Directory.versions(self, name: Str) -> List<Version> { @by_name.get(name) else [] }

pub fn Directory.has_live(self, name: Str) -> Bool {
  @versions(name).any(version => @entries.get(version)?.is_retired == false)
}

pub fn Directory.has_retired(self) -> Bool { @entries.any((_, entry) => entry.is_retired) }

pub fn Directory.add(edit self, label: Label, copies_per_block: Int) {
  require not @entries.has(label.version)

  blocks = List.filled(frame.block_count(label.size), Block {})
  @entries[label.version] = Entry { label, blocks, copies_wanted: blocks.size * copies_per_block }
  @by_name.get_or_insert(label.name, []).push(label.version)
}

pub fn Directory.remove(edit self, version: Version) -> Entry {
  entry = @entries.swap_remove(version) else panic("only a known version is removed")
  edit versions = @by_name.get(entry.label.name) else panic("every entry is listed by name")
  versions.retain(other => other != version)
  if versions.is_empty() { _ = @by_name.swap_remove(entry.label.name) }
  entry
}
