// A read in progress, which pieces a file together from its echoes as they come home.
import ./frame { History, Intact, Version, block_size }

type Draft { contents: List<u8>, has_block: List<Bool>, missing: Int }

// Whether the blocks that it has are those of this file.
spec fn Draft.agrees_with(self, written: [u8]) -> Bool {
  @contents.size == written.size
    and @has_block.size * block_size >= written.size
    and @missing == @has_block.count(has => not has)
    and every at in 0..written.size {
      not @has_block[at / block_size] or @contents[at] == written[at]
    }
}

inline fn Draft.new(size: u32) -> Draft {
  claim result.contents.size == size, result.has_block.size * block_size >= size
  claim result.missing == result.has_block.count(has => not has)
  claim every has in result.has_block { not has }

  missing = frame.block_count(size)
  Draft { contents: List.filled(size, u8(0)), has_block: List.filled(missing, false), missing }
}

// Returns true if this block is the last one that it needed.
inline fn Draft.fill(edit self, echo: Intact, write: ProofOnly<frame.Write>) -> Bool {
  proved require @agrees_with(write.contents), echo.is_part_of(write.name, write.contents)
  claim @agrees_with(write.contents)

  if @has_block[echo.index()] { return false }
  start = Int(echo.index()) * block_size
  block = echo.block()
  @contents[start..start + block.size].copy_from(block)
  @has_block[echo.index()] = true
  @missing -= 1
  @missing == 0
}

// Which version a read may give. It's open to any until the station has kept one.
pub type Wanted = any_version | only(Version) | no_version

pub fn Wanted.allows(self, version: Version) -> Bool {
  self is :any_version or self == :only(version)
}

// Each version has a draft of its own, so blocks from different writes are never mixed.
pub type Reading {
  pub readonly name: Text,
  pub readonly history: ProofOnly<History>,
  pub readonly wanted: Wanted,
  drafts: Map<Version, Draft> = Map(),
}
  claim every version, draft in @drafts {
    @history.get(version) is some(write)
      and write.name == @name
      and draft.agrees_with(write.contents)
  }

pub fn Reading.new(name: Str, wanted: Wanted, history: ProofOnly<History>) -> Reading {
  Reading { name, history, wanted }
}

// Rules out every other version, even one that has been heard in full.
pub fn Reading.hold_to(edit self, version: Version) { @wanted = :only(version) }

// Keeps the echo's block, if it's part of this file. Returns true if it's the last one that its
// version needed.
pub fn Reading.gather(edit self, echo: Intact) -> Bool {
  proved require echo.is_from(@history)
  claim @name == old @name, @wanted == old @wanted, identical(@history, old @history)

  if echo.name_bytes() != @name.bytes { return false }
  if not @drafts.has(echo.version()) { @drafts[echo.version()] = Draft(echo.file_size()) }
  @drafts[echo.version()].fill(echo, proof_only(@history[echo.version()]))
}

// One version of a file, in full.
pub data Found { version: Version, contents: List<u8> }

pub spec fn Found.was_written(self, name: Str, history: History) -> Bool {
  history.get(@version) is some(write) and write.name == name and write.contents == @contents
}

pub spec fn Reading.has_heard_all(self, version: Version) -> Bool {
  @drafts.get(version) is some(draft) and every has in draft.has_block { has }
}

// Returns this version, if it's wanted and every block has come home.
pub fn Reading.whole(self, version: Version) -> Found? {
  claim (result is not none) == (@wanted.allows(version) and @has_heard_all(version))
  claim if result is some(found) {
    found.version == version and found.was_written(@name, @history)
  }

  draft = try @drafts.get(version)
  if draft.missing != 0 or not @wanted.allows(version) { return none }
  Found { version, contents: draft.contents }
}

pub fn Reading.newest_whole(self) -> Found? {
  claim if @wanted is :only(kept) and @has_heard_all(kept) { result is not none }
  claim if result is some(found) {
    @wanted.allows(found.version) and found.was_written(@name, @history)
  }

  if @wanted is :only(kept) { return @whole(kept) }
  versions = @drafts.filter_map((version, draft) => if draft.missing == 0 { version } else { none })
  @whole(try versions.max())
}
