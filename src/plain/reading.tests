// A read in progress, which pieces a file together from its echoes as they come home.
import ./frame { Intact, Version, block_size }

type Draft { contents: List<u8>, has_block: List<Bool>, missing: Int }

// Each version has a draft of its own, so blocks from different writes are never mixed.
pub type Reading { pub readonly name: Text, drafts: Map<Version, Draft> = Map() }

pub fn Reading.new(name: Str) -> Reading { Reading { name } }

// Keeps the echo's block. Returns true if it's the last one that its version needed.
pub fn Reading.gather(edit self, echo: Intact) -> Bool {
  edit draft = @drafts.get_or_insert_by(echo.version(), () => {
    size = echo.label().size
    missing = frame.block_count(size)
    Draft { contents: List.filled(size, u8(0)), has_block: List.filled(missing, false), missing }
  })

  if draft.has_block[echo.index()] { return false }
  start = Int(echo.index()) * block_size
  draft.contents[start..start + echo.block().size].copy_from(echo.block())
  draft.has_block[echo.index()] = true
  draft.missing -= 1
  draft.missing == 0
}

pub fn Reading.forget(edit self, version: Version) { _ = @drafts.swap_remove(version) }

// Returns this version's contents, if every block has come home.
pub fn Reading.whole(self, version: Version) -> List<u8>? {
  draft = try @drafts.get(version)
  if draft.missing == 0 { draft.contents } else { none }
}

pub fn Reading.newest_whole(self) -> List<u8>? {
  versions = @drafts.filter_map((version, draft) => if draft.missing == 0 { version } else { none })
  @whole(try versions.max())
}
