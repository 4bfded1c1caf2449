// The bytes of the frames. Every copy of a block is the same, and stays so until it's garbled and
// dropped. So a frame is stored once, for all of the echoes and spares in its block's berths. A
// path says which berths have an echo, and the station which have a spare.
import ./clock { Micros }
import ./endurance { worst_endurance }
import ./frame { Berths, History, Intact, Label, Version, Write }
import ./path { Paths }
import ./pool { FrameId, Pool }
import ./seating { Route }
import ./sky { Berth, BerthTable, longest_trip }

// The frames of one write, by block. `guarantee` is the longest cut that all of the blocks outlast,
// while they have every copy.
pub data Batch { version: Version, frames: List<FrameId>, guarantee: Micros }

pub type Store {
  pub readonly pool: Pool = Pool(),
  pub readonly batches: List<Batch> = [],
  by_berth: BerthTable<FrameId?> = BerthTable(none),
  pub readonly copy_count: Int = 0,
  pub readonly next_version: Version = 0,
  pub readonly history: ProofOnly<History> = proof_only(History()),
}
  // A berth never leads to a frame that has been freed, or to one that belongs in other berths.
  claim every berth: Berth {
    if @by_berth.value(berth) is some(id) {
      @pool.is_live(id) and @pool.frames[id].belongs_in(berth)
    }
  }
  // Every frame holds a block of what was written as its version.
  claim every stored in @pool.frames { stored.is_from(@history) }
  claim every version: Version {
    if @history.has(version) { version < @next_version }
  }

pub fn Store.new() -> Store { Store {} }

// Whether each berth that has an echo still has the frame that it had before.
spec fn Store.keeps_echoes_of(self, before: Store, paths: Paths) -> Bool {
  every berth: Berth {
    if paths.carry(berth) and before.by_berth.value(berth) is some(id) {
      @by_berth.value(berth) == id and @pool.frames.get(id) == before.pool.frames.get(id)
    }
  }
}

// `berths` has those of the first block's copies, then the second's, and so on. There mustn't be
// any echoes or spares of another write in them. Returns the new batch's guarantee.
pub fn Store.add(
  edit self,
  label: Label,
  contents: [u8],
  route: Route,
  berths: [Berth],
  paths: Paths,
) -> Micros {
  require label.version >= @next_version

  claim @next_version == label.version + 1
  claim @batches.last() is some(batch) and result == batch.guarantee

  // The guarantee is no longer than any block outlasts.
  claim @batches.last() is some(batch) and every index in 0..frame.block_count(contents.size) {
    (index + 1) * route.size <= berths.size
      and batch.guarantee <= worst_endurance(berths[index * route.size..][..route.size])
  }

  claim @keeps_echoes_of(old self, paths)
  claim @history == (old @history).with_entry(label.version, Write { name: label.name, contents })

  @next_version = label.version + 1
  @history = proof_only(@history.with_entry(label.version, Write { name: label.name, contents }))
  blocks = frame.block_count(contents.size)
  var guarantee = longest_trip, frames = List<FrameId>()
  frames.reserve(blocks)
  for index in 0..blocks {
    own = berths[index * route.size..][..route.size]
    frames.push(@put(frame.encode(label, contents, u16(index), Berths(own)), own, paths))
    guarantee = min(guarantee, worst_endurance(own))
  }

  @batches.push(Batch { version: label.version, frames, guarantee })
  @copy_count += berths.size
  guarantee
}

inline fn Store.put(edit self, take block: Intact, berths: [Berth], paths: Paths) -> FrameId {
  proved require block.lists(berths), block.is_from(@history)
  claim @keeps_echoes_of(old self, paths), @history == old @history

  id = @pool.add(block)
  for berth in berths {
    if paths.has_echo(berth) { panic("a write only takes berths that are empty") }
    @by_berth.set(berth, id)
  }

  id
}

// Returns the frame of the echo or the spare in this berth.
pub inline fn Store.frame(self, berth: Berth) -> read Intact {
  claim result.belongs_in(berth), result.is_from(@history)

  @pool.frame(@by_berth.at(berth) else panic("an echo has a frame"))
}

// The same, for the station to hear. A frame is kept for a while after its echoes are lost, and
// mustn't be heard then.
pub inline fn Store.echo(self, berth: Berth, paths: Paths) -> read Intact {
  from self

  proved require paths.carry(berth)
  claim result.is_from(@history)

  @frame(berth)
}

// Frees the frames of all other versions, which mustn't have any echoes or spares.
pub fn Store.retain(edit self, paths: Paths, is_needed: fn(Version) -> Bool) {
  claim @keeps_echoes_of(old self, paths), @history == old @history

  for at in reverse 0..@batches.size {
    if is_needed(@batches[at].version) { continue }
    frames = @batches.swap_remove(at).frames
    @copy_count -= frames.size * @pool.frame(frames[0]).copy_count()
    for id in reverse frames { @free(id, paths) }
  }
}

fn Store.free(edit self, id: FrameId, paths: Paths) {
  claim @keeps_echoes_of(old self, paths), @history == old @history

  block = @pool.frame(id)
  for number in 0..block.copy_count() {
    invariant every other: Berth {
      every done in 0..number {
        if frame.is_berth_at(block.bytes, done, other) { @by_berth.value(other) != id }
      }
    }

    berth = block.berth(number)
    if @by_berth.at(berth) != id { continue }  // A later write has taken it.
    if paths.has_echo(berth) { panic("a frame is only freed once its echoes are gone") }
    @by_berth.set(berth, none)
  }

  @pool.free(id)
}
