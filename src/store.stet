// The bytes of the frames. Every copy of a block is the same, and stays so until it's garbled and
// dropped. So a frame is stored once, for all of the echoes and spares in its block's berths. A
// path says which berths have an echo, and the station which have a spare.
import ./clock { Micros }
import ./endurance { worst_endurance }
import ./frame { Berths, Intact, Label, Version }
import ./pool { FrameId, Pool }
import ./seating { Route }
import ./sky { Berth, BerthTable, longest_trip }

// The frames of one write, by block. `guarantee` is the longest cut that all of the blocks outlast,
// while they have every copy.
pub data Batch { version: Version, frames: List<FrameId>, guarantee: Micros }

pub type Store {
  pub readonly pool: Pool = Pool(),
  pub readonly batches: List<Batch> = [],
  by_berth: BerthTable<FrameId> = BerthTable(0),
  pub readonly copy_count: Int = 0,
}

pub fn Store.new() -> Store { Store {} }

// `berths` has those of the first block's copies, then the second's, and so on. There mustn't be
// any echoes or spares of another write in them.
pub fn Store.add(edit self, label: Label, contents: [u8], route: Route, berths: [Berth]) {
  blocks = frame.block_count(contents.size)
  copies = route.size
  var guarantee = longest_trip
  frames = List.filled_by(blocks, index => {
    own = berths[index * copies..][..copies]
    id = @pool.add(frame.encode(label, contents, u16(index), Berths(own)))
    for berth in own { @by_berth.at(berth) = id }
    guarantee = min(guarantee, worst_endurance(own))
    id
  })

  @batches.push(Batch { version: label.version, frames, guarantee })
  @copy_count += berths.size
}

// Returns the frame of the echo or the spare in this berth.
pub inline fn Store.frame(self, berth: Berth) -> read Intact { @pool.frame(@by_berth.at(berth)) }

// Frees the frames of all other versions, which mustn't have any echoes or spares.
pub fn Store.retain(edit self, is_needed: fn(Version) -> Bool) {
  for at in reverse 0..@batches.size {
    if is_needed(@batches[at].version) { continue }
    frames = @batches.swap_remove(at).frames
    @copy_count -= frames.size * @pool.frame(frames[0]).copy_count()
    for id in reverse frames { @pool.free(id) }
  }
}
