// The bytes of the frames. Every copy of a block is the same, and stays so until it's garbled and
// dropped. So a frame is stored once, for all of the echoes and spares in its block's berths. A
// path says which berths have an echo, and the station which have a spare.
import ./clock { Micros }
import ./endurance { worst_endurance }
import ./frame { Batch, Intact, Version, max_copies }
import ./sky { Berth, BerthTable, BlockId, longest_trip }

// `guarantee` is the longest cut that all of the blocks outlast, while they have every copy.
pub data Stored { batch: Batch, guarantee: Micros }

pub type Store {
  pub readonly batches: List<Stored?> = [],
  vacancies: List<Int> = [],  // where `batches` has none
  frames: BerthTable<BlockId> = BerthTable(BlockId(0, 0)),
  pub readonly copy_count: Int = 0,
}

pub fn Store.new() -> Store { Store {} }

// Takes over the berths that the frames name, in which there mustn't be any echoes or spares.
pub fn Store.add(edit self, take batch: Batch) {
  position = @vacancies.pop() else @batches.size
  var guarantee = longest_trip, berths = [Berth { body: :pip, slot: 0 }; max_copies]
  for index in 0..batch.size() {
    block = batch.frame(index)
    for number in 0..block.copy_count() {
      berths[number] = block.berth(number)
      @frames.at(berths[number]) = BlockId(position, index)
    }

    guarantee = min(guarantee, worst_endurance(berths[..block.copy_count()]))
  }

  @copy_count += batch.copy_count()
  if position == @batches.size { @batches.push(none) }
  @batches[position] = Stored { batch, guarantee }
}

// Returns the frame of the echo or the spare in this berth.
pub inline fn Store.frame(self, berth: Berth) -> Intact {
  block = @frames.at(berth)
  stored = @batches[block.file()] else panic("a batch is kept while it has echoes or spares")
  stored.batch.frame(block.index())
}

// Frees the frames of all other versions, which mustn't have any echoes or spares.
pub fn Store.retain(edit self, is_needed: fn(Version) -> Bool) {
  for position, edit place in @batches {
    if place is some(stored) and not is_needed(stored.batch.frame(0).version()) {
      @copy_count -= stored.batch.copy_count()
      @vacancies.push(position)
      place = none
    }
  }
}
