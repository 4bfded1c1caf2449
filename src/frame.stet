// The block format. A frame says all that there is to know about itself, so the directory can be
// rebuilt from echoes alone, in any order. Every copy of a block is the same 340 bytes:
//
//   offset  size
//        0     8  the version: when the write began, in microseconds
//        8     4  the size of the file in bytes
//       12     2  which block of the file this is
//       14     1  the number of copies, from 1 to 8
//       15     1  the size of the name, from 1 to 36
//       16    24  for each copy, a byte for its body and two for its slot
//       40    36  the file's name, in UTF-8
//       76   256  the block's data
//      332     8  the CRC-64 of all the above
//
// Numbers are little-endian, and unused bytes are zero.
import crc
import ./sky { Berth, Body, frame_size }

pub const block_size = 256
pub const max_copies = 8
pub const max_name_size = 36

const version_at = 0
const file_size_at = 8
const index_at = 12
const copy_count_at = 14
const name_size_at = 15
const berths_at = 16
const berth_size = 3
const name_at = berths_at + max_copies * berth_size
const data_at = name_at + max_name_size
const checksum_at = data_at + block_size

claim checksum_at + 8 == frame_size

pub type Version = u64
pub type Name = Text where 1 <= it.size <= max_name_size

// What every block of one write has in common.
pub data Label { version: Version, name: Name, size: u32 }

// An empty file has one block, or nothing would carry its name.
pub fn block_count(file_size: Int) -> Int { max(file_size.ceil_div(block_size), 1) }

pub type FrameId = u32

// Frames, end to end. Only `encode` writes one, so each has the right checksum.
pub type Pool { bytes: List<u8> = [], vacancies: List<FrameId> = [] }

pub fn Pool.new() -> Pool { Pool {} }

// Adds the frame for one block of a file that has these contents.
pub fn Pool.encode(
  edit self,
  label: Label,
  contents: [u8],
  index: u16,
  berths: [Berth],
) -> FrameId {
  require contents.size == label.size, index < block_count(contents.size)

  var bytes = [u8(0); frame_size]
  encode(
    edit bytes,
    label,
    index,
    berths,
    contents[Int(index) * block_size..].first_items(block_size),
  )
  if @vacancies.pop() is some(id) {
    @bytes[Int(id) * frame_size..][..frame_size].copy_from(bytes)
    return id
  }

  @bytes.extend(bytes)
  FrameId(@bytes.size / frame_size - 1)
}

pub fn Pool.free(edit self, id: FrameId) { @vacancies.push(id) }

pub inline fn Pool.frame(self, id: FrameId) -> Intact {
  Intact { bytes: @bytes[Int(id) * frame_size..][..frame_size] }
}

// `bytes` starts as zeros.
fn encode(edit bytes: [u8], label: Label, index: u16, berths: [Berth], block: [u8]) {
  require bytes.size == frame_size, 1 <= berths.size <= max_copies, block.size <= block_size
  claim has_right_checksum(bytes)

  bytes.store_le64(version_at, label.version)
  bytes.store_le32(file_size_at, label.size)
  bytes.store_le16(index_at, index)
  bytes[copy_count_at] = u8(berths.size)
  bytes[name_size_at] = u8(label.name.size)
  for number, berth in berths {
    at = berths_at + number * berth_size
    bytes[at] = u8(Int(berth.body))
    bytes.store_le16(at + 1, berth.slot)
  }

  bytes[name_at..name_at + label.name.size].copy_from(label.name)
  bytes[data_at..data_at + block.size].copy_from(block)
  bytes.store_le64(checksum_at, crc.crc64(0, bytes[..checksum_at]))
}

// A frame whose checksum is right. Only a Pool or `verify` gives one, and there's no other way to
// read a frame's fields. The sky has accidents but no forgers, so `encode` wrote these fields.
pub type Intact { pub readonly bytes: [u8] } where bytes.size == frame_size

pub fn verify(bytes: [u8]) -> Intact? {
  claim (result is not none) == has_right_checksum(bytes)

  if bytes.size != frame_size { return none }
  if crc.crc64(0, bytes[..checksum_at]) != bytes.load_le64(checksum_at) { return none }
  Intact { bytes }
}

pub fn Intact.version(self) -> Version { @bytes.load_le64(version_at) }

pub fn Intact.index(self) -> u16 { @bytes.load_le16(index_at) }

pub fn Intact.name(self) -> Str {
  @bytes[name_at..name_at + @bytes[name_size_at]].utf8() else panic("a name is UTF-8")
}

pub fn Intact.label(self) -> Label {
  Label { version: @version(), name: @name(), size: @bytes.load_le32(file_size_at) }
}

pub fn Intact.copy_count(self) -> Int { @bytes[copy_count_at] }

// Returns where one of the block's copies belongs.
pub inline fn Intact.berth(self, number: Int) -> Berth {
  at = berths_at + number * berth_size
  Berth { body: Body.all[@bytes[at]], slot: @bytes.load_le16(at + 1) }
}

// The block's part of the file, without padding.
pub fn Intact.block(self) -> [u8] {
  remaining = Int(@bytes.load_le32(file_size_at)) - Int(@index()) * block_size
  @bytes[data_at..data_at + min(remaining, block_size)]
}

pub spec fn has_right_checksum(bytes: [u8]) -> Bool {
  bytes.size == frame_size and crc.crc64_of(0, bytes[..checksum_at]) == bytes.load_le64(checksum_at)
}

// Changing any one byte of an intact frame, even in the checksum, gets it refused.
pub proof fn damage_shows(bytes: [u8], at: Int, byte: u8) {
  require has_right_checksum(bytes), 0 <= at < frame_size, byte != bytes[at]
  claim not has_right_checksum(bytes.with_item_at(at, byte))

  if at < checksum_at { crc.crc64_shows_change(0, bytes[..checksum_at], at, byte) }
}
