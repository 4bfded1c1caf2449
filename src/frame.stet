// The block format. A frame says all that there is to know about itself, so the directory can be
// rebuilt from echoes alone, in any order. Every copy of a block is the same 340 bytes:
//
//   offset  size
//        0     8  the version: when the write began, in microseconds
//        8     4  the size of the file in bytes
//       12     2  which block of the file this is
//       14     1  the number of copies, from 1 to 8
//       15     1  the size of the name, from 1 to 36
//       16    24  for each copy, a byte for its body and two for its slot
//       40    36  the file's name, in UTF-8
//       76   256  the block's data
//      332     8  the CRC-64 of all the above
//
// Numbers are little-endian, and unused bytes are zero.
import crc
import ./sky { Berth, Body, frame_size }

pub const block_size = 256
pub const max_copies = 8
pub const max_name_size = 36

const version_at = 0
const file_size_at = 8
const index_at = 12
const copy_count_at = 14
const name_size_at = 15
const berths_at = 16
const berth_size = 3
const name_at = berths_at + max_copies * berth_size
const data_at = name_at + max_name_size
const checksum_at = data_at + block_size

claim checksum_at + 8 == frame_size

pub type Version = u64
pub type Name = Text where 1 <= it.size <= max_name_size

// What every block of one write has in common.
pub data Label { version: Version, name: Name, size: u32 }

// An empty file has one block, or nothing would carry its name.
pub fn block_count(file_size: Int) -> Int { max(file_size.ceil_div(block_size), 1) }

// Where the copies of one block belong.
pub type Berths { pub readonly all: [Berth] }
  claim 1 <= @all.size <= max_copies

pub inline fn Berths.new(all: [Berth]) -> Berths {
  proved require 1 <= all.size <= max_copies

  Berths { all }
}

// A frame whose checksum is right. Only `encode` makes one, and nothing can change it. There's no
// other way to read a frame's fields.
pub type Intact { pub readonly bytes: [u8; frame_size] }
  claim has_right_checksum(@bytes)
  claim 1 <= @bytes[copy_count_at] <= max_copies
  claim every number in 0..max_copies { has_berth_at(@bytes, number) }

// Returns the frame for one block of a file that has these contents.
pub fn encode(label: Label, contents: [u8], index: u16, berths: Berths) -> Intact {
  require contents.size == label.size, index < block_count(contents.size)
  claim result.version() == label.version, result.index() == index
  claim result.is_part_of(label.name, contents)
  claim result.lists(berths.all)

  var bytes = [u8(0); frame_size]
  for number, berth in berths.all {
    invariant every done in 0..number { is_berth_at(bytes, done, berths.all[done]) }

    at = berths_at + number * berth_size
    bytes[at] = u8(Int(berth.body))
    bytes.store_le16(at + 1, berth.slot)
  }

  bytes.store_le64(version_at, label.version)
  bytes.store_le32(file_size_at, label.size)
  bytes.store_le16(index_at, index)
  bytes[copy_count_at] = u8(berths.all.size)
  bytes[name_size_at] = u8(label.name.size)

  block = contents[Int(index) * block_size..].first_items(block_size)
  bytes[name_at..name_at + label.name.size].copy_from(label.name)
  bytes[data_at..data_at + block.size].copy_from(block)
  bytes.store_le64(checksum_at, crc.crc64(0, bytes[..checksum_at]))
  Intact { bytes }
}

pub fn is_intact(bytes: [u8]) -> Bool {
  claim result == has_right_checksum(bytes)

  bytes.size == frame_size and crc.crc64(0, bytes[..checksum_at]) == bytes.load_le64(checksum_at)
}

pub fn Intact.version(self) -> Version { @bytes.load_le64(version_at) }

pub fn Intact.index(self) -> u16 { @bytes.load_le16(index_at) }

pub fn Intact.file_size(self) -> u32 { @bytes.load_le32(file_size_at) }

pub fn Intact.name_bytes(self) -> [u8] { @bytes[name_at..name_at + @bytes[name_size_at]] }

pub fn Intact.name(self) -> Str { @name_bytes().utf8() else panic("a name is UTF-8") }

pub fn Intact.label(self) -> Label {
  Label { version: @version(), name: @name(), size: @file_size() }
}

pub fn Intact.copy_count(self) -> Int { @bytes[copy_count_at] }

// Returns where one of the block's copies belongs.
pub inline fn Intact.berth(self, number: Int) -> Berth {
  require 0 <= number < max_copies
  claim is_berth_at(@bytes, number, result)

  at = berths_at + number * berth_size
  Berth(Body.all[@bytes[at]], @bytes.load_le16(at + 1))
}

// The block's part of the file, without padding.
pub fn Intact.block(self) -> [u8] {
  remaining = Int(@file_size()) - Int(@index()) * block_size
  @bytes[data_at..data_at + min(remaining, block_size)]
}

// Whether the frame has this file's name and size, and the right bytes for its place in the file.
pub spec fn Intact.is_part_of(self, name: [u8], contents: [u8]) -> Bool {
  start = Int(@index()) * block_size
  @bytes[name_size_at] <= max_name_size
    and @name_bytes() == name
    and @file_size() == contents.size
    and (start < contents.size or start == 0)
    and every at in start..min(start + block_size, contents.size) {
      @bytes[data_at + at - start] == contents[at]
    }
}

// All that has ever been written, which only proofs remember.
pub data Write { name: Name, contents: List<u8> }
pub type History = SpecMap<Version, Write>

pub spec fn Intact.is_from(self, history: History) -> Bool {
  history.get(@version()) is some(write) and @is_part_of(write.name, write.contents)
}

pub spec fn Intact.belongs_in(self, berth: Berth) -> Bool {
  any number in 0..@copy_count() { is_berth_at(@bytes, number, berth) }
}

// Whether these are the berths of the block's copies.
pub spec fn Intact.lists(self, berths: [Berth]) -> Bool {
  @copy_count() == berths.size
    and every number, berth in berths { is_berth_at(@bytes, number, berth) }
}

pub spec fn is_berth_at(bytes: [u8; frame_size], number: Int, berth: Berth) -> Bool {
  at = berths_at + number * berth_size
  0 <= at <= frame_size - berth_size
    and bytes[at] == Int(berth.body)
    and bytes.load_le16(at + 1) == berth.slot
}

spec fn has_berth_at(bytes: [u8; frame_size], number: Int) -> Bool {
  at = berths_at + number * berth_size
  0 <= at <= frame_size - berth_size
    and bytes[at] < Body.all.size
    and bytes.load_le16(at + 1) < Body.all[bytes[at]].slot_count()
}

pub spec fn has_right_checksum(bytes: [u8]) -> Bool {
  bytes.size == frame_size and crc.crc64_of(0, bytes[..checksum_at]) == bytes.load_le64(checksum_at)
}

// Changing any one byte of an intact frame, even in the checksum, gets it refused.
pub proof fn damage_shows(bytes: [u8], at: Int, byte: u8) {
  require has_right_checksum(bytes), 0 <= at < frame_size, byte != bytes[at]
  claim not has_right_checksum(bytes.with_item_at(at, byte))

  if at < checksum_at { crc.crc64_shows_change(0, bytes[..checksum_at], at, byte) }
}
