// The block format, as ../frame.stet describes it.
import crc
import ../sky { Berth, Body, frame_size }

pub const block_size = 256
pub const max_copies = 8
pub const max_name_size = 36

const version_at = 0
const file_size_at = 8
const index_at = 12
const copy_count_at = 14
const name_size_at = 15
const berths_at = 16
const berth_size = 3
const name_at = berths_at + max_copies * berth_size
const data_at = name_at + max_name_size
const checksum_at = data_at + block_size

pub type Version = u64
pub type Name = Text where 1 <= it.size <= max_name_size
pub type Berths = List<Berth> where 1 <= it.size <= max_copies

// What every block of one write has in common.
pub data Label { version: Version, name: Name, size: u32 }

// An empty file has one block, or nothing would carry its name.
pub fn block_count(file_size: Int) -> Int { max(file_size.ceil_div(block_size), 1) }

// Returns the frame for one block of a file that has these contents.
pub fn encode(label: Label, contents: [u8], index: u16, berths: Berths) -> List<u8> {
  require contents.size == label.size, index < block_count(contents.size)

  var bytes = List.filled(frame_size, u8(0))
  bytes.store_le64(version_at, label.version)
  bytes.store_le32(file_size_at, label.size)
  bytes.store_le16(index_at, index)
  bytes[copy_count_at] = u8(berths.size)
  bytes[name_size_at] = u8(label.name.size)
  for number, berth in berths {
    at = berths_at + number * berth_size
    bytes[at] = u8(Int(berth.body))
    bytes.store_le16(at + 1, berth.slot)
  }

  bytes[name_at..name_at + label.name.size].copy_from(label.name)
  block = contents[Int(index) * block_size..].first_items(block_size)
  bytes[data_at..data_at + block.size].copy_from(block)
  bytes.store_le64(checksum_at, crc.crc64(0, bytes[..checksum_at]))
  bytes
}

// A frame whose checksum is right. Only `verify` makes one, and there's no other way to read a
// frame's fields. The sky has accidents but no forgers, so these are fields that `encode` wrote.
pub type Intact { pub readonly bytes: [u8] } where bytes.size == frame_size

pub fn verify(bytes: [u8]) -> Intact? {
  if bytes.size != frame_size { return none }
  if crc.crc64(0, bytes[..checksum_at]) != bytes.load_le64(checksum_at) { return none }
  Intact { bytes }
}

pub fn Intact.version(self) -> Version { @bytes.load_le64(version_at) }

pub fn Intact.index(self) -> u16 { @bytes.load_le16(index_at) }

pub fn Intact.label(self) -> Label {
  name = @bytes[name_at..name_at + @bytes[name_size_at]].utf8() else panic("a name is UTF-8")
  Label { version: @version(), name, size: @bytes.load_le32(file_size_at) }
}

pub fn Intact.berths(self) -> Berths {
  List.filled_by(@bytes[copy_count_at], number => {
    at = berths_at + number * berth_size
    Berth(Body.all[@bytes[at]], @bytes.load_le16(at + 1))
  })
}

// The block's part of the file, without padding.
pub fn Intact.block(self) -> [u8] {
  remaining = Int(@bytes.load_le32(file_size_at)) - Int(@index()) * block_size
  @bytes[data_at..data_at + min(remaining, block_size)]
}
