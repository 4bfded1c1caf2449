import ./pool { Pool }

fn sample() -> List<u8> {
  berths = [Berth(:thule, 0x0102), Berth(:pip, 7)]
  copy encode(Label { version: 9, name: "ab", size: 2 }, "hi", 0, Berths(berths)).bytes[..]
}

test "the format, worked by hand" {
  bytes = sample()
  expect bytes[..22] == [9, 0, 0, 0, 0, 0, 0, 0, 2, 0, 0, 0, 0, 0, 2, 2, 4, 2, 1, 0, 7, 0]
  expect bytes[40..42] == "ab".bytes and bytes[76..78] == "hi".bytes
  expect bytes[..332].count(byte => byte != 0) == 12
  expect bytes.load_le64(332) == crc.crc64(0, bytes[..332])
}

type BerthList = List<Berth> where 1 <= it.size <= max_copies

fn Intact.berths(self) -> BerthList { List.filled_by(@copy_count(), number => @berth(number)) }

test "a file's frames give back its label, berths and contents" (
  version: Version,
  name: Name,
  berths: BerthList,
) {
  size = each(0, 1, 255, 256, 257, 512, 700)
  contents = List.filled_by(size, i => u8(i % 251))
  label = Label { version, name, size: u32(size) }
  var joined = List<u8>()
  var pool = Pool()
  for index in 0..block_count(size) {
    id = pool.add(encode(label, contents, u16(index), Berths(berths)))
    intact = pool.frame(id)
    expect is_intact(intact.bytes)
    expect intact.label() == label and intact.index() == index and intact.berths() == berths
    joined.extend(intact.block())
    if index == 1 { pool.free(id) }  // The next frame takes its place.
  }

  expect joined == contents
}

test "a burst of up to 64 bits is refused wherever it lands" (noise: u64) {
  if noise == 0 { return }
  for at in 0..=frame_size - 8 {
    var bytes = sample()
    bytes.store_le64(at, bytes.load_le64(at) ^ noise)
    expect not is_intact(bytes)
  }
}

test "silence, and a frame of the wrong size, are refused" {
  expect not is_intact(List.filled(frame_size, u8(0)))
  expect not is_intact(sample()[1..])
}
