// What a read gives and prints, and how long it takes.
import ../test_helpers/transcripts { story }

test "bytes that could upset a terminal aren't printed" {
  expect story("write a '\u{1b}[2J'\nread a")[1] == "read a: 4 bytes, CRC bdcc322c"
}
