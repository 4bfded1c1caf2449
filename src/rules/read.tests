// What a read gives and prints, and how long it takes.
import ../test_helpers/transcripts { story }
import ../test_helpers/worlds { holds, pattern, usual_route }
import ../world { World }

test "a file reads back as it was written" {
  size = each(0, 1, 256, 257, 3000)
  var world = World()
  world.write("a", pattern(size), usual_route)
  world.write("b", "other", usual_route)
  expect world.read("a") == :contents(pattern(size))
  expect world.read("b") == holds("other")
  expect world.read("c") == :nothing
}

test "a read takes one trip of the nearest copy" {
  var world = World()
  world.write("a", "text", [:tallow, :thule])
  expect world.now == 7_520_000
  _ = world.read("a")
  expect world.now == 22_520_000
}

test "bytes that could upset a terminal aren't printed" {
  expect story("write a '\u{1b}[2J'\nread a")[1] == "read a: 4 bytes, CRC bdcc322c"
}
