// Static and flares: the copies that they garble are replaced, or else the file is lost.
import ../clock { hour }
import ../lookahead
import ../sky { longest_trip }
import ../test_helpers/transcripts { story }
import ../test_helpers/worlds { dues, echo_counts, happenings, pattern, usual_route }
import ../world { World }

test "garbled copies are replaced in their own slots" {
  var world = World()
  world.write("a", pattern(1000), usual_route)
  before = dues(world)
  world.flare(:pip)
  world.flare(:thule)
  world.wait(2 * longest_trip)
  expect dues(world) == before
  expect world.tally.garbled == 8 and world.tally.replaced == 8
  expect world.read("a") == :contents(pattern(1000)) and happenings(edit world) == []
}

test "a file is lost when every copy of a block is garbled" {
  var world = World()
  world.write("a", pattern(1000), usual_route)
  for body in usual_route { world.flare(body) }
  expect world.read("a") == :nothing
  expect happenings(edit world) == [:lost("a")]
  expect echo_counts(world) == [0, 0, 0, 0, 0]
}

test "the old version doesn't stand in for a new one that static destroys" {
  var world = World()
  world.write("a", "old", [:thule])
  world.write("a", "new", [:pip, :tallow])
  world.set_static(lookahead.million)
  expect world.read("a") == :nothing and happenings(edit world) == [:lost("a")]
}

test "replacement outruns light static" (seed: u64) {
  var world = World(seed)
  world.set_static(2000)
  world.write("a", pattern(600), [:pip, :tallow, :ochre, :ochre, :vesper, :thule])
  world.wait(hour)
  expect world.read("a") == :contents(pattern(600))
}

test "a file is replenished after a cut, and then lost to flares" {
  expect story("fill a 600 via pip thule\ncut 6s\nwait 8m\nflare pip\nflare thule\nread a")[3..]
    == [
      "directory rebuilt, with 1 whole file",
      "replenished 3 copies",
      "a flare garbles 3 echoes on the path to pip",
      "a flare garbles 3 echoes on the path to thule",
      "a is lost: it has a block with no copy left",
      "can't read a: it's lost",
    ]
}
