// Power cuts: what they take, the commands that they interrupt, and how the station recovers.
import ../clock { second }
import ../sky { longest_trip }
import ../test_helpers/transcripts { story, transcript }
import ../test_helpers/worlds { dues, echo_counts, happenings, holds, pattern, usual_route }
import ../world { Interrupted, World }

test "the station rebuilds its directory and replenishes what the cut took" {
  var world = World()
  world.write("a", pattern(1000), usual_route)
  world.write("near", "gone", [:pip, :tallow])
  before = dues(world)
  world.cut(50 * second)
  expect world.station.directory.names() == []
  expect echo_counts(world) == [0, 0, 0, 4, 4]

  world.wait(2 * longest_trip)
  expect happenings(edit world) == [:power_off, :power_on(6), :rebuilt(1), :replenished(4)]
  expect dues(world)[3..] == before[3..] and echo_counts(world) == [4, 0, 0, 4, 4]
  expect world.read("a") == :contents(pattern(1000)) and world.read("near") == :nothing
}

test "an echo that arrives just as the power returns is caught" {
  var world = World()
  world.write("a", "text", [:ochre])
  extra = each(0, 1)
  world.cut(60 * second + extra)
  expect world.read("a") == if extra == 0 { holds("text") } else { :nothing }
}

test "a file with one block missing is lost, and its remains are cleared away" {
  var world = World()
  world.write("a", pattern(1000), [:thule])
  world.cut(240 * second - 50_000)  // The blocks are 20 ms apart, and the last one has just left.
  expect world.read("a") == :nothing
  expect happenings(edit world) == [:power_off, :power_on(1), :lost("a"), :rebuilt(0)]
  expect echo_counts(world) == [0, 0, 0, 0, 0]
}

test "a second cut can take what the first one left" {
  var world = World()
  world.write("a", "text", [:thule, :thule])
  world.cut(121 * second)
  pause = each(1 * second, 2 * longest_trip - 2 * second)
  world.wait(pause)
  world.cut(121 * second)
  expect world.read("a") == if pause > longest_trip { holds("text") } else { :nothing }
}

test "a write after a cut neither takes an unheard echo's slot nor leaves its version behind" {
  var world = World()
  world.write("a", "old", [:thule])
  world.write("b", "kept", [:thule, :thule])
  world.cut(second)
  world.write("a", "new", [:pip])
  world.cut(6 * second)
  expect world.read("a") == :nothing and world.read("b") == holds("kept")
}

test "cuts that overlap are one, and a wait outlasts them" {
  var world = World()
  world.plan_cut(10 * second, 5 * second)
  world.plan_cut(10 * second, 12 * second)
  world.plan_cut(1 * second, 13 * second)
  world.wait(6 * second)
  expect world.now == 22 * second
  expect happenings(edit world) == [:power_off, :power_on(0)]
}

test "a cut interrupts a read or a delete" {
  var world = World()
  world.write("a", "text", [:thule, :thule])
  world.plan_cut(second, second)
  if each(true, false) {
    expect world.read("a") fails Interrupted {}
  } else {
    expect world.delete("a") fails Interrupted {}
  }

  expect world.read("a") == holds("text")
}

test "each interrupted command says so" {
  (command, verb) = each(("write a b", "write"), ("read a", "read"), ("delete a", "delete"))
  expect story("write a b\ncut 1s in 1ms\n{command}")[4] == "the cut interrupted the {verb} of a"
}

test "a delete that overlapping cuts interrupt leaves the file" {
  source = """
    write a x via thule thule
    cut 10s in 5s
    cut 10s in 12s
    delete a
    read a
    delete a
    delete a
    """

  expect transcript(source) == """
    0:02:00.020  wrote a via thule thule: 1 byte, CRC 8cdc1683
    0:02:00.020  a cut of 10s is coming at 0:02:05.020
    0:02:00.020  a cut of 10s is coming at 0:02:12.020
    0:02:05.020  POWER OFF
    0:02:22.020  POWER ON, after 0 echoes arrived in the dark
    0:02:22.020  the cut interrupted the delete of a
    0:06:22.020  directory rebuilt, with 1 whole file
    0:06:22.020  read a: 1 byte, CRC 8cdc1683: "x"
    0:10:00.020  deleted a
    0:10:00.020  can't delete a: no such file
    0:10:00.020  end: 4 echoes caught, 0 garbled, 0 missed in the dark, 0 copies replaced
    """
}
