// The routes and slots that the station chooses for a cut that the script names, by `outlasting` or
// `protect`.
import sim
import ../sky { Body, longest_trip }
import ../test_helpers/stories { any_span }
import ../test_helpers/transcripts { after_script, outcome, transcript }
import ../test_helpers/trials { any_bad_delay }
import ../world { WriteFailure }

test "the fewest copies are taken, and then the nearest body" {
  source = """
    write a one outlasting 2.5s
    write b two outlasting 2.500001s
    write c three outlasting 1m
    write d four outlasting 70s
    write e five outlasting 210s
    write f six outlasting 210.000001s
    write a seven outlasting 1h
    read f
    read a
    """

  expect transcript(source) == """
    0:00:02.500  wrote a via pip pip: 3 bytes, CRC 7a6c86f1
    0:00:10.001  wrote b via tallow tallow: 3 bytes, CRC 11ca8a66
    0:01:10.010  wrote c via vesper vesper: 5 bytes, CRC 46c5d8f5
    0:03:10.020  wrote d via thule thule: 4 bytes, CRC 90c1667d
    0:06:40.040  wrote e via thule thule thule thule thule thule thule thule: 4 bytes, CRC 3cb2cccb
    0:06:40.040  can't make f outlast 210.000001s: the most that one body can give is 210s
    0:06:40.040  can't make a outlast 3600s: the most that one body can give is 210s
    0:06:40.040  can't read f: no such file
    0:06:42.500  read a: 3 bytes, CRC 7a6c86f1: "one"
    0:06:42.500  end: 218 echoes caught, 0 garbled, 0 missed in the dark, 0 copies replaced
    """
}

test "a crowded path's only pair of opposite slots is found" {
  source = """
    fill big 1535744 via thule
    wait 10s
    write a hi outlasting 2m
    write b hi outlasting 2m
    wait 119s
    cut 2m
    read a
    """

  expect transcript(source) == """
    0:01:59.980  wrote big via thule: 1,535,744 bytes, CRC 4ef2c673
    0:06:00.000  wrote a via thule thule: 2 bytes, CRC d8932aac
    0:06:00.000  can't make b outlast 120s: the most that one body can give is 119.96s
    0:07:59.000  POWER OFF
    0:09:59.000  POWER ON, after 5,950 echoes arrived in the dark
    0:13:59.000  big is lost: it has a block with no copy left
    0:13:59.000  directory rebuilt, with 1 whole file
    0:13:59.000  replenished 1 copy
    0:13:59.000  read a: 2 bytes, CRC d8932aac: "hi"
    0:13:59.000  end: 6,051 echoes caught, 0 garbled, 5,950 missed in the dark, 1 copy replaced
    """
}

test "the old version's slots aren't free" {
  source = """
    fill a 1.6MB outlasting 10s
    fill a 1.6MB outlasting 10s
    fill b 3MB outlasting 1s
    """

  expect transcript(source) == """
    0:00:55.000  wrote a via ochre ochre: 1,600,000 bytes, CRC 35a4817e
    0:00:55.000  can't make a outlast 10s: the most that one body can give is 7.5s
    0:00:55.000  can't make b outlast 1s: no body has room for two copies
    0:00:55.000  end: 0 echoes caught, 0 garbled, 0 missed in the dark, 0 copies replaced
    """
}

test "remains are only waited for if no route will do" {
  source = """
    fill big 1MB via thule
    wait 170s
    cut 1s
    write a hi outlasting 50s
    write b hi outlasting 200s
    """

  expect transcript(source) == """
    0:01:18.140  wrote big via thule: 1,000,000 bytes, CRC 06c2567d
    0:04:08.140  POWER OFF
    0:04:09.140  POWER ON, after 49 echoes arrived in the dark
    0:08:09.140  big is lost: it has a block with no copy left
    0:08:09.140  directory rebuilt, with 0 whole files
    0:09:09.150  wrote a via vesper vesper: 2 bytes, CRC d8932aac
    0:15:29.160  wrote b via thule thule thule thule thule thule: 2 bytes, CRC d8932aac
    0:15:29.160  end: 8,130 echoes caught, 0 garbled, 49 missed in the dark, 0 copies replaced
    """
}

test "free slots are found where the usual staggering is spoiled" {
  crowd = "fill big 1.5MB via thule\nwait 2.8s"
  expect transcript("{crowd}\nwrite a hi via thule thule\noutlast").contains("2      2.8s")
  expect transcript("{crowd}\nwrite a hi outlasting 2m\noutlast").contains("2      120s")
}

test "one more slot in a booked stretch turns a protection into a refusal" {
  protect = "via thule\nwrite a hi via pip\nprotect a 210s"
  expect outcome("fill big {1499 * 256} {protect}").starts_with("protected a via")
  expect outcome("fill big {1500 * 256} {protect}")
    == "can't make a outlast 210s: the most that one body can give is 209.98s"
}

test "if the usual staggering will do, everything happens as with via" {
  (start, end) = ("fill a 9kB\nwait 7s\nfill a 2kB", "\noutlast\ncut 150s\nread a\nlist")
  expect transcript("{start} outlasting 150s{end}")
    == transcript("{start} via thule thule thule{end}")
}

test "a refused fill uses up no random bytes, however large it is" {
  refused = each("fill a 9 outlasting 1h", "fill a 9223372036854775807 outlasting 1s")
  expect transcript("{refused}\nfill b 9").ends_with(transcript("fill b 9"))
}

test "a cut interrupts the wait for remains" {
  source = "fill big 1MB via thule\nwait 170s\ncut 1s\ncut 1s in 250s\nwrite a hi outlasting 200s"
  expect outcome(source) == "the cut interrupted the write of a"
  expect outcome("{source}\nread a") == "can't read a: it's lost"
}

test "a file outlasts the cut that it was staggered for, after other writes and cuts" (seed: u64) {
  set_time_limit(120s)
  var world = after_script("", seed)
  (contents, span) = (List.filled_by(Sim.below(3000), at => u8(at % 251)), any_span())
  {
    if Sim.below(2) == 0 {
      world.write("a", contents, [sim.one_of(Body.all), sim.one_of(Body.all), :pip])
      protection = world.protect("a", span)
      expect protection is not :unreadable
    } else {
      route = world.choose_route(contents.size, span)
      world.write("a", contents, route, span)
    }
  } catch WriteFailure(_) {
    return
  }

  for _ in 0..4 {
    world.wait(any_bad_delay(world, "a"))
    world.cut(span)
    expect world.read("a") == :contents(contents)
    world.write("b", contents, [sim.one_of(Body.all)]) catch WriteFailure(_) {}
    world.wait(longest_trip)  // The copies are back by then.
  }
}
