import sim
import ./test_helpers/stories { any_command, any_fill, any_staggering, any_time }
import ./test_helpers/transcripts { last_row, story, tell, transcript }

test "a file that leaves no trace is still reported lost" {
  expect story("write a hello via pip\ncut 6s\nread a\nread b\ndelete a\nread a\ndelete a")[1..]
    == [
      "POWER OFF",
      "POWER ON, after 1 echo arrived in the dark",
      "directory rebuilt, with 0 whole files",
      "can't read a: it's lost",
      "can't read b: no such file",
      "deleted a",
      "can't read a: no such file",
      "can't delete a: no such file",
    ]
}

test "a file is replenished after a cut, and then lost to flares" {
  expect story("fill a 600 via pip thule\ncut 6s\nwait 8m\nflare pip\nflare thule\nread a")[3..]
    == [
      "directory rebuilt, with 1 whole file",
      "replenished 3 copies",
      "a flare garbles 3 echoes on the path to pip",
      "a flare garbles 3 echoes on the path to thule",
      "a is lost: it has a block with no copy left",
      "can't read a: it's lost",
    ]
}

test "each interrupted command says so" {
  (command, verb) = each(("write a b", "write"), ("read a", "read"), ("delete a", "delete"))
  expect story("write a b\ncut 1s in 1ms\n{command}")[4] == "the cut interrupted the {verb} of a"
}

test "a write that's interrupted before it begins leaves a lost file, until that's deleted" {
  source = """
    cut 1s
    cut 1s in 10s
    write a x
    read a
    delete a
    read a
    """

  expect transcript(source) == """
    0:00:00.000  POWER OFF
    0:00:01.000  POWER ON, after 0 echoes arrived in the dark
    0:00:01.000  a cut of 1s is coming at 0:00:11.000
    0:00:11.000  POWER OFF
    0:00:12.000  POWER ON, after 0 echoes arrived in the dark
    0:00:12.000  the cut interrupted the write of a
    0:04:12.000  directory rebuilt, with 0 whole files
    0:04:12.000  can't read a: it's lost
    0:04:12.000  deleted a
    0:04:12.000  can't read a: no such file
    0:04:12.000  end: 0 echoes caught, 0 garbled, 0 missed in the dark, 0 copies replaced
    """
}

test "bytes that could upset a terminal aren't printed" {
  expect story("write a '\u{1b}[2J'\nread a")[1] == "read a: {fingerprint("\u{1b}[2J")}"
}

test "the directory shows what the station has noticed" {
  start = "fill a 600 via pip thule\n"
  expect last_row("{start}list") == "a 600 3 6 of 6 complete"
  expect last_row("{start}flare pip\nwait 5s\nlist") == "a 600 3 3 of 6 short of copies"
  expect last_row("{start}cut 1s\nlist") == "no files"
  expect last_row("{start}cut 1s\nwait 5s\nlist") == "a 600 3 3 of 6 listening for more"
  expect last_row("fill a 600 via thule\nflare thule\nwait 239.97s\nlist")
    == "a 600 3 2 of 3 being cleared away"
}

test "nothing is promised of an old version that a garbled new one is about to displace" {
  // The power returns after 45 s, and the new version comes home 195 s later and is relayed.
  start = "fill a 1\ncut 1us in 45s\nfill a 2 via thule\nwait 197.5s\nflare thule\n"
  expect last_row("{start}outlast") == "a lost lost"
  expect last_row("{start}wait 5m\nread a") == "can't read a: it's lost"
}

test "an old version is kept if the station learns in time that the new one is garbled" {
  start = "fill a 1\ncut 1us in 45s\nfill a 2 via ochre\nwait 20s\nflare ochre\n"
  expect last_row("{start}outlast").starts_with("a 2 60s")
  expect last_row("{start}wait 4m\nread a").starts_with("read a: 1 byte,")
}

test "a file isn't called lost when another has taken the berths of its torn overwrite" {
  // Only the first of the two new blocks leaves, and b gets the berth that the second never used.
  torn = "write a old\ncut 1us in 30ms\nfill a 300 via thule\n"
  start = "{torn}fill b 1 via thule\ncut 1us\nwait 239.99s\n"
  expect last_row("{start}wait 10m\nread a").ends_with("\"old\"")
  rows = story("{start}outlast")
  expect rows[rows.size - 2].words().list()[..3] == ["a", "3", "60s"]
}

// A write that may have to wait, for the listening or for the remains of a lost file, and may be
// refused. A cut often comes first.
fn any_troubled_write(name: Str) -> Text {
  before = sim.one_of(["", "cut 1s", "fill big 1MB via thule\nwait 170s\ncut 1s\nwait 4m"])
  cut = "cut 1s in {sim.one_of(["0s", "10s", any_time()])}"
  write = sim.one_of([any_fill(name), any_staggering(name), "fill {name} 2.5MB via thule"])
  "{before}\n{cut}\n{sim.one_of([write, write, "fill {name} 9MB"])}"
}

// This goes by the printed lines alone.
test "a name counts from when I'm told of a write to it, until I'm told that it's deleted" (
  seed: u64,
) {
  set_time_limit(120s)
  var teller = Narrator(seed), told = Set<Text>()
  for _ in 0..12 {
    name = sim.one_of(["a", "b", "c"])
    source = sim.one_of([any_troubled_write(name), any_command(name), "delete {name}"])
    answer = tell(edit teller, source)
    if answer.contains("wrote {name} ") or answer.contains("interrupted the write of {name}\n") {
      told.add(name)
    }

    if answer.contains("deleted {name}\n") { told.swap_remove(name) }

    for question in ["read {name}", "protect {name} 1s", "delete {name}", "outlast"] {
      var asked = copy teller
      output = tell(edit asked, question)
      if question == "outlast" {
        expect output.contains("\n{margin}{name} ") == told.has(name)
      } else if not output.contains("interrupted") {
        expect output.contains("no such file") != told.has(name)
      }
    }
  }
}

test "the tables start empty, and then count each copy of each block" {
  source = """
    sky
    list
    outlast
    write a {"x".repeat(257)} via pip thule
    write b "" via ochre ochre
    sky
    list
    """

  expect transcript(source) == """
    0:00:00.000  the sky:
                   body    kind    round trip   bandwidth   slots  in flight
                   pip     moon            5s  1,360 kB/s  20,000          0
                   tallow  moon           15s    340 kB/s  15,000          0
                   ochre   planet         60s     85 kB/s  15,000          0
                   vesper  planet        120s     34 kB/s  12,000          0
                   thule   planet        240s     17 kB/s  12,000          0
    0:00:00.000  the station's directory:
                   no files
    0:00:00.000  the longest cut that each file outlasts:
                   no files
    0:00:02.540  wrote a via pip thule: 257 bytes, CRC 9118e8fd
    0:00:32.544  wrote b via ochre ochre: 0 bytes, CRC 00000000
    0:00:32.544  the sky:
                   body    kind    round trip   bandwidth   slots  in flight
                   pip     moon            5s  1,360 kB/s  20,000          2
                   tallow  moon           15s    340 kB/s  15,000          0
                   ochre   planet         60s     85 kB/s  15,000          2
                   vesper  planet        120s     34 kB/s  12,000          0
                   thule   planet        240s     17 kB/s  12,000          2
    0:00:32.544  the station's directory:
                   file  bytes  blocks  copies  state
                   a       257       2  4 of 4  complete
                   b         0       1  2 of 2  complete
    0:00:32.544  end: 12 echoes caught, 0 garbled, 0 missed in the dark, 0 copies replaced
    """
}

test "the directory lags behind flares and cuts" {
  source = """
    write a x via pip thule
    flare thule
    list
    cut 1s
    list
    wait 5s
    list
    settle
    flare pip
    wait 5s
    list
    """

  expect transcript(source) == """
    0:00:02.520  wrote a via pip thule: 1 byte, CRC 8cdc1683
    0:00:02.520  a flare garbles 1 echo on the path to thule
    0:00:02.520  the station's directory:
                   file  bytes  blocks  copies  state
                   a         1       1  2 of 2  complete
    0:00:02.520  POWER OFF
    0:00:03.520  POWER ON, after 0 echoes arrived in the dark
    0:00:03.520  the station's directory, which it's still rebuilding:
                   no files
    0:00:08.520  the station's directory, which it's still rebuilding:
                   file  bytes  blocks  copies  state
                   a         1       1  1 of 2  listening for more
    0:04:03.520  directory rebuilt, with 1 whole file
    0:04:03.520  replenished 1 copy
    0:04:03.520  settled, with 1 file that outlasts any cut of 2.5s
    0:04:03.520  a flare garbles 1 echo on the path to pip
    0:04:08.520  the station's directory:
                   file  bytes  blocks  copies  state
                   a         1       1  1 of 2  short of copies
    0:04:08.520  end: 50 echoes caught, 2 garbled, 0 missed in the dark, 1 copy replaced
    """
}

test "the directory lists both versions of a torn overwrite, and outlast only the newer" {
  source = """
    write a old via thule
    cut 1s in 1s
    write a newer via pip
    wait 239s
    list
    outlast
    wait 1s
    list
    settle
    list
    """

  expect transcript(source) == """
    0:00:00.020  wrote a via thule: 3 bytes, CRC 3f5dd4e5
    0:00:00.020  a cut of 1s is coming at 0:00:01.020
    0:00:01.020  POWER OFF
    0:00:02.020  POWER ON, after 0 echoes arrived in the dark
    0:00:02.020  the cut interrupted the write of a
    0:04:01.020  the station's directory, which it's still rebuilding:
                   file  bytes  blocks  copies  state
                   a         5       1  1 of 1  complete
                   a         3       1  1 of 1  complete
    0:04:01.020  the longest cut that each file outlasts:
                   file  echoes  any time  right now  over the next 4 minutes (█ is 240s)
                   a          1        0s   4.00025s  ........................................
    0:04:02.020  directory rebuilt, with 1 whole file
    0:04:02.020  the station's directory:
                   file  bytes  blocks  copies  state
                   a         5       1  1 of 1  complete
                   a         3       1  1 of 1  being cleared away
    0:08:00.020  settled, with 1 file that outlasts any cut of 0s
    0:08:00.020  the station's directory:
                   file  bytes  blocks  copies  state
                   a         5       1  1 of 1  complete
    0:08:00.020  end: 97 echoes caught, 0 garbled, 0 missed in the dark, 0 copies replaced
    """
}

test "a delete that overlapping cuts interrupt leaves the file" {
  source = """
    write a x via thule thule
    cut 10s in 5s
    cut 10s in 12s
    delete a
    read a
    delete a
    delete a
    """

  expect transcript(source) == """
    0:02:00.020  wrote a via thule thule: 1 byte, CRC 8cdc1683
    0:02:00.020  a cut of 10s is coming at 0:02:05.020
    0:02:00.020  a cut of 10s is coming at 0:02:12.020
    0:02:05.020  POWER OFF
    0:02:22.020  POWER ON, after 0 echoes arrived in the dark
    0:02:22.020  the cut interrupted the delete of a
    0:06:22.020  directory rebuilt, with 1 whole file
    0:06:22.020  read a: 1 byte, CRC 8cdc1683: "x"
    0:10:00.020  deleted a
    0:10:00.020  can't delete a: no such file
    0:10:00.020  end: 4 echoes caught, 0 garbled, 0 missed in the dark, 0 copies replaced
    """
}
