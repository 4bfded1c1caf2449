// What `settle` waits for, and the cut that it promises.
import ../clock { exact_seconds }
import ../narrator { Narrator }
import ../script
import ../test_helpers/outlooks { outlooks }
import ../test_helpers/stories { settled_files }
import ../test_helpers/transcripts { after_each_command, outcome, transcript }
import ../test_helpers/trials { any_bad_delay, contents_of, read_after_cut, survivors }
import ../world { World }

test "no time passes if every copy is in flight" {
  source = """
    settle
    write poem "Ask the moon"
    settle
    write note hi via ochre
    settle
    delete note
    settle
    """

  expect transcript(source) == """
    0:00:00.000  settled, with no files
    0:01:00.020  wrote poem via pip vesper thule: 12 bytes, CRC d736c0d7
    0:01:00.020  settled, with 1 file that outlasts any cut of 60s
    0:01:00.024  wrote note via ochre: 2 bytes, CRC d8932aac
    0:01:00.024  settled, with 2 files that outlast any cut of 0s
    0:02:00.024  deleted note
    0:02:00.024  settled, with 1 file that outlasts any cut of 60s
    0:02:00.024  end: 24 echoes caught, 0 garbled, 0 missed in the dark, 0 copies replaced
    """
}

test "each cut is safe once the last has settled" {
  source = """
    write memo soon outlasting 150s
    write poem "Ask the moon"
    cut 1m
    settle
    cut 1m
    settle
    read poem
    """

  expect transcript(source) == """
    0:02:40.020  wrote memo via thule thule thule: 4 bytes, CRC 532a6744
    0:03:40.040  wrote poem via pip vesper thule: 12 bytes, CRC d736c0d7
    0:03:40.040  POWER OFF
    0:04:40.040  POWER ON, after 2 echoes arrived in the dark
    0:08:40.040  directory rebuilt, with 2 whole files
    0:08:40.040  replenished 2 copies
    0:08:40.040  settled, with 2 files that outlast any cut of 60s
    0:08:40.040  POWER OFF
    0:09:40.040  POWER ON, after 2 echoes arrived in the dark
    0:13:40.040  directory rebuilt, with 2 whole files
    0:13:40.040  replenished 2 copies
    0:13:40.040  settled, with 2 files that outlast any cut of 60s
    0:13:42.540  read poem: 12 bytes, CRC d736c0d7: "Ask the moon"
    0:13:42.540  end: 105 echoes caught, 0 garbled, 4 missed in the dark, 4 copies replaced
    """
}

test "an interrupted write takes longer than the listening" {
  source = """
    cut 1s in 10s
    write memo soon outlasting 2m
    settle
    cut 2m
    read memo
    """

  expect transcript(source) == """
    0:00:00.000  a cut of 1s is coming at 0:00:10.000
    0:00:10.000  POWER OFF
    0:00:11.000  POWER ON, after 0 echoes arrived in the dark
    0:00:11.000  the cut interrupted the write of memo
    0:04:11.000  directory rebuilt, with 1 whole file
    0:06:00.020  replenished 1 copy
    0:06:00.020  settled, with 1 file that outlasts any cut of 120s
    0:06:00.020  POWER OFF
    0:08:00.020  POWER ON, after 0 echoes arrived in the dark
    0:12:00.020  directory rebuilt, with 1 whole file
    0:12:00.020  read memo: 4 bytes, CRC 532a6744: "soon"
    0:12:00.020  end: 4 echoes caught, 0 garbled, 0 missed in the dark, 1 copy replaced
    """
}

test "lost files aren't counted" {
  source = """
    write weak x via pip pip
    write memo soon outlasting 2m
    settle
    cut 2m
    settle
    cut 5m
    wait 1m
    settle
    """

  expect transcript(source) == """
    0:00:02.500  wrote weak via pip pip: 1 byte, CRC 8cdc1683
    0:02:02.520  wrote memo via thule thule: 4 bytes, CRC 532a6744
    0:02:02.520  settled, with 2 files that outlast any cut of 2.5s
    0:02:02.520  POWER OFF
    0:04:02.520  POWER ON, after 2 echoes arrived in the dark
    0:08:02.520  directory rebuilt, with 1 whole file
    0:08:02.520  settled, with 1 file that outlasts any cut of 120s
    0:08:02.520  POWER OFF
    0:13:02.520  POWER ON, after 2 echoes arrived in the dark
    0:17:02.520  directory rebuilt, with 0 whole files
    0:17:02.520  settled, with no files
    0:17:02.520  end: 51 echoes caught, 0 garbled, 4 missed in the dark, 0 copies replaced
    """
}

test "a cut interrupts the settling" {
  source = """
    write memo soon outlasting 2m
    wait 119s
    cut 2s
    cut 1s in 130s
    settle
    settle
    """

  expect transcript(source) == """
    0:02:00.020  wrote memo via thule thule: 4 bytes, CRC 532a6744
    0:03:59.020  POWER OFF
    0:04:01.020  POWER ON, after 1 echo arrived in the dark
    0:04:01.020  a cut of 1s is coming at 0:06:11.020
    0:06:11.020  POWER OFF
    0:06:12.020  POWER ON, after 0 echoes arrived in the dark
    0:06:12.020  the cut interrupted the settling
    0:10:12.020  directory rebuilt, with 1 whole file
    0:12:00.020  replenished 1 copy
    0:12:00.020  settled, with 1 file that outlasts any cut of 120s
    0:12:00.020  end: 2 echoes caught, 0 garbled, 1 missed in the dark, 1 copy replaced
    """
}

test "a cut at the very moment interrupts it, and one a microsecond later doesn't" {
  source = """
    write poem "Ask the moon"
    cut 10s
    cut 1s in 4m
    settle
    cut 1s in 240000001us
    settle
    """

  expect transcript(source) == """
    0:01:00.020  wrote poem via pip vesper thule: 12 bytes, CRC d736c0d7
    0:01:00.020  POWER OFF
    0:01:10.020  POWER ON, after 1 echo arrived in the dark
    0:01:10.020  a cut of 1s is coming at 0:05:10.020
    0:05:10.020  directory rebuilt, with 1 whole file
    0:05:10.020  replenished 1 copy
    0:05:10.020  POWER OFF
    0:05:11.020  POWER ON, after 0 echoes arrived in the dark
    0:05:11.020  the cut interrupted the settling
    0:05:11.020  a cut of 1s is coming at 0:09:11.020
    0:09:11.020  directory rebuilt, with 1 whole file
    0:09:11.020  settled, with 1 file that outlasts any cut of 60s
    0:09:11.020  end: 90 echoes caught, 0 garbled, 1 missed in the dark, 1 copy replaced
    """
}

test "heavy static keeps it from settling" {
  source = """
    fill memo 20kB outlasting 200s
    static 5%
    wait 4m
    settle
    """

  expect transcript(source) == """
    0:03:21.580  wrote memo via thule thule thule thule thule thule: 20,000 bytes, CRC f8b88cbb
    0:03:21.580  static garbles 50,000 in a million echoes
    0:17:21.580  not settled after 600s
    0:17:21.580  end: 1,604 echoes caught, 71 garbled, 0 missed in the dark, 55 copies replaced
    """
}

test "a copy that a flare has garbled is waited for" {
  expect transcript("write a x\nflare thule\nsettle")
    .contains("0:08:00.020  settled, with 1 file that outlasts any cut of 60s")
}

test "no cut is promised to a file that a flare has destroyed" {
  expect transcript("write a x via thule thule\nflare thule\nsettle").lines()[2..4] == [
    "0:06:00.020  a is lost: it has a block with no copy left",
    "0:06:00.020  settled, with no files",
  ]
}

test "an older version's last echo is waited for, so no cut brings it back" {
  source = """
    write a old via thule
    cut 1s in 1s
    write a new via pip
    settle
    cut 10s
    read a
    """

  expect transcript(source) == """
    0:00:00.020  wrote a via thule: 3 bytes, CRC 3f5dd4e5
    0:00:00.020  a cut of 1s is coming at 0:00:01.020
    0:00:01.020  POWER OFF
    0:00:02.020  POWER ON, after 0 echoes arrived in the dark
    0:00:02.020  the cut interrupted the write of a
    0:04:02.020  directory rebuilt, with 1 whole file
    0:08:00.020  settled, with 1 file that outlasts any cut of 0s
    0:08:00.020  POWER OFF
    0:08:10.020  POWER ON, after 1 echo arrived in the dark
    0:12:10.020  directory rebuilt, with 0 whole files
    0:12:10.020  can't read a: it's lost
    0:12:10.020  end: 97 echoes caught, 0 garbled, 1 missed in the dark, 0 copies replaced
    """
}

test "it's waited for even if the version that was kept has since been lost" {
  source = """
    write a old via thule
    cut 1s in 1s
    write a new via pip
    wait 4m
    flare pip
    settle
    cut 1s
    read a
    """

  expect transcript(source) == """
    0:00:00.020  wrote a via thule: 3 bytes, CRC 3f5dd4e5
    0:00:00.020  a cut of 1s is coming at 0:00:01.020
    0:00:01.020  POWER OFF
    0:00:02.020  POWER ON, after 0 echoes arrived in the dark
    0:00:02.020  the cut interrupted the write of a
    0:04:02.020  directory rebuilt, with 1 whole file
    0:04:02.020  a flare garbles 1 echo on the path to pip
    0:04:05.020  a is lost: it has a block with no copy left
    0:08:00.020  settled, with no files
    0:08:00.020  POWER OFF
    0:08:01.020  POWER ON, after 0 echoes arrived in the dark
    0:12:01.020  directory rebuilt, with 0 whole files
    0:12:01.020  can't read a: it's lost
    0:12:01.020  end: 51 echoes caught, 1 garbled, 0 missed in the dark, 0 copies replaced
    """
}

test "an older version's echo is waited for even if it's garbled" {
  torn = "write a old via thule\ncut 1s in 1s\nwrite a new via pip\nwait 4m"
  expect transcript("{torn}\nflare thule\nsettle").contains("0:08:00.020  settled, with 1 file")
}

test "an old version isn't waited for if none was kept" {
  torn = "fill a 600 via thule\nwait 239.97s\ncut 20ms in 0s\nwrite a new via pip"
  text = transcript("{torn}\nsettle\nlist")
  expect text.contains("0:08:00.050  settled, with no files")
  expect text.contains("being cleared away")
}

test "other remains aren't waited for, even if they're garbled, and nor are their spares" {
  torn = "write a x via pip pip\nwait 1s\ncut 3s in 10s\nfill a 1MB via thule thule"
  text = transcript("{torn}\n{each("", "wait 4m\nflare thule")}\nsettle\nlist\nwait 9m")
  expect text.contains("0:04:16.500  settled, with 1 file that outlasts any cut of 2.5s")
  expect text.contains("being cleared away\n0:06:13.500  replenished 1 copy")
}

// Only a spare is left of this file. Its last copy is back eleven minutes later, at 0:15:30.020.
const slow_recovery = """
  write a x outlasting 210s
  static 100%
  wait 30s
  static 0%
  wait 30s
  flare thule
  """

test "the very last moment of the ten minutes counts" {
  expect transcript("{slow_recovery}\nwait 60s\nsettle")
    .contains("0:15:30.020  settled, with 1 file that outlasts any cut of 210s")
  expect transcript("{slow_recovery}\nwait 59.999999s\nsettle\nsettle")
    .contains("0:15:30.019  not settled after 600s\n0:15:30.020  settled, with 1 file")
}

test "a cut at the very last moment interrupts it, settled or not" {
  expect outcome("{slow_recovery}\nwait {each("0s", "60s")}\ncut 1s in 10m\nsettle")
    == "the cut interrupted the settling"
  expect outcome("{slow_recovery}\ncut 1s in 600.000001s\nsettle") == "not settled after 600s"
}

test "a cut that's due now interrupts it, even with nothing to wait for" {
  expect outcome("{each("", "write a x")}\ncut 1s in 0s\nsettle")
    == "the cut interrupted the settling"
}

test "like a wait, it lasts through a cut that begins just as the power returns" {
  expect transcript("cut 1s\ncut 1s in 9s\ncut 1s in 10s\nsettle")
    .contains("0:00:12.000  the cut interrupted the settling")
}

test "a count of files has commas" {
  fills = List.filled_by(1000, number => "fill f{number} 1 via pip\n").join("")
  expect outcome("{fills}settle") == "settled, with 1,000 files that outlast any cut of 0s"
}

test "all else is just as it would be after a wait of the same length" (seed: u64) {
  source = "{settled_files()}\nlist\noutlast\nread a\nwait 9m\nlist"
  trace(source)
  var settler = Narrator(seed), waiter = Narrator(seed)
  for command in script.parse(source) {
    var settled = List<u8>(), waited = List<u8>()
    start = settler.world.now
    settler.run(command, edit settled)
    waiter.run(
      if command is :settle { :wait(settler.world.now - start) } else { command },
      edit waited,
    )
    lines = settled.lines()
    expect lines[..lines.size - Int(command is :settle)] == waited.lines()
    expect settler.summary() == waiter.summary()
  }
}

// Holds the line that `settle` has just printed against `outlast`, and against real cuts.
fn try_settled(world: World, told: Str) {
  shown = outlooks(world)
  expect shown.size == survivors(world).size
  span = shown.map((_, outlook) => outlook.any_time).min() else {
    expect told.ends_with("with no files\n")
    return
  }

  expect told.contains("settled, with {shown.size} file")
  expect told.ends_with("any cut of {exact_seconds(span)}\n")
  for name, outlook in shown {
    for delay in [0, any_bad_delay(world, name)] {
      expect read_after_cut(world, name, delay, span) == contents_of(world, outlook.version)
    }
  }
}

test "files outlast the cut that settle promises" (seed: u64) {
  after_each_command(settled_files(), seed, (_, world, told) => {
    if told.contains("settled, with") { try_settled(world, told) }
  })
}
