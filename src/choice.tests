// What reads give once the station has chosen between the versions that a torn overwrite left.
import ./narrator { Narrator }
import ./script

// Returns the lines that a script prints.
fn transcript(source: Str) -> List<Text> {
  var teller = Narrator(0), output = List<u8>()
  for command in script.parse(source) { teller.run(command, edit output) }
  output.extend(teller.summary())
  output.utf8_lossy().lines().map(line => copy line)
}

// Overwrites "old" with "new" via one body, which a cut interrupts, and then runs the commands.
// Returns the lines that follow the interruption.
fn after_torn_overwrite(body: Str, commands: Str) -> List<Text> {
  lines = transcript("write a old\ncut 1us in 10s\nwrite a new via {body}\n{commands}")
  expect lines[..5] == [
    "0:01:00.020  wrote a via pip vesper thule: 3 bytes, CRC 3f5dd4e5",
    "0:01:00.020  a cut of 0.000001s is coming at 0:01:10.020",
    "0:01:10.020  POWER OFF",
    "0:01:10.020  POWER ON, after 0 echoes arrived in the dark",
    "0:01:10.020  the cut interrupted the write of a",
  ]

  copy lines[5..]
}

test "a read that has heard the old version doesn't give it once the new one is kept" {
  expect after_torn_overwrite("thule", "wait 235s\nflare thule\nread a\nread a") == [
    "0:05:05.020  a flare garbles 2 echoes on the path to thule",
    "0:05:10.020  directory rebuilt, with 1 whole file",
    "0:05:10.020  replenished 1 copy",
    "0:09:00.040  a is lost: it has a block with no copy left",
    "0:09:00.040  can't read a: it's lost",
    "0:09:00.040  can't read a: it's lost",
    "0:09:00.040  end: 45 echoes caught, 2 garbled, 0 missed in the dark, 1 copy replaced",
  ]
}

test "a read doesn't give an old version that's being cleared away, and no cut then brings it back" {
  expect after_torn_overwrite("pip", "wait 239s\nflare pip\nwait 10s\nread a\ncut 1us\nread a") == [
    "0:05:09.020  a flare garbles 2 echoes on the path to pip",
    "0:05:10.020  directory rebuilt, with 1 whole file",
    "0:05:10.020  replenished 1 copy",
    "0:05:10.020  a is lost: it has a block with no copy left",
    "0:08:00.020  can't read a: it's lost",
    "0:08:00.020  POWER OFF",
    "0:08:00.020  POWER ON, after 0 echoes arrived in the dark",
    "0:12:00.020  directory rebuilt, with 0 whole files",
    "0:12:00.020  can't read a: it's lost",
    "0:12:00.020  end: 93 echoes caught, 2 garbled, 0 missed in the dark, 1 copy replaced",
  ]
}

test "the old version is read if the station learns while listening that the new one is broken" {
  expect after_torn_overwrite("pip", "wait 100s\nflare pip\nread a\nread a") == [
    "0:02:50.020  a flare garbles 1 echo on the path to pip",
    "0:05:10.020  directory rebuilt, with 1 whole file",
    "0:05:10.020  replenished 1 copy",
    "0:05:10.020  read a: 3 bytes, CRC 3f5dd4e5: \"old\"",
    "0:05:12.520  read a: 3 bytes, CRC 3f5dd4e5: \"old\"",
    "0:05:12.520  end: 63 echoes caught, 1 garbled, 0 missed in the dark, 1 copy replaced",
  ]
}

test "a second cut wipes the station's choice, if no read has answered" {
  expect after_torn_overwrite("pip", "wait 239s\nflare pip\nwait 10s\ncut 1us\nread a") == [
    "0:05:09.020  a flare garbles 2 echoes on the path to pip",
    "0:05:10.020  directory rebuilt, with 1 whole file",
    "0:05:10.020  replenished 1 copy",
    "0:05:10.020  a is lost: it has a block with no copy left",
    "0:05:19.020  POWER OFF",
    "0:05:19.020  POWER ON, after 0 echoes arrived in the dark",
    "0:09:19.020  directory rebuilt, with 1 whole file",
    "0:09:19.020  replenished 1 copy",
    "0:09:19.020  read a: 3 bytes, CRC 3f5dd4e5: \"old\"",
    "0:09:19.020  end: 121 echoes caught, 2 garbled, 0 missed in the dark, 2 copies replaced",
  ]
}

test "a read gives the new version once the old one has been cleared away" {
  expect after_torn_overwrite("pip", "wait 230s\nflare vesper\nread a\nread a") == [
    "0:05:00.020  a flare garbles 1 echo on the path to vesper",
    "0:05:10.020  directory rebuilt, with 1 whole file",
    "0:05:10.020  replenished 1 copy",
    "0:08:00.020  read a: 3 bytes, CRC 6be34445: \"new\"",
    "0:08:00.020  read a: 3 bytes, CRC 6be34445: \"new\"",
    "0:08:00.020  end: 127 echoes caught, 1 garbled, 0 missed in the dark, 1 copy replaced",
  ]
}

test "a new version that was found broken doesn't stand in for the old one that was kept" {
  // The read hears "new" before static garbles it, and "old" is garbled when it's next home.
  torn = "write a old via thule\nwait 100s\ncut 1us in 1s\nwrite a new via pip\n"
  expect transcript("{torn}wait 200s\nstatic 50%\nread a")[6..9] == [
    "0:05:41.020  directory rebuilt, with 1 whole file",
    "0:08:00.020  a is lost: it has a block with no copy left",
    "0:08:00.020  can't read a: it's lost",
  ]
}
