// When a file is "lost", and when there's "no such file".
import sim
import ../narrator { Narrator }
import ../test_helpers/stories { any_command, any_fill, any_staggering, any_time }
import ../test_helpers/transcripts { story, tell, transcript }

test "a file that leaves no trace is still reported lost" {
  expect story("write a hello via pip\ncut 6s\nread a\nread b\ndelete a\nread a\ndelete a")[1..]
    == [
      "POWER OFF",
      "POWER ON, after 1 echo arrived in the dark",
      "directory rebuilt, with 0 whole files",
      "can't read a: it's lost",
      "can't read b: no such file",
      "deleted a",
      "can't read a: no such file",
      "can't delete a: no such file",
    ]
}

test "a write that's interrupted before it begins leaves a lost file, until that's deleted" {
  source = """
    cut 1s
    cut 1s in 10s
    write a x
    read a
    delete a
    read a
    """

  expect transcript(source) == """
    0:00:00.000  POWER OFF
    0:00:01.000  POWER ON, after 0 echoes arrived in the dark
    0:00:01.000  a cut of 1s is coming at 0:00:11.000
    0:00:11.000  POWER OFF
    0:00:12.000  POWER ON, after 0 echoes arrived in the dark
    0:00:12.000  the cut interrupted the write of a
    0:04:12.000  directory rebuilt, with 0 whole files
    0:04:12.000  can't read a: it's lost
    0:04:12.000  deleted a
    0:04:12.000  can't read a: no such file
    0:04:12.000  end: 0 echoes caught, 0 garbled, 0 missed in the dark, 0 copies replaced
    """
}

test "a write that's interrupted while it waits for remains leaves a lost file" {
  source = """
    fill big 1MB via thule
    wait 170s
    cut 1s
    settle
    cut 1s in 10s
    write a hi outlasting 200s
    read a
    """

  expect transcript(source) == """
    0:01:18.140  wrote big via thule: 1,000,000 bytes, CRC 06c2567d
    0:04:08.140  POWER OFF
    0:04:09.140  POWER ON, after 49 echoes arrived in the dark
    0:08:09.140  big is lost: it has a block with no copy left
    0:08:09.140  directory rebuilt, with 0 whole files
    0:08:09.140  settled, with no files
    0:08:09.140  a cut of 1s is coming at 0:08:19.140
    0:08:19.140  POWER OFF
    0:08:20.140  POWER ON, after 49 echoes arrived in the dark
    0:08:20.140  the cut interrupted the write of a
    0:12:20.140  big is lost: it has a block with no copy left
    0:12:20.140  directory rebuilt, with 0 whole files
    0:12:20.140  can't read a: it's lost
    0:12:20.140  end: 8,076 echoes caught, 0 garbled, 98 missed in the dark, 0 copies replaced
    """
}

// A write that may have to wait, for the listening or for the remains of a lost file, and may be
// refused. A cut often comes first.
fn any_troubled_write(name: Str) -> Text {
  before = sim.one_of(["", "cut 1s", "fill big 1MB via thule\nwait 170s\ncut 1s\nwait 4m"])
  cut = "cut 1s in {sim.one_of(["0s", "10s", any_time()])}"
  write = sim.one_of([any_fill(name), any_staggering(name), "fill {name} 2.5MB via thule"])
  "{before}\n{cut}\n{sim.one_of([write, write, "fill {name} 9MB"])}"
}

// This goes by the printed lines alone.
test "a name counts from when I'm told of a write to it, until I'm told that it's deleted" (
  seed: u64,
) {
  set_time_limit(120s)
  var teller = Narrator(seed), told = Set<Text>()
  for _ in 0..12 {
    name = sim.one_of(["a", "b", "c"])
    source = sim.one_of([any_troubled_write(name), any_command(name), "delete {name}"])
    answer = tell(edit teller, source)
    if answer.contains("wrote {name} ") or answer.contains("interrupted the write of {name}\n") {
      told.add(name)
    }

    if answer.contains("deleted {name}\n") { told.swap_remove(name) }

    for question in ["read {name}", "protect {name} 1s", "delete {name}", "outlast"] {
      var asked = copy teller
      output = tell(edit asked, question)
      if question == "outlast" {
        expect output.contains("\n{" ".repeat(15)}{name} ") == told.has(name)
      } else if not output.contains("interrupted") {
        expect output.contains("no such file") != told.has(name)
      }
    }
  }
}
