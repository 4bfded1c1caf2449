// Files that the station staggers for a cut that the script names.
import ./test_helpers/transcripts { outcome, transcript }

test "the fewest copies are taken, and then the nearest body" {
  source = """
    write a one outlasting 2.5s
    write b two outlasting 2.500001s
    write c three outlasting 1m
    write d four outlasting 70s
    write e five outlasting 210s
    write f six outlasting 210.000001s
    write a seven outlasting 1h
    read f
    read a
    """

  expect transcript(source) == """
    0:00:02.500  wrote a via pip pip: 3 bytes, CRC 7a6c86f1
    0:00:10.001  wrote b via tallow tallow: 3 bytes, CRC 11ca8a66
    0:01:10.010  wrote c via vesper vesper: 5 bytes, CRC 46c5d8f5
    0:03:10.020  wrote d via thule thule: 4 bytes, CRC 90c1667d
    0:06:40.040  wrote e via thule thule thule thule thule thule thule thule: 4 bytes, CRC 3cb2cccb
    0:06:40.040  can't make f outlast 210.000001s: the most that one body can give is 210s
    0:06:40.040  can't make a outlast 3600s: the most that one body can give is 210s
    0:06:40.040  can't read f: no such file
    0:06:42.500  read a: 3 bytes, CRC 7a6c86f1: "one"
    0:06:42.500  end: 218 echoes caught, 0 garbled, 0 missed in the dark, 0 copies replaced
    """
}

test "a crowded path's only pair of opposite slots is found" {
  source = """
    fill big 1535744 via thule
    wait 10s
    write a hi outlasting 2m
    write b hi outlasting 2m
    wait 119s
    cut 2m
    read a
    """

  expect transcript(source) == """
    0:01:59.980  wrote big via thule: 1,535,744 bytes, CRC 4ef2c673
    0:06:00.000  wrote a via thule thule: 2 bytes, CRC d8932aac
    0:06:00.000  can't make b outlast 120s: the most that one body can give is 119.96s
    0:07:59.000  POWER OFF
    0:09:59.000  POWER ON, after 5,950 echoes arrived in the dark
    0:13:59.000  big is lost: it has a block with no copy left
    0:13:59.000  directory rebuilt, with 1 whole file
    0:13:59.000  replenished 1 copy
    0:13:59.000  read a: 2 bytes, CRC d8932aac: "hi"
    0:13:59.000  end: 6,051 echoes caught, 0 garbled, 5,950 missed in the dark, 1 copy replaced
    """
}

test "the old version's slots aren't free" {
  source = """
    fill a 1.6MB outlasting 10s
    fill a 1.6MB outlasting 10s
    fill b 3MB outlasting 1s
    """

  expect transcript(source) == """
    0:00:55.000  wrote a via ochre ochre: 1,600,000 bytes, CRC 35a4817e
    0:00:55.000  can't make a outlast 10s: the most that one body can give is 7.5s
    0:00:55.000  can't make b outlast 1s: no body has room for two copies
    0:00:55.000  end: 0 echoes caught, 0 garbled, 0 missed in the dark, 0 copies replaced
    """
}

test "remains are only waited for if no route will do" {
  source = """
    fill big 1MB via thule
    wait 170s
    cut 1s
    write a hi outlasting 50s
    write b hi outlasting 200s
    """

  expect transcript(source) == """
    0:01:18.140  wrote big via thule: 1,000,000 bytes, CRC 06c2567d
    0:04:08.140  POWER OFF
    0:04:09.140  POWER ON, after 49 echoes arrived in the dark
    0:08:09.140  big is lost: it has a block with no copy left
    0:08:09.140  directory rebuilt, with 0 whole files
    0:09:09.150  wrote a via vesper vesper: 2 bytes, CRC d8932aac
    0:15:29.160  wrote b via thule thule thule thule thule thule: 2 bytes, CRC d8932aac
    0:15:29.160  end: 8,130 echoes caught, 0 garbled, 49 missed in the dark, 0 copies replaced
    """
}

test "free slots are found where the usual staggering is spoiled" {
  crowd = "fill big 1.5MB via thule\nwait 2.8s"
  expect transcript("{crowd}\nwrite a hi via thule thule\noutlast").contains("2      2.8s")
  expect transcript("{crowd}\nwrite a hi outlasting 2m\noutlast").contains("2      120s")
}

test "one more slot in a booked stretch turns a protection into a refusal" {
  protect = "via thule\nwrite a hi via pip\nprotect a 210s"
  expect outcome("fill big {1499 * 256} {protect}").starts_with("protected a via")
  expect outcome("fill big {1500 * 256} {protect}")
    == "can't make a outlast 210s: the most that one body can give is 209.98s"
}

test "if the usual staggering will do, everything happens as with via" {
  (start, end) = ("fill a 9kB\nwait 7s\nfill a 2kB", "\noutlast\ncut 150s\nread a\nlist")
  expect transcript("{start} outlasting 150s{end}")
    == transcript("{start} via thule thule thule{end}")
}

test "a refused fill uses up no random bytes, however large it is" {
  refused = each("fill a 9 outlasting 1h", "fill a 9223372036854775807 outlasting 1s")
  expect transcript("{refused}\nfill b 9").ends_with(transcript("fill b 9"))
}

test "a cut interrupts the wait for remains" {
  source = "fill big 1MB via thule\nwait 170s\ncut 1s\ncut 1s in 250s\nwrite a hi outlasting 200s"
  expect outcome(source) == "the cut interrupted the write of a"
  expect outcome("{source}\nread a") == "can't read a: it's lost"
}

test "a write that's interrupted while it waits for remains leaves a lost file" {
  source = """
    fill big 1MB via thule
    wait 170s
    cut 1s
    settle
    cut 1s in 10s
    write a hi outlasting 200s
    read a
    """

  expect transcript(source) == """
    0:01:18.140  wrote big via thule: 1,000,000 bytes, CRC 06c2567d
    0:04:08.140  POWER OFF
    0:04:09.140  POWER ON, after 49 echoes arrived in the dark
    0:08:09.140  big is lost: it has a block with no copy left
    0:08:09.140  directory rebuilt, with 0 whole files
    0:08:09.140  settled, with no files
    0:08:09.140  a cut of 1s is coming at 0:08:19.140
    0:08:19.140  POWER OFF
    0:08:20.140  POWER ON, after 49 echoes arrived in the dark
    0:08:20.140  the cut interrupted the write of a
    0:12:20.140  big is lost: it has a block with no copy left
    0:12:20.140  directory rebuilt, with 0 whole files
    0:12:20.140  can't read a: it's lost
    0:12:20.140  end: 8,076 echoes caught, 0 garbled, 98 missed in the dark, 0 copies replaced
    """
}

test "a file is protected, left alone or refused" {
  source = """
    write poem "Ask the moon"
    write memo soon via pip
    protect poem 60s
    protect poem 150s
    protect poem 4m
    cut 150s
    protect poem 160s
    protect memo 1s
    protect ghost 1s
    read poem
    """

  expect transcript(source) == """
    0:01:00.020  wrote poem via pip vesper thule: 12 bytes, CRC d736c0d7
    0:01:00.020  wrote memo via pip: 4 bytes, CRC 532a6744
    0:01:02.520  poem is already staggered for cuts of 60s
    0:05:00.020  protected poem via thule thule thule: 12 bytes, CRC d736c0d7
    0:05:07.540  can't make poem outlast 240s: the most that one body can give is 210s
    0:05:07.540  POWER OFF
    0:07:37.540  POWER ON, after 2 echoes arrived in the dark
    0:11:37.540  directory rebuilt, with 1 whole file
    0:11:37.540  replenished 1 copy
    0:11:37.540  poem is already staggered for cuts of 160s
    0:11:37.540  can't protect memo: it's lost
    0:11:37.540  can't protect ghost: no such file
    0:11:47.540  read poem: 12 bytes, CRC d736c0d7: "Ask the moon"
    0:11:47.540  end: 102 echoes caught, 0 garbled, 2 missed in the dark, 1 copy replaced
    """
}

test "a protection that's cut short leaves the file's bytes" {
  source = """
    write poem "Ask the moon"
    cut 60s in 100s
    protect poem 200s
    read poem
    wait 4m
    cut 200s
    read poem
    """

  expect transcript(source) == """
    0:01:00.020  wrote poem via pip vesper thule: 12 bytes, CRC d736c0d7
    0:01:00.020  a cut of 60s is coming at 0:02:40.020
    0:02:40.020  POWER OFF
    0:03:40.020  POWER ON, after 2 echoes arrived in the dark
    0:03:40.020  the cut interrupted the protection of poem
    0:07:40.020  directory rebuilt, with 1 whole file
    0:08:22.540  replenished 5 copies
    0:09:00.020  read poem: 12 bytes, CRC d736c0d7: "Ask the moon"
    0:13:00.020  POWER OFF
    0:16:20.020  POWER ON, after 5 echoes arrived in the dark
    0:20:20.020  directory rebuilt, with 1 whole file
    0:20:20.020  replenished 5 copies
    0:20:20.020  read poem: 12 bytes, CRC d736c0d7: "Ask the moon"
    0:20:20.020  end: 89 echoes caught, 0 garbled, 7 missed in the dark, 10 copies replaced
    """
}

test "a cut interrupts a protection that's still gathering" {
  expect outcome("write a b\ncut 1s in 1ms\nprotect a 1s")
    == "the cut interrupted the protection of a"
}

test "a file's slots count even while copies are missing" {
  expect outcome("write a b\nflare thule\nflare vesper\nprotect a 60s")
    == "a is already staggered for cuts of 60s, but is missing 2 copies"
  expect outcome("write a b\nprotect a 60.000001s").starts_with("protected a via thule thule:")
}

test "a protection says how many copies are missing, until they're back" {
  source = """
    write a x
    flare vesper
    flare thule
    protect a 60s
    wait 5m
    protect a 60s
    settle
    protect a 60s
    cut 60s
    read a
    """

  expect transcript(source) == """
    0:01:00.020  wrote a via pip vesper thule: 1 byte, CRC 8cdc1683
    0:01:00.020  a flare garbles 1 echo on the path to vesper
    0:01:00.020  a flare garbles 1 echo on the path to thule
    0:01:02.520  a is already staggered for cuts of 60s, but is missing 2 copies
    0:06:07.520  a is already staggered for cuts of 60s, but is missing 1 copy
    0:08:00.020  settled, with 1 file that outlasts any cut of 60s
    0:08:02.520  a is already staggered for cuts of 60s
    0:08:02.520  POWER OFF
    0:09:02.520  POWER ON, after 2 echoes arrived in the dark
    0:13:02.520  directory rebuilt, with 1 whole file
    0:13:02.520  replenished 2 copies
    0:13:02.520  read a: 1 byte, CRC 8cdc1683: "x"
    0:13:02.520  end: 112 echoes caught, 2 garbled, 2 missed in the dark, 4 copies replaced
    """
}

test "the missing copies of all blocks are counted" {
  expect outcome("fill a 256kB\nflare thule\nflare vesper\nprotect a 1s")
    == "a is already staggered for cuts of 1s, but is missing 2,000 copies"
}

test "a file that's lost once it has been gathered is written again, whatever its slots gave" {
  source = "write a hi via pip pip\ncut 1us\nstatic 30%\nprotect a 1s"
  expect transcript(source).contains("a is lost")
  expect outcome(source) == "protected a via pip pip: 2 bytes, CRC d8932aac"
}
