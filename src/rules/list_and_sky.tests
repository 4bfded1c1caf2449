// The tables that `list` and `sky` print.
import ../test_helpers/transcripts { last_row, transcript }

test "the tables start empty, and then count each copy of each block" {
  source = """
    sky
    list
    outlast
    write a {"x".repeat(257)} via pip thule
    write b "" via ochre ochre
    sky
    list
    """

  expect transcript(source) == """
    0:00:00.000  the sky:
                   body    kind    round trip   bandwidth   slots  in flight
                   pip     moon            5s  1,360 kB/s  20,000          0
                   tallow  moon           15s    340 kB/s  15,000          0
                   ochre   planet         60s     85 kB/s  15,000          0
                   vesper  planet        120s     34 kB/s  12,000          0
                   thule   planet        240s     17 kB/s  12,000          0
    0:00:00.000  the station's directory:
                   no files
    0:00:00.000  the longest cut that each file outlasts:
                   no files
    0:00:02.540  wrote a via pip thule: 257 bytes, CRC 9118e8fd
    0:00:32.544  wrote b via ochre ochre: 0 bytes, CRC 00000000
    0:00:32.544  the sky:
                   body    kind    round trip   bandwidth   slots  in flight
                   pip     moon            5s  1,360 kB/s  20,000          2
                   tallow  moon           15s    340 kB/s  15,000          0
                   ochre   planet         60s     85 kB/s  15,000          2
                   vesper  planet        120s     34 kB/s  12,000          0
                   thule   planet        240s     17 kB/s  12,000          2
    0:00:32.544  the station's directory:
                   file  bytes  blocks  copies  state
                   a       257       2  4 of 4  complete
                   b         0       1  2 of 2  complete
    0:00:32.544  end: 12 echoes caught, 0 garbled, 0 missed in the dark, 0 copies replaced
    """
}

test "the directory shows what the station has noticed" {
  start = "fill a 600 via pip thule\n"
  expect last_row("{start}list") == "a 600 3 6 of 6 complete"
  expect last_row("{start}flare pip\nwait 5s\nlist") == "a 600 3 3 of 6 short of copies"
  expect last_row("{start}cut 1s\nlist") == "no files"
  expect last_row("{start}cut 1s\nwait 5s\nlist") == "a 600 3 3 of 6 listening for more"
  expect last_row("fill a 600 via thule\nflare thule\nwait 239.97s\nlist")
    == "a 600 3 2 of 3 being cleared away"
}

test "the directory lags behind flares and cuts" {
  source = """
    write a x via pip thule
    flare thule
    list
    cut 1s
    list
    wait 5s
    list
    settle
    flare pip
    wait 5s
    list
    """

  expect transcript(source) == """
    0:00:02.520  wrote a via pip thule: 1 byte, CRC 8cdc1683
    0:00:02.520  a flare garbles 1 echo on the path to thule
    0:00:02.520  the station's directory:
                   file  bytes  blocks  copies  state
                   a         1       1  2 of 2  complete
    0:00:02.520  POWER OFF
    0:00:03.520  POWER ON, after 0 echoes arrived in the dark
    0:00:03.520  the station's directory, which it's still rebuilding:
                   no files
    0:00:08.520  the station's directory, which it's still rebuilding:
                   file  bytes  blocks  copies  state
                   a         1       1  1 of 2  listening for more
    0:04:03.520  directory rebuilt, with 1 whole file
    0:04:03.520  replenished 1 copy
    0:04:03.520  settled, with 1 file that outlasts any cut of 2.5s
    0:04:03.520  a flare garbles 1 echo on the path to pip
    0:04:08.520  the station's directory:
                   file  bytes  blocks  copies  state
                   a         1       1  1 of 2  short of copies
    0:04:08.520  end: 50 echoes caught, 2 garbled, 0 missed in the dark, 1 copy replaced
    """
}

test "the directory lists both versions of a torn overwrite, and outlast only the newer" {
  source = """
    write a old via thule
    cut 1s in 1s
    write a newer via pip
    wait 239s
    list
    outlast
    wait 1s
    list
    settle
    list
    """

  expect transcript(source) == """
    0:00:00.020  wrote a via thule: 3 bytes, CRC 3f5dd4e5
    0:00:00.020  a cut of 1s is coming at 0:00:01.020
    0:00:01.020  POWER OFF
    0:00:02.020  POWER ON, after 0 echoes arrived in the dark
    0:00:02.020  the cut interrupted the write of a
    0:04:01.020  the station's directory, which it's still rebuilding:
                   file  bytes  blocks  copies  state
                   a         5       1  1 of 1  complete
                   a         3       1  1 of 1  complete
    0:04:01.020  the longest cut that each file outlasts:
                   file  echoes  any time  right now  over the next 4 minutes (█ is 240s)
                   a          1        0s   4.00025s  ........................................
    0:04:02.020  directory rebuilt, with 1 whole file
    0:04:02.020  the station's directory:
                   file  bytes  blocks  copies  state
                   a         5       1  1 of 1  complete
                   a         3       1  1 of 1  being cleared away
    0:08:00.020  settled, with 1 file that outlasts any cut of 0s
    0:08:00.020  the station's directory:
                   file  bytes  blocks  copies  state
                   a         5       1  1 of 1  complete
    0:08:00.020  end: 97 echoes caught, 0 garbled, 0 missed in the dark, 0 copies replaced
    """
}
