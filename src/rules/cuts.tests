// Power cuts: what they take, the commands that they interrupt, and how the station recovers.
import ../test_helpers/transcripts { story, transcript }

test "each interrupted command says so" {
  (command, verb) = each(("write a b", "write"), ("read a", "read"), ("delete a", "delete"))
  expect story("write a b\ncut 1s in 1ms\n{command}")[4] == "the cut interrupted the {verb} of a"
}

test "a delete that overlapping cuts interrupt leaves the file" {
  source = """
    write a x via thule thule
    cut 10s in 5s
    cut 10s in 12s
    delete a
    read a
    delete a
    delete a
    """

  expect transcript(source) == """
    0:02:00.020  wrote a via thule thule: 1 byte, CRC 8cdc1683
    0:02:00.020  a cut of 10s is coming at 0:02:05.020
    0:02:00.020  a cut of 10s is coming at 0:02:12.020
    0:02:05.020  POWER OFF
    0:02:22.020  POWER ON, after 0 echoes arrived in the dark
    0:02:22.020  the cut interrupted the delete of a
    0:06:22.020  directory rebuilt, with 1 whole file
    0:06:22.020  read a: 1 byte, CRC 8cdc1683: "x"
    0:10:00.020  deleted a
    0:10:00.020  can't delete a: no such file
    0:10:00.020  end: 4 echoes caught, 0 garbled, 0 missed in the dark, 0 copies replaced
    """
}
