// Static and flares: the copies that they garble are replaced, or else the file is lost.
import ../test_helpers/transcripts { story }

test "a file is replenished after a cut, and then lost to flares" {
  expect story("fill a 600 via pip thule\ncut 6s\nwait 8m\nflare pip\nflare thule\nread a")[3..]
    == [
      "directory rebuilt, with 1 whole file",
      "replenished 3 copies",
      "a flare garbles 3 echoes on the path to pip",
      "a flare garbles 3 echoes on the path to thule",
      "a is lost: it has a block with no copy left",
      "can't read a: it's lost",
    ]
}
