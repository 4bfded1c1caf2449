// Returns what a script prints, without the times.
fn story(source: Str) -> List<Text> {
  var teller = Narrator(0), output = ""
  for command in script.parse(source) { output.add(teller.run(command)) }
  output.lines().map(line => copy (line.cut_text("  ").1 else line))
}

test "a file that leaves no trace is still reported lost" {
  expect story("write a hello via pip\ncut 6s\nread a\nread b\ndelete a\nread a\ndelete a")[1..]
    == [
      "POWER OFF",
      "POWER ON, after 1 echo arrived in the dark",
      "directory rebuilt, with 0 whole files",
      "can't read a: it's lost",
      "can't read b: no such file",
      "deleted a",
      "can't read a: no such file",
      "can't delete a: no such file",
    ]
}

test "a file is replenished after a cut, and then lost to flares" {
  expect story("fill a 600 via pip thule\ncut 6s\nwait 8m\nflare pip\nflare thule\nread a")[3..]
    == [
      "directory rebuilt, with 1 whole file",
      "replenished 3 copies",
      "a flare garbles 3 echoes on the path to pip",
      "a flare garbles 3 echoes on the path to thule",
      "a is lost: it has a block with no copy left",
      "can't read a: it's lost",
    ]
}

test "each interrupted command says so" {
  (command, verb) = each(("write a b", "write"), ("read a", "read"), ("delete a", "delete"))
  expect story("write a b\ncut 1s in 1ms\n{command}")[4] == "the cut interrupted the {verb} of a"
}

test "a file that's too large is refused before it's made" {
  expect story("fill a 9223372036854775807\nread a") == [
    "no room for a: it needs 36,028,797,018,963,968 slots on pip, which has 20,000 free",
    "can't read a: no such file",
  ]
}

test "bytes that could upset a terminal aren't printed" {
  expect story("write a '\u{1b}[2J'\nread a")[1] == "read a: {fingerprint("\u{1b}[2J")}"
}
