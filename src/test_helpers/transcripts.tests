// Runs scripts, for other tests.
import sim
import ../narrator { Narrator }
import ../script
import ../world { World }
import ./stories { patchy_thule }

// Runs the commands, and returns what they print.
fn run(edit teller: Narrator, source: Str) -> Text {
  var output = List<u8>()
  for command in script.parse(source) { teller.run(command, edit output) }
  output.utf8_lossy()
}

// The same, for a generated test, which shows the commands if it fails.
pub fn tell(edit teller: Narrator, source: Str) -> Text {
  trace(source)
  run(edit teller, source)
}

// Returns all that the program prints for a script, without the last newline.
pub fn transcript(source: Str) -> Text {
  var teller = Narrator(0)
  told = run(edit teller, source)
  told + teller.summary().trim_end()
}

// Returns the lines before the summary, without their times.
pub fn story(source: Str) -> List<Text> {
  text = transcript(source)
  lines = text.lines()
  lines[..lines.size - 1].map(line => copy (line.cut_text("  ").1 else line))
}

// Returns the last of those lines.
pub fn outcome(source: Str) -> Text { story(source).last() else panic("the script prints a line") }

// The same, for a table's last row, with one space between its words.
pub fn last_row(source: Str) -> Text { outcome(source).words().list().join(" ") }

// Runs a script, and calls `check` with each command's number, the world after it and what it
// printed. Promises suppose no other cut, so this leaves out the times when a planned one is to
// come.
pub fn after_each_command<E>(source: Str, seed: u64, check: fn(Int, World, Str) fails E) {
  trace(source)
  var teller = Narrator(seed), last_cut = -1
  for number, command in script.parse(source) {
    if command is :plan_cut(_, delay) { last_cut = max(last_cut, teller.world.now + delay) }
    var output = List<u8>()
    teller.run(command, edit output)
    if last_cut < teller.world.now { check(number, teller.world, output.utf8_lossy()) }
  }
}

// Returns the world after a script, in a sky that may be patchy.
pub fn after_script(source: Str, seed: u64) -> World {
  var teller = Narrator(seed)
  _ = tell(edit teller, "{sim.one_of(["", patchy_thule()])}\n{source}")
  teller.world
}
