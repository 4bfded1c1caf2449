// Runs scripts, for other tests.
import ./narrator { Narrator }
import ./script

pub fn transcript(source: Str) -> Text {
  var teller = Narrator(0), output = List<u8>()
  for command in script.parse(source) { teller.run(command, edit output) }
  output.extend(teller.summary())
  output.utf8_lossy().trim_end()
}

// Returns what the last command prints, without the time.
pub fn outcome(source: Str) -> Text {
  text = transcript(source)
  lines = text.lines()
  lines[lines.size - 2].cut_text("  ").1 else panic("a line begins with its time")
}
