// Simulated time. Every moment and every span is a count of microseconds, and the run starts at 0.

pub type Micros = Int

pub const millisecond = 1000
pub const second = 1000 * millisecond
pub const minute = 60 * second
pub const hour = 60 * minute

// Later than anything that happens.
pub const never_due: Micros = Int.max_value()

// A moment as a stopwatch shows it, to the last whole millisecond.
pub fn stopwatch(time: Micros) -> Text {
  var text = ""
  text.reserve(32)
  text.add_int(time / hour)
  text.push(':')
  text.add_padded(time % hour / minute, 2)
  text.push(':')
  text.add_padded(time % minute / second, 2)
  text.push('.')
  text.add_padded(time % second / millisecond, 3)
  text
}

// A span in seconds. It's exact, so that it can be pasted into a script.
pub fn exact_seconds(span: Micros) -> Text {
  fraction = ".{(span % second).zero_pad(6)}"
  "{span / second}{fraction.trim_end_chars("0").trim_suffix(".")}s"
}

expect stopwatch(25 * hour + 61_002_999) == "25:01:01.002"
expect [0, 250, 59_990_000, 4 * minute].map(exact_seconds) == ["0s", "0.00025s", "59.99s", "240s"]
