// The table that `outlast` prints. It's most of a long run's output, so it's written straight into
// the output's bytes, and laid out as `unicode.format_table` would.
import unicode
import ./clock { Micros, second }
import ./outlast { Outlook, bar_count, survey }
import ./world { World }

// Adds a line for each of these names, in their order, with `margin` before it.
pub fn add_rows(edit output: List<u8>, world: World, names: Set<Text>, margin: Str) {
  outlooks = survey(world, names)
  headings = Row {
    name_width: "file".size,
    cells: [Cell.of("echoes"), Cell.of("any time"), Cell.of("right now")],
  }

  rows = List.filled_by(names.size, at => Row(names.key_at(at), outlooks[at]))
  var name_width = headings.name_width, widths = [0; 3]
  for k in 0..3 { widths[k] = headings.cells[k].size }
  for row in rows {
    name_width = max(name_width, row.name_width)
    for k in 0..3 { widths[k] = max(widths[k], row.cells[k].size) }
  }

  output.extend(margin)
  headings.add_to(edit output, "file", name_width, widths)
  output.extend("  over the next 4 minutes (█ is 240s)\n")
  for at, row in rows {
    output.extend(margin)
    row.add_to(edit output, names.key_at(at), name_width, widths)
    if outlooks[at] is some(outlook) { add_chart(edit output, outlook) }
    output.push('\n')
  }
}

type Row { name_width: Int, cells: [Cell; 3] }

fn Row.new(name: Str, outlook: Outlook?) -> Row {
  name_width = if name.is_ascii() { name.size } else { unicode.display_width(name) }
  known = outlook else return Row { name_width, cells: [Cell {}, Cell.of("lost"), Cell.of("lost")] }
  Row {
    name_width,
    cells: [Cell.count(known.echo_count), Cell.span(known.any_time), Cell.span(known.right_now)],
  }
}

fn Row.add_to(self, edit output: List<u8>, name: Str, name_width: Int, widths: [Int; 3]) {
  output.extend(name)
  output.grow_by(name_width - @name_width, ' ')
  for k in 0..3 { output.extend(@cells[k].bytes[cell_room - 2 - widths[k]..]) }
}

fn add_chart(edit output: List<u8>, outlook: Outlook) {
  output.extend("  ")

  // Only a file that has a block with no echo outlasts nothing right now.
  if outlook.right_now == 0 { return output.grow_by(bar_count, ' ') }

  // Each run of bars is followed by a run of dots. Either may be empty.
  var left = outlook.chart[..bar_count]
  while not left.is_empty() {
    dots_start = left.find_or_end(0)
    dots_end = left.skip(dots_start, "\0")
    add_bars(edit output, left[..dots_start])
    output.grow_by(dots_end - dots_start, '.')
    left = left[dots_end..]
  }
}

// The bars from ▁ to █ differ only in the last of their three bytes.
fn add_bars(edit output: List<u8>, heights: [u8]) {
  start = output.size
  output.extend(lowest_bars.bytes[..3 * heights.size])
  edit bars = output[start..][..3 * heights.size]
  for k, height in heights { bars[3 * k + 2] = lowest_bars[2] - 1 + height }
}

const lowest_bars: Text = "▁".repeat(bar_count)

// This fits the longest span, which is like 239.999999s, and the gap before a column.
const cell_room = 15

// A cell that's aligned right, with spaces before it.
type Cell { bytes: [u8; cell_room] = [' '; cell_room], size: u8 = 0 }

inline fn Cell.prepend(edit self, byte: u8) {
  @size += 1
  @bytes[cell_room - @size] = byte
}

// Pads the number with zeros if it has fewer digits.
inline fn Cell.prepend_number(edit self, number: u32, digits: Int) {
  var left = number, written = 0
  while left > 0 or written < digits {
    @prepend('0' + u8(left % 10))
    left /= 10
    written += 1
  }
}

inline fn Cell.of(text: Str) -> Cell {
  var cell = Cell {}
  for byte in reverse text.bytes { cell.prepend(byte) }
  cell
}

inline fn Cell.count(count: Int) -> Cell {
  var cell = Cell {}, left = u32(count)
  while left >= 1000 {
    cell.prepend_number(left % 1000, 3)
    cell.prepend(',')
    left /= 1000
  }

  cell.prepend_number(left, 1)
  cell
}

inline fn Cell.span(span: Micros) -> Cell {
  var cell = Cell.of("s"), fraction = u32(span % second), digits = 6
  if fraction > 0 {
    while fraction % 10 == 0 { (fraction, digits) = (fraction / 10, digits - 1) }
    cell.prepend_number(fraction, digits)
    cell.prepend('.')
  }

  cell.prepend_number(u32(span / second), 1)
  cell
}

type Span = Int where 0 <= it <= 240 * second

test "a cell has what the usual functions print" (number: Span) {
  span = number.round_down(each(1, 250, 10_000, second))
  expect Cell.span(span).bytes == clock.exact_seconds(span).pad_start(cell_room).bytes
  expect Cell.count(span).bytes == span.with_commas().pad_start(cell_room).bytes
}

test "format_table would keep every character that a name can have" {
  var name = ""
  for code in 0..0x11_0000 {
    if Char.of(u32(code)) is some(c) and not c.is_unsafe_to_print() { name.push_char(c) }
  }

  expect unicode.format_table([[name]], []) == "{name}\n"
}
