// Reads a script, which has one command on each line. Words are quoted as in a shell, and # begins
// a comment. The whole script is checked before any of it runs.
import shlex
import ./clock { Micros, hour, millisecond, minute, second }
import ./frame { Name, max_copies, max_name_size }
import ./lookahead { Chance, million }
import ./seating { Route }
import ./sky { Body }

// A near moon for quick reads and repairs, and two planets for long cuts.
pub const default_route: Route = [:pip, :vesper, :thule]

// A third of what the clock can count. No other command takes as long as an hour.
const max_years = 100_000
const max_total_time: Micros = max_years * 365 * 24 * hour

const byte_order_mark: [u8; 3] = [0xef, 0xbb, 0xbf]

pub type Contents = text(Text) | random_bytes(size: Int)

// A write names its route, or else the cut that the station is to choose one for.
pub type Routing = via(Route) | outlasting(span: Micros)

pub type Command =
  | write(name: Name, contents: Contents, routing: Routing)
  | read(name: Name)
  | protect(name: Name, span: Micros)
  | delete(name: Name)
  | wait(span: Micros)
  | settle
  | cut(span: Micros)
  | plan_cut(span: Micros, delay: Micros)
  | set_static(chance: Chance)
  | flare(body: Body)
  | list
  | outlast
  | sky

// Only a long wait in static can take long enough that a reader wants the lines before it.
pub fn Command.may_be_slow(self) -> Bool { self is :wait(span) and span > hour }

pub data Mistake { line_number: Int, message: Text }

data Problem { message: Text }

table Verb | usage: Str {
  write    | "write NAME TEXT [via BODY... | outlasting TIME], with quotes around a TEXT that has spaces"
  fill     | "fill NAME SIZE [via BODY... | outlasting TIME]"
  read     | "read NAME"
  protect  | "protect NAME TIME"
  delete   | "delete NAME"
  wait     | "wait TIME"
  settle   | "settle"
  cut      | "cut TIME [in TIME]"
  static   | "static PERCENT%"
  flare    | "flare BODY"
  list     | "list"
  outlast  | "outlast"
  sky      | "sky"
}

pub fn parse(source: [u8]) -> List<Command> fails Mistake {
  var commands = List<Command>(), time_left = max_total_time
  for index, line in (source.strip_prefix(byte_order_mark) else source).lines() {
    {
      if parse_line(line) is some(command) {
        time_left = spend(time_left, command)
        commands.push(command)
      }
    } catch problem {
      fail Mistake { line_number: index + 1, message: problem.message }
    }
  }

  commands
}

fn spend(time_left: Micros, command: Command) -> Micros {
  (span, delay) = match command {
    :wait(span) | :cut(span) => (span, 0)
    :plan_cut(span, delay) => (span, delay)
    else => (0, 0)
  }

  if span > time_left - delay {
    fail Problem { message: "the waits and cuts add up to over {max_years.with_commas()} years" }
  }

  time_left - delay - span
}

// Returns none for a line that's blank, or only a comment.
fn parse_line(line: [u8]) -> Command? {
  text = line.utf8() else fail Problem { message: "the line isn't UTF-8" }
  owned = shlex.split(text, skip_comments: true)
    else fail Problem { message: "a quote is left open" }
  words = owned.map(word => word[..])
  first = try words.first()
  verb = Verb.from_name(first)
    else fail expected("one of {Verb.all.map(verb => verb.name).join(", ")}", first)

  command: Command = match (verb, words[1..]) {
    (:write, [name, contents]) => :write(parse_name(name), :text(contents), :via(default_route))
    (:write, [name, contents, "via", _, ..]) =>
      :write(parse_name(name), :text(contents), :via(parse_route(words[4..])))
    (:write, [name, contents, "outlasting", span]) =>
      :write(parse_name(name), :text(contents), :outlasting(parse_cut(span)))
    (:fill, [name, size]) => :write(parse_name(name), parse_size(size), :via(default_route))
    (:fill, [name, size, "via", _, ..]) =>
      :write(parse_name(name), parse_size(size), :via(parse_route(words[4..])))
    (:fill, [name, size, "outlasting", span]) =>
      :write(parse_name(name), parse_size(size), :outlasting(parse_cut(span)))
    (:read, [name]) => :read(parse_name(name))
    (:protect, [name, span]) => :protect(parse_name(name), parse_cut(span))
    (:delete, [name]) => :delete(parse_name(name))
    (:wait, [span]) => :wait(parse_time(span))
    (:settle, []) => :settle
    (:cut, [span]) => :cut(parse_cut(span))
    (:cut, [span, "in", delay]) => :plan_cut(parse_cut(span), parse_time(delay))
    (:static, [percent]) => :set_static(parse_chance(percent))
    (:flare, [body]) => :flare(parse_body(body))
    (:list, []) => :list
    (:outlast, []) => :outlast
    (:sky, []) => :sky
    else => fail Problem { message: "usage: {verb.usage}" }
  }

  command
}

fn expected(what: Str, found: Str) -> Problem {
  Problem { message: "expected {what}, but found \"{found}\"" }
}

fn parse_name(word: Str) -> Name {
  if not 1 <= word.size <= max_name_size or word.chars.any(c => c.is_unsafe_to_print()) {
    fail expected("a printable name of 1 to {max_name_size} bytes", word)
  }

  word
}

fn parse_body(word: Str) -> Body {
  Body.from_name(word)
    else fail expected("one of {Body.all.map(body => body.name).join(", ")}", word)
}

fn parse_route(words: [Str]) -> Route {
  if words.has("outlasting") {
    fail Problem { message: "use via or outlasting, but not both" }
  }

  if words.size > max_copies {
    fail Problem { message: "a block has at most {max_copies} copies" }
  }

  words.map(word => parse_body(word))
}

fn parse_time(word: Str) -> Micros {
  units = [("us", 1), ("ms", millisecond), ("s", second), ("m", minute), ("h", hour)]
  amount(word, units) else fail expected("a time such as 250ms, 1.5s, 10m or 2h", word)
}

fn parse_cut(word: Str) -> Micros {
  span = parse_time(word)
  if span == 0 { fail expected("a cut that lasts some time", word) }
  span
}

fn parse_size(word: Str) -> Contents {
  units = [("", 1), ("B", 1), ("kB", 1000), ("MB", 1_000_000)]
  :random_bytes(amount(word, units) else fail expected("a size such as 600, 20kB or 1.5MB", word))
}

fn parse_chance(word: Str) -> Chance {
  if amount(word, [("%", million / 100)]) is some(parts) and parts <= million { return parts }
  fail expected("0% to 100%, with at most four decimals", word)
}

const number_chars = ascii_set("0123456789.")

// Reads a decimal number and its unit. Returns none unless that's a whole number that fits an Int.
fn amount(word: Str, units: [(Str, Int)]) -> Int? {
  end = word.bytes.skip(0, number_chars)
  (_, unit) = try units.first_where(((suffix, _)) => suffix == word[end..])
  (whole, fraction) = word[..end].cut('.')
  total = try (try whole.parse_digits(10)).checked_mul(unit)
  digits = fraction else return total
  total.checked_add(try fraction_of(unit, digits))
}

// Multiplies the unit by the digits after a decimal point, or returns none if that isn't whole.
// This is long multiplication, whose carry stays below the unit however many digits there are.
fn fraction_of(unit: Int, digits: Str) -> Int? {
  if digits.is_empty() { return none }
  var carry = 0
  for digit in reverse digits.bytes {
    column = Int(try digit.to_digit(10)) * unit + carry
    if column % 10 != 0 { return none }
    carry = column / 10
  }

  carry
}
