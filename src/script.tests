fn complaint(source: [u8]) -> Text {
  _ = parse(source) catch mistake { return "{mistake.line_number}: {mistake.message}" }
  "no mistake"
}

test "every command" {
  expect parse("write a 'x # y'") == [:write("a", :text("x # y"), :via(default_route))]
  expect parse("write \"a b\" via via pip pip") == [:write("a b", :text("via"), :via([:pip, :pip]))]
  expect parse("fill a 1.5kB via ochre") == [:write("a", :random_bytes(1500), :via([:ochre]))]
  expect parse("fill a 0") == [:write("a", :random_bytes(0), :via(default_route))]
  expect parse("read a\ndelete b") == [:read("a"), :delete("b")]
  expect parse("wait 0.5h\ncut 7us") == [:wait(30 * minute), :cut(7)]
  expect parse("cut 2m in 250ms") == [:plan_cut(120 * second, 250_000)]
  expect parse("static 0.0001%\nflare thule") == [:set_static(1), :flare(:thule)]
  expect parse("list\noutlast\nsky") == [:list, :outlast, :sky]
}

test "blank lines, comments and what Windows editors add" {
  expect parse("\u{feff}# it's a start\r\n\r\n  list  # what's there\r\n") == [:list]
  expect parse("") == []
}

test "a mistake is reported with its line" {
  expect complaint("list\n\nread") == "3: usage: read NAME"
  expect complaint("write a two words").starts_with("1: usage: write NAME TEXT")
  expect complaint("fill a 1 via") == "1: usage: fill NAME SIZE [via BODY... | outlasting TIME]"
  expect complaint("jump").starts_with("1: expected one of write, fill, read,")
  expect complaint("flare mars")
    == "1: expected one of pip, tallow, ochre, vesper, thule, but found \"mars\""
  expect complaint("write a 'open") == "1: a quote is left open"
  expect complaint([0xff]) == "1: the line isn't UTF-8"
  expect complaint("cut 0s") == "1: expected a cut that lasts some time, but found \"0s\""
}

test "a write may name a cut in place of a route" {
  expect parse("write a b outlasting 2m") == [:write("a", :text("b"), :outlasting(2 * minute))]
  expect parse("fill a 9 outlasting 1us") == [:write("a", :random_bytes(9), :outlasting(1))]
  expect parse("write a outlasting via pip") == [:write("a", :text("outlasting"), :via([:pip]))]
  expect complaint("wait 876000000h\nfill a 1 outlasting 9223372036854775807us") == "no mistake"
  expect complaint("write a hi outlasting 1s\nwrite b hi via thule thule outlasting 1s")
    == "2: use via or outlasting, but not both"

  verb = each("write", "fill")
  expect complaint("{verb} a 1 outlasting 1s via pip").starts_with("1: usage: {verb}")
  expect complaint("{verb} a 1 outlasting").starts_with("1: usage: {verb}")
  expect complaint("{verb} a 1 outlasting 0s").starts_with("1: expected a cut that lasts some time")
}

test "protect names a cut, which doesn't count towards the script's time" {
  expect parse("protect a 1.5s") == [:protect("a", 1_500_000)]
  expect complaint("wait 876000000h\nprotect a 876000000h") == "no mistake"
  expect complaint("protect a") == "1: usage: protect NAME TIME"
  expect complaint("write a hi outlasting 1us\nprotect a 1us\nprotect a 0s")
    == "3: expected a cut that lasts some time, but found \"0s\""
}

test "settle takes no words, and doesn't count towards the script's time" {
  expect parse("settle  # and then cut") == [:settle]
  expect complaint("settle {each("a", "1m", "''")}") == "1: usage: settle"
  expect complaint("settle\nwait 876000000h\nsettle") == "no mistake"
}

test "the limits of the block format" {
  expect complaint("read {"n".repeat(36)}\nfill a 1 via{" pip".repeat(8)}") == "no mistake"
  expect complaint("fill a 1 via{" pip".repeat(9)}") == "1: a block has at most 8 copies"
  name = each("''", "n".repeat(37), "'a\tb'")
  expect complaint("read {name}").starts_with("1: expected a printable name of 1 to 36 bytes")
}

test "numbers that are malformed, inexact or too large" {
  time = each("5", "s", "-1s", "1.s", ".5s", "1.2.3s", "0.5us", "1e3s", "9223372036854775807s")
  expect complaint("wait {time}").starts_with("1: expected a time")
  expect complaint("static 100.0001%").starts_with("1: expected 0% to 100%")
  expect complaint("fill a 1.5").starts_with("1: expected a size")
}

test "an exact number may have many decimals" {
  expect parse("wait 0.25000000000h") == [:wait(15 * minute)]
  expect parse("wait 0.9999999975h") == [:wait(hour - 9)]
  expect parse("fill a 1.50000000000000MB")
    == [:write("a", :random_bytes(1_500_000), :via(default_route))]
  expect parse("static 2.5000000000000000%") == [:set_static(25_000)]
}

test "a number is accepted just when it's whole and fits, however it's padded" (
  start: u64,
  padding: u8,
) {
  unit = each(1, 1000, million / 100, second, minute, hour)

  // Only every ninth microsecond is an exact decimal of an hour. The others are cut short here.
  near = each(i128(start), i128(Int.max_value()) - 4) + each(0..9)
  trillion: i128 = 1_000_000_000_000
  trillionths = near * trillion / unit
  value: Int? = if trillionths * unit == near * trillion { Int.of(near) } else { none }

  decimals = Int(trillionths % trillion).zero_pad(12)
  number = "{trillionths / trillion}.{decimals.trim_end_chars("0")}"
  zeros = "0".repeat(padding)
  units = [("", unit)]
  expect amount(number.trim_suffix("."), units) == value
  expect amount("{zeros}{number}0{zeros}", units) == value
  expect amount("{number}000000000000{zeros}5", units) is none
}

test "the clock can't be overflowed" {
  expect complaint("wait 876000000h") == "no mistake"
  expect complaint("wait 876000000h\ncut 1us")
    == "2: the waits and cuts add up to over 100,000 years"
  expect complaint("cut 9223372036854775807us in 9223372036854775807us").contains("years")
}

test "a damaged script is read or refused, without a panic" (position: u16, bytes: List<u8>) {
  source = "write a 'b c' via pip\nfill d 1.5kB\ncut 1.25s in 3m # e\nstatic 0.5%\n".bytes
  at = Int(position) % source.size
  _ = complaint(concat([source[..at], bytes, source[at + 1..]]))
}
