// The tables that `sky`, `list` and `outlast` print.
import unicode { format_table }
import ../clock { Micros, exact_seconds, second }
import ./directory { Entry }
import ./outlast { Flock, survey }
import ../sky { Body, longest_trip }
import ./world { World }
import ./frame

pub fn sky_table(world: World) -> Text {
  var rows: List<List<Text>> = [["body", "kind", "round trip", "bandwidth", "slots", "in flight"]]
  for path in world.paths {
    body = path.body
    rows.push([
      body.name,
      body.kind,
      exact_seconds(body.round_trip),
      "{(body.bytes_per_second / 1000).with_commas()} kB/s",
      body.slot_count().with_commas(),
      path.echoes.size.with_commas(),
    ])
  }

  format_table(rows, [:left, :left, :right, :right, :right, :right])
}

// What the station believes, which may lag behind the sky.
pub fn directory_table(world: World) -> Text {
  known = world.station.directory
  var rows: List<List<Text>> = [["file", "bytes", "blocks", "copies", "state"]]
  for name in known.names() {
    for version in known.versions(name) {
      entry = known.entry(version) else panic("every listed version has an entry")
      rows.push([
        name,
        Int(entry.label.size).with_commas(),
        frame.block_count(entry.label.size).with_commas(),
        "{entry.copies_aloft.with_commas()} of {entry.copies_wanted.with_commas()}",
        state(entry, world.station.is_listening()),
      ])
    }
  }

  if rows.size == 1 { "no files\n" } else { format_table(rows, [:left, :right, :right, :right]) }
}

fn state(entry: Entry, is_listening: Bool) -> Str {
  if entry.is_retired { return "being cleared away" }
  if entry.copies_aloft == entry.copies_wanted { return "complete" }
  if is_listening { "listening for more" } else { "short of copies" }
}

// Has a row for each of these names.
pub fn outlast_table(world: World, names: [Text]) -> Text {
  if names.is_empty() { return "no files\n" }
  flocks = survey(world)
  var rows: List<List<Text>> = [
    ["file", "echoes", "any time", "right now", "over the next 4 minutes (█ is 240s)"],
  ]
  for name in names {
    flock = flocks.get(name) else {
      rows.push([name, "", "lost", "lost"])
      continue
    }

    rows.push([
      name,
      flock.echo_count().with_commas(),
      exact_seconds(flock.always_outlasts()),
      exact_seconds(flock.outlasts_from(world.now)),
      forecast(flock, world.now),
    ])
  }

  format_table(rows, [:left, :right, :right, :right])
}

const forecast_step = 6 * second
const bars: List<Text> = [".", "▁", "▂", "▃", "▄", "▅", "▆", "▇", "█"]

// Has a bar for each starting time. Its height is the whole half minutes that are outlasted.
fn forecast(flock: Flock, now: Micros) -> Text {
  var chart = ""
  for delay in 0..longest_trip by forecast_step {
    span = flock.outlasts_from(now + delay)
    chart.add(if span == 0 { " " } else { bars[span / (30 * second)] })
  }

  chart
}
