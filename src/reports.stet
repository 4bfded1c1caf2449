// The tables that `sky` and `list` print.
import unicode { format_table }
import ./clock { exact_seconds }
import ./directory { Entry }
import ./sky { Body }
import ./world { World }
import ./frame

pub fn sky_table(world: World) -> Text {
  var rows: List<List<Text>> = [["body", "kind", "round trip", "bandwidth", "slots", "in flight"]]
  for path in world.paths.all {
    body = path.body
    rows.push([
      body.name,
      body.kind,
      exact_seconds(body.round_trip),
      "{(body.bytes_per_second / 1000).with_commas()} kB/s",
      body.slot_count().with_commas(),
      path.echo_count().with_commas(),
    ])
  }

  format_table(rows, [:left, :left, :right, :right, :right, :right])
}

// What the station believes, which may lag behind the sky.
pub fn directory_table(world: World) -> Text {
  known = world.station.directory
  var rows: List<List<Text>> = [["file", "bytes", "blocks", "copies", "state"]]
  for name in known.names() {
    for version in known.versions_in_order(name) {
      entry = known.entry(version) else panic("every listed version has an entry")
      aloft = world.station.copies_aloft(entry)
      rows.push([
        name,
        Int(entry.label.size).with_commas(),
        frame.block_count(entry.label.size).with_commas(),
        "{aloft.with_commas()} of {entry.copies_wanted().with_commas()}",
        state(entry, aloft, world.station.is_listening()),
      ])
    }
  }

  if rows.size == 1 { "no files\n" } else { format_table(rows, [:left, :right, :right, :right]) }
}

fn state(entry: Entry, aloft: Int, is_listening: Bool) -> Str {
  if entry.is_retired() { return "being cleared away" }
  if aloft == entry.copies_wanted() { return "complete" }
  if is_listening { "listening for more" } else { "short of copies" }
}
