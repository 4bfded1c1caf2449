// Generates scripts, for other tests.
import sim
import ../sky { Body }

pub fn any_body() -> Str { sim.one_of(Body.all).name }

// Most times are multiples of a slot, so that echoes often arrive just as a command or a cut ends.
pub fn any_time() -> Text {
  match Sim.below(6) {
    0 => "{1 + Sim.below(100_000)}us"
    1 => "{10 * (1 + Sim.below(20))}ms"
    2 | 3 => "{500 * (1 + Sim.below(30))}ms"
    else => "{2500 * (1 + Sim.below(110))}ms"
  }
}

fn any_route() -> Text {
  List.filled_by(1 + Sim.below(sim.one_of([3, 8])), _ => any_body()).join(" ")
}

pub fn any_fill(name: Str) -> Text {
  size = Sim.below(sim.one_of([300, 3000]))
  if Sim.below(4) == 0 { return "fill {name} {size}" }
  "fill {name} {size} via {any_route()}"
}

pub fn any_command(name: Str) -> Text {
  match Sim.below(20) {
    0..=4 => any_fill(name)
    5 | 6 => "read {name}"
    7 => "delete {name}"
    8..=10 => "wait {any_time()}"
    11 | 12 => "cut {any_time()}"
    13 | 14 => "cut {any_time()} in {any_time()}"
    15 => "static {sim.one_of(["0", "0.01", "0.3", "2", "10", "50"])}%"
    16 => "flare {any_body()}"
    17 => "list\nsky"
    else => "outlast"
  }
}

// An overwrite that's cut short, and then damage while the station may be hearing both versions.
pub fn any_torn_overwrite(name: Str) -> Text {
  cut = "cut {sim.one_of(["1us", "1s", any_time()])} in {any_time()}"
  "{any_fill(name)}\n{cut}\n{any_fill(name)}\nwait {any_time()}\nflare {any_body()}"
}

pub fn any_reads_around_choice(name: Str) -> Text {
  "{any_damage_around_choice(name)}\nread {name}\nread {name}"
}

// The second overwrite may be torn while the versions that the first left are still in flight.
pub fn any_settling_around_choice(name: Str) -> Text {
  again = "cut 1us in {sim.one_of(["30ms", "1s"])}\n{any_frail_fill(name)}\n"
  "{any_damage_around_choice(name)}\n{sim.one_of(["", "", again])}settle"
}

// An overwrite that's cut short, and damage to either version. It may end before the station
// chooses between the versions or after, and perhaps after a second cut.
fn any_damage_around_choice(name: Str) -> Text {
  var lines: List<Text> = ["static 0%", any_frail_fill(name)]
  lines.push("cut {sim.one_of(["1us", "1s"])} in {sim.one_of(["30ms", "1s", any_time()])}")
  lines.push(any_frail_fill(name))
  lines.push("wait {sim.one_of(["200s", "235s", "239s", "240s", any_time()])}")
  for _ in 0..1 + Sim.below(5) { lines.push(any_damage()) }
  lines.join("\n")
}

// A command that harms echoes, or lets the station notice the harm.
pub fn any_damage() -> Text {
  match Sim.below(10) {
    0..=3 => "flare {any_body()}"
    4..=6 => "static {sim.one_of(["10", "30", "50"])}%"
    7 | 8 => "wait {any_time()}"
    else => "cut 1us"
  }
}

// A file with so few copies that damage often destroys it.
fn any_frail_fill(name: Str) -> Text {
  route = List.filled_by(sim.one_of([1, 1, 2, 3]), _ => any_body()).join(" ")
  "fill {name} {Sim.below(sim.one_of([257, 800]))} via {route}"
}

// An overwrite that's cut short before all of its blocks have left. Another file follows it into
// the berths that it never used, and a second cut has the station listen to both.
pub fn any_reuse_of_berths(name: Str, other: Str) -> Text {
  route = any_route()
  torn = "cut 1us in {250 * (1 + Sim.below(80))}us\nfill {name} {Sim.below(3000)} via {route}"
  heir = "fill {other} {Sim.below(6000)} via {route}"
  "{any_fill(name)}\n{torn}\n{heir}\ncut 1us\nwait {any_time()}\nwait {any_time()}"
}

// Writes this many files, and then has commands about any of them.
pub fn many_files(file_count: Int, command_count: Int) -> Text {
  fills = List.filled_by(file_count, number => any_fill("f{number}"))
  commands = List.filled_by(command_count, _ => any_command("f{Sim.below(file_count)}"))
  (fills + commands).join("\n") + "\nlist\noutlast\nwait 9m\nlist"
}

// Leaves few free slots or none on these paths, so that writes are refused, wait for room or take
// the berths that others have just left.
pub fn crowded_sky(bodies: [Body], command_count: Int) -> Text {
  var lines = List<Text>(), names: List<Text> = ["a", "b", "c"]
  for body in bodies {
    var free = body.slot_count() - sim.one_of([0, 4, 40])
    for part in reverse 0..3 {
      copies = sim.one_of([1, 2, 4])
      blocks = if part == 0 { free / copies } else { 4 + 4 * Sim.below(free / 8 / copies) }
      route = List.filled(copies, body.name).join(" ")
      names.push("{body.name}{part}")
      lines.push("fill {body.name}{part} {256 * blocks} via {route}")
      free -= blocks * copies
    }
  }

  for _ in 0..command_count {
    name = sim.one_of(names)
    body = sim.one_of(bodies).name
    lines.push(match Sim.below(4) {
      0 => "fill {name} {Sim.below(sim.one_of([600, 6000, 600_000]))} via {body} {any_body()}"
      else => any_command(name)
    })
  }

  lines.join("\n") + "\nlist\noutlast\nsky"
}

// Often just what some route gives in an empty sky, or a microsecond more.
pub fn any_span() -> Int {
  copies = 2 + Sim.below(7)
  best = sim.one_of(Body.all).round_trip * (copies - 1) / copies
  sim.one_of([best, best + 1, 1 + Sim.below(best), 100_000_000 + Sim.below(120_000_000)])
}

pub fn any_staggering(name: Str) -> Text {
  if Sim.below(2) == 0 { return "protect {name} {any_span()}us" }
  "fill {name} {Sim.below(sim.one_of([300, 3000]))} outlasting {any_span()}us"
}

// Commands about two files, of which many have the station choose a route.
pub fn staggered_files(command_count: Int) -> Text {
  commands = List.filled_by(command_count, _ => {
    name = sim.one_of(["a", "b"])
    if Sim.below(2) == 0 { any_staggering(name) } else { any_command(name) }
  })

  "{any_fill("a")}\n{commands.join("\n")}"
}

// Takes stretches of thule's path, with gaps between them, which spoils the usual staggering.
pub fn patchy_thule() -> Text {
  var lines = List<Text>()
  for number in 0..2 + Sim.below(7) {
    lines.push("fill patch{number} {256 * (1 + Sim.below(2500))} via thule")
    lines.push("wait {20 * Sim.below(sim.one_of([4, 30, 1500]))}ms")
  }

  lines.join("\n")
}

// Adds `settle` after some of a script's lines, and at its end.
pub fn with_settling(source: Str) -> Text {
  var text = ""
  for line in source.lines() {
    text.add(if Sim.below(4) == 0 { "{line}\nsettle\n" } else { "{line}\n" })
  }

  text + "settle"
}

// A script that settles after cuts, flares, static and overwrites that were cut short.
pub fn settled_files() -> Text {
  scenes = List.filled_by(12, _ => {
    name = sim.one_of(["a", "b", "c"])
    match Sim.below(6) {
      0 => any_torn_overwrite(name)
      1 => any_staggering(name)
      else => any_command(name)
    }
  })

  with_settling("{any_fill("a")}\n{scenes.join("\n")}")
}
