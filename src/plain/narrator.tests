// Runs a script's commands in the world, and tells what happened.
import crc
import random
import ../clock { Micros, exact_seconds, stopwatch }
import ../events { Happening }
import ./frame { Name }
import ./outlast { intact_echoes, survey, worst_endurance }
import ./reports
import ../script { Command, Contents, Routing }
import ./world { Interrupted, World, WriteFailure }

pub type Narrator {
  world: World,
  filler: random.Rng,
  // The files that should exist. This only tells "lost" from "no such file", and the station never
  // sees it.
  names: Set<Text> = Set(),
}

pub fn Narrator.new(seed: u64) -> Narrator {
  Narrator { world: World(seed), filler: random.stream(seed, 1) }
}

// Returns the lines to print: what happened meanwhile, and then the command's own outcome.
pub fn Narrator.run(edit self, command: Command) -> Text {
  outcome = @perform(command)
  var output = ""
  for event in @world.take_events() { output.add(line(event.time, describe(event.what))) }
  if outcome is some(message) { output.add(line(@world.now, message)) }
  output
}

pub fn Narrator.summary(self) -> Text {
  tally = @world.tally
  caught = "{counted(tally.caught, "echo", "echoes")} caught, {tally.garbled.with_commas()} garbled"
  missed = "{tally.missed.with_commas()} missed in the dark"
  line(@world.now, "end: {caught}, {missed}, {counted(tally.replaced, "copy", "copies")} replaced")
}

fn Narrator.perform(edit self, command: Command) -> Text? {
  match command {
    :write(name, contents, routing) => return @write(name, contents, routing)
    :read(name) => return @read(name)
    :protect(name, span) => return @protect(name, span)
    :delete(name) => return @delete(name)
    :wait(span) => @world.wait(span)
    :settle => return @settle()
    :cut(span) => @world.cut(span)
    :plan_cut(span, delay) => {
      @world.plan_cut(span, delay)
      return "a cut of {exact_seconds(span)} is coming at {stopwatch(@world.now + delay)}"
    }
    :set_static(chance) => {
      @world.set_static(chance)
      return "static garbles {chance.with_commas()} in a million echoes"
    }
    :flare(body) => {
      @world.flare(body)
      count = @world.paths[Int(body)].echoes.size
      return "a flare garbles {counted(count, "echo", "echoes")} on the path to {body.name}"
    }
    :list => {
      note = if @world.station.is_listening() { ", which it's still rebuilding" } else { "" }
      return titled("the station's directory{note}", reports.directory_table(@world))
    }
    :outlast => {
      rows = reports.outlast_table(@world, @names.keys().sorted())
      return titled("the longest cut that each file outlasts", rows)
    }
    :sky => return titled("the sky", reports.sky_table(@world))
  }

  none
}

fn Narrator.write(edit self, name: Name, contents: Contents, routing: Routing) -> Text {
  {
    // The room is found first, so that no memory goes on a file that's far too large.
    file_size = match contents {
      :text(text) => text.size
      :random_bytes(size) => size
    }

    route = match routing {
      :via(named) => named
      :outlasting(span) => @world.choose_route(file_size, span)
    }

    @world.make_room(route, file_size)

    bytes = match contents {
      :text(text) => copy text.bytes
      :random_bytes(size) => @filler.bytes(size)
    }

    @names.add(name)
    given = @world.write(name, bytes, route, if routing is :outlasting(span) { span } else { none })
    wrote = "wrote {name} via {route.map(body => body.name).join(" ")}: {fingerprint(bytes)}"
    if routing is :outlasting(_) { return wrote }

    var first = World()
    _ = first.write(name, "x", route, none)
    usual = survey(first)[name].always_outlasts()
    if given * 10 >= usual * 9 { return wrote }
    warning = "only {exact_seconds(given)}, though its route can give {exact_seconds(usual)}"
    "{wrote}\n{stopwatch(@world.now)}  {name} is staggered for {warning}"
  } catch failure {
    match failure {
      Interrupted(_) => {
        @names.add(name)
        "the cut interrupted the write of {name}"
      }
      WriteFailure(:no_room(short)) => {
        needed = counted(short.needed, "slot", "slots")
        "no room for {name}: it needs {needed} on {short.body.name}, which has {short.free.with_commas()} free"
      }
      WriteFailure(:no_route(span, longest)) => cant_outlast(name, span, longest)
    }
  }
}

fn cant_outlast(name: Name, span: Micros, longest: Micros) -> Text {
  start = "can't make {name} outlast {exact_seconds(span)}"
  if longest == 0 { return "{start}: no body has room for two copies" }
  "{start}: the most that one body can give is {exact_seconds(longest)}"
}

fn Narrator.read(edit self, name: Name) -> Text {
  answer = @world.read(name) catch Interrupted(_) {
    return "the cut interrupted the read of {name}"
  }

  :contents(bytes) = answer else {
    return "can't read {name}: {if @names.has(name) { "it's lost" } else { "no such file" }}"
  }

  if bytes.utf8() is some(text) and not text.chars.any(c => c.is_unsafe_to_print()) {
    return "read {name}: {fingerprint(bytes)}: \"{text}\""
  }

  "read {name}: {fingerprint(bytes)}"
}

fn Narrator.protect(edit self, name: Name, span: Micros) -> Text {
  {
    :contents(bytes) = @world.read(name) else {
      return "can't protect {name}: {if @names.has(name) { "it's lost" } else { "no such file" }}"
    }

    for version in @world.station.directory.versions(name) {
      entry = @world.station.directory.entry(version) else panic("it's listed")
      berths = entry.berths()
      copies = berths.size / frame.block_count(bytes.size)
      if not entry.is_retired and berths.chunks(copies).all(own => worst_endurance(own) >= span) {
        answer = "{name} is already staggered for cuts of {exact_seconds(span)}"
        missing = berths.size - intact_echoes(@world, version)
        if missing == 0 { return answer }
        return "{answer}, but is missing {counted(missing, "copy", "copies")}"
      }
    }

    route = @world.choose_route(bytes.size, span)
    _ = @world.write(name, bytes, route, span)
    "protected {name} via {route.map(body => body.name).join(" ")}: {fingerprint(bytes)}"
  } catch failure {
    match failure {
      Interrupted(_) => "the cut interrupted the protection of {name}"
      WriteFailure(:no_room(_)) => panic("a route that's chosen has room")
      WriteFailure(:no_route(_, longest)) => cant_outlast(name, span, longest)
    }
  }
}

fn Narrator.delete(edit self, name: Name) -> Text {
  if not @names.has(name) { return "can't delete {name}: no such file" }
  _ = @world.delete(name) catch Interrupted(_) { return "the cut interrupted the delete of {name}" }
  _ = @names.swap_remove(name)
  "deleted {name}"
}

fn Narrator.settle(edit self) -> Text {
  @world.settle() catch Interrupted(_) { return "the cut interrupted the settling" }
  if not @world.is_settled() { return "not settled after 600s" }

  var files = 0, spans = List<Micros>()
  for _, entry in @world.station.directory.entries {
    if entry.is_retired { continue }
    files += 1
    berths = entry.berths()
    copies = berths.size / frame.block_count(entry.label.size)
    for own in berths.chunks(copies) { spans.push(worst_endurance(own)) }
  }

  time = exact_seconds(spans.min() else return "settled, with no files")
  if files == 1 {
    return "settled, with 1 file that outlasts any cut of {time}"
  }

  "settled, with {files.with_commas()} files that outlast any cut of {time}"
}

fn describe(happening: Happening) -> Text {
  match happening {
    :power_off => "POWER OFF"
    :power_on(missed) => "POWER ON, after {counted(missed, "echo", "echoes")} arrived in the dark"
    :rebuilt(files) => "directory rebuilt, with {counted(files, "whole file", "whole files")}"
    :replenished(copies) => "replenished {counted(copies, "copy", "copies")}"
    :lost(name) => "{name} is lost: it has a block with no copy left"
  }
}

fn line(time: Micros, message: Str) -> Text { "{stopwatch(time)}  {message}\n" }

// Indents a table to line up under its title.
fn titled(title: Str, rows: Str) -> Text {
  "{title}:" + rows.lines().map(row => "\n{" ".repeat(15)}{row}").join("")
}

fn counted(count: Int, one: Str, many: Str) -> Text {
  "{count.with_commas()} {if count == 1 { one } else { many }}"
}

// Lets a reader compare what was written with what was read.
fn fingerprint(bytes: [u8]) -> Text {
  "{counted(bytes.size, "byte", "bytes")}, CRC {crc.crc32(0, bytes).hex(8)}"
}
