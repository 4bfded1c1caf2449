// Runs a script's commands in the world, and tells what happened.
import crc
import parallel
import random
import ./clock { Micros, exact_seconds, stopwatch }
import ./events { Happening }
import ./frame { Name }
import ./lookahead { Chance }
import ./names { Names }
import ./outlast_table
import ./reports
import ./script { Command, Contents, Routing }
import ./seating { Route, route_guarantee }
import ./settling { max_settling, shared_guarantee }
import ./sky { Body }
import ./world { Interrupted, World, WriteFailure }

pub type Narrator { pub readonly world: World, filler: random.Rng, names: Names = Names() }

pub fn Narrator.new(seed: u64) -> Narrator {
  Narrator { world: World(seed), filler: random.stream(seed, 1) }
}

const batch_bytes = 32 * 1024
const batch_echoes = 8_000_000

// Runs the first few of these commands, and returns how many. Meanwhile, other cores search the
// static for the commands after those.
pub fn Narrator.run_some(edit self, commands: [Command], edit output: List<u8>) -> Int {
  search = @world.noise.plan_search() else return @run_batch(commands, edit output)
  (count, findings) =
    parallel.both_complete(() => @run_batch(commands, edit output), () => search.run())
  @world.noise.add_findings(findings)
  count
}

fn Narrator.run_batch(edit self, commands: [Command], edit output: List<u8>) -> Int {
  caught = @world.tally.caught
  for count, command in commands {
    is_full = output.size >= batch_bytes or @world.tally.caught - caught >= batch_echoes
    if count > 0 and (is_full or command.may_be_slow()) { return count }
    @run(command, edit output)
  }

  commands.size
}

// Adds the lines to print: what happened meanwhile, and then the command's own answer.
pub fn Narrator.run(edit self, command: Command, edit output: List<u8>) {
  match command {
    :write(name, contents, routing) => @write(name, contents, routing, edit output)
    :read(name) => @say(@read(name), edit output)
    :protect(name, span) => @say(@protect(name, span), edit output)
    :delete(name) => @say(@delete(name), edit output)
    :wait(span) => {
      @world.wait(span)
      @tell_events(edit output)
    }
    :settle => @say(@settle(), edit output)
    :cut(span) => {
      @world.cut(span)
      @tell_events(edit output)
    }
    :plan_cut(span, delay) => @say(@plan_cut(span, delay), edit output)
    :set_static(chance) => @say(@set_static(chance), edit output)
    :flare(body) => @say(@flare(body), edit output)
    :list => @say(@list(), edit output)
    :outlast => @outlast(edit output)
    :sky => @say(titled("the sky", reports.sky_table(@world)), edit output)
  }
}

// Adds a line at the present time, after the events that led up to it.
fn Narrator.say(edit self, message: Str, edit output: List<u8>) {
  @tell_events(edit output)
  output.extend(line(@world.now, message))
}

fn Narrator.tell_events(edit self, edit output: List<u8>) {
  for event in @world.take_events() { output.extend(line(event.time, describe(event.what))) }
}

pub fn Narrator.summary(self) -> Text {
  tally = @world.tally
  caught = "{counted(tally.caught, "echo", "echoes")} caught, {tally.garbled.with_commas()} garbled"
  missed = "{tally.missed.with_commas()} missed in the dark"
  line(@world.now, "end: {caught}, {missed}, {counted(tally.replaced, "copy", "copies")} replaced")
}

fn Narrator.write(
  edit self,
  name: Name,
  contents: Contents,
  routing: Routing,
  edit output: List<u8>,
) {
  {
    // The room is found first, so that no memory goes on a file that's far too large.
    file_size = match contents {
      :text(text) => text.size
      :random_bytes(size) => size
    }

    route = match routing {
      :via(named) => named
      :outlasting(span) => @world.choose_route(file_size, span)
    }

    @world.make_room(route, file_size)

    bytes = match contents {
      :text(text) => copy text.bytes
      :random_bytes(size) => @filler.bytes(size)
    }

    guarantee =
      @world.write(name, bytes, route, if routing is :outlasting(span) { span } else { none })
    @names.add(name)
    @say("wrote {receipt(name, route, bytes)}", edit output)
    if routing is :via(_) and shortfall(name, route, guarantee) is some(warning) {
      @say(warning, edit output)
    }
  } catch failure {
    match failure {
      Interrupted(_) => {
        @names.add(name)  // even if the write was still waiting to begin
        @say("the cut interrupted the write of {name}", edit output)
      }
      WriteFailure(reason) => @say(refusal(name, reason), edit output)
    }
  }
}

// Warns if a write was staggered for less than nine tenths of what its route can give.
fn shortfall(name: Name, route: Route, given: Micros) -> Text? {
  usual = route_guarantee(route)
  if given * 10 >= usual * 9 { return none }
  "{name} is staggered for only {exact_seconds(given)}, though its route can give {exact_seconds(usual)}"
}

fn receipt(name: Name, route: Route, bytes: [u8]) -> Text {
  "{name} via {route.map(body => body.name).join(" ")}: {fingerprint(bytes)}"
}

fn refusal(name: Name, reason: WriteFailure) -> Text {
  match reason {
    :no_room(short) => {
      needed = counted(short.needed, "slot", "slots")
      "no room for {name}: it needs {needed} on {short.body.name}, which has {short.free.with_commas()} free"
    }
    :no_route(span, longest) => {
      why = match longest {
        some(most) => "the most that one body can give is {exact_seconds(most)}"
        none => "no body has room for two copies"
      }

      "can't make {name} outlast {exact_seconds(span)}: {why}"
    }
  }
}

fn Narrator.read(edit self, name: Name) -> Text {
  answer = @world.read(name) catch Interrupted(_) {
    return "the cut interrupted the read of {name}"
  }

  :contents(bytes) = answer else return "can't read {name}: {@why_unreadable(name)}"
  if bytes.utf8() is some(text) and not text.chars.any(c => c.is_unsafe_to_print()) {
    return "read {name}: {fingerprint(bytes)}: \"{text}\""
  }

  "read {name}: {fingerprint(bytes)}"
}

fn Narrator.why_unreadable(self, name: Name) -> Str {
  if @names.has(name) { "it's lost" } else { "no such file" }
}

fn Narrator.protect(edit self, name: Name, span: Micros) -> Text {
  protection = @world.protect(name, span) catch failure {
    return match failure {
      Interrupted(_) => "the cut interrupted the protection of {name}"
      WriteFailure(reason) => refusal(name, reason)
    }
  }

  match protection {
    :unreadable => "can't protect {name}: {@why_unreadable(name)}"
    :already_staggered(missing) => {
      but = if missing == 0 { "" } else { ", but is missing {counted(missing, "copy", "copies")}" }
      "{name} is already staggered for cuts of {exact_seconds(span)}{but}"
    }
    :rewritten(bytes, route) => "protected {receipt(name, route, bytes)}"
  }
}

fn Narrator.delete(edit self, name: Name) -> Text {
  if not @names.has(name) { return "can't delete {name}: no such file" }
  _ = @world.delete(name) catch Interrupted(_) { return "the cut interrupted the delete of {name}" }
  @names.remove(name)
  "deleted {name}"
}

fn Narrator.settle(edit self) -> Text {
  is_settled = @world.settle() catch Interrupted(_) { return "the cut interrupted the settling" }
  if not is_settled { return "not settled after {exact_seconds(max_settling)}" }

  known = @world.station.directory
  span = shared_guarantee(known, @world.store) else return "settled, with no files"
  files = counted(known.live_count(), "file that outlasts", "files that outlast")
  "settled, with {files} any cut of {exact_seconds(span)}"
}

fn Narrator.plan_cut(edit self, span: Micros, delay: Micros) -> Text {
  @world.plan_cut(span, delay)
  "a cut of {exact_seconds(span)} is coming at {stopwatch(@world.now + delay)}"
}

fn Narrator.set_static(edit self, chance: Chance) -> Text {
  @world.set_static(chance)
  "static garbles {chance.with_commas()} in a million echoes"
}

fn Narrator.flare(edit self, body: Body) -> Text {
  @world.flare(body)
  count = @world.paths.to(body).echo_count()
  "a flare garbles {counted(count, "echo", "echoes")} on the path to {body.name}"
}

fn Narrator.list(self) -> Text {
  note = if @world.station.is_listening() { ", which it's still rebuilding" } else { "" }
  titled("the station's directory{note}", reports.directory_table(@world))
}

fn Narrator.outlast(edit self, edit output: List<u8>) {
  title = "the longest cut that each file outlasts"
  if @names.is_empty() { return @say(titled(title, "no files"), edit output) }
  @say("{title}:", edit output)
  @names.sort()
  outlast_table.add_rows(edit output, @world, @names.all, margin)
}

fn describe(happening: Happening) -> Text {
  match happening {
    :power_off => "POWER OFF"
    :power_on(missed) => "POWER ON, after {counted(missed, "echo", "echoes")} arrived in the dark"
    :rebuilt(files) => "directory rebuilt, with {counted(files, "whole file", "whole files")}"
    :replenished(copies) => "replenished {counted(copies, "copy", "copies")}"
    :lost(name) => "{name} is lost: it has a block with no copy left"
  }
}

fn line(time: Micros, message: Str) -> Text { "{stopwatch(time)}  {message}\n" }

const margin: Text = " ".repeat(15)

// Indents a table to line up under its title.
fn titled(title: Str, rows: Str) -> Text {
  "{title}:" + rows.lines().map(row => "\n{margin}{row}").join("")
}

fn counted(count: Int, one: Str, many: Str) -> Text {
  "{count.with_commas()} {if count == 1 { one } else { many }}"
}

// Lets a reader compare what was written with what was read.
fn fingerprint(bytes: [u8]) -> Text {
  "{counted(bytes.size, "byte", "bytes")}, CRC {crc.crc32(0, bytes).hex(8)}"
}
