// Compares the world with plain models that share none of its code, on generated scripts.
import ./clock { second }
import ./test_helpers/echoes
import ./seating { Route }
import ./sky { Body }
import ./world { Answer, Interrupted, World }

// Times are multiples of half a second, or of 10 ms to land among one file's blocks, so that echoes
// often arrive at the very edge of a cut.
type Span { halves: Halves, ticks: Ticks }
type Halves = Int where 0 <= it <= 500
type Ticks = Int where 0 <= it <= 6

fn Span.micros(self) -> Int { max(@halves * second / 2 + @ticks * 10_000, 1) }

// One copy of one block, as the rules describe it: no bytes, no queues and no directory.
data Copy {
  block: Int,
  body: Body,
  turn: Int,  // when its slot next passes the station
  is_aloft: Bool = true,
  has_spare: Bool = false,
}

type Model { copies: List<Copy>, now: Int }

// Starts from the echoes of a file that has just been written.
fn Model.of(world: World) -> Model {
  copies = echoes.in_flight(world)
    .map(echo => Copy { block: echo.block_index(), body: echo.body, turn: echo.due })

  Model { copies, now: world.now }
}

fn Model.wait(edit self, span: Int) {
  end = @now + span
  while @copies.map(c => c.turn).min() is some(time) and time <= end {
    var heard = List<Int>()
    for edit c in @copies {
      if c.turn != time { continue }
      if c.is_aloft { heard.push(c.block) }
      c.is_aloft = c.is_aloft or c.has_spare
      c.has_spare = false
      c.turn += c.body.round_trip
    }

    for edit c in @copies {
      if heard.has(c.block) and not c.is_aloft { c.has_spare = true }
    }
  }

  @now = end
}

fn Model.cut(edit self, span: Int) {
  @now += span
  for edit c in @copies {
    c.has_spare = false
    while c.turn < @now {
      c.is_aloft = false
      c.turn += c.body.round_trip
    }
  }

  @wait(0)
}

fn Model.is_whole(self) -> Bool {
  @copies.all(
    c => @copies.any(other => other.block == c.block and (other.is_aloft or other.has_spare))
  )
}

fn Model.dues(self) -> List<(Int, Int)> {
  @copies.filter(c => c.is_aloft).map(c => (Int(c.body), c.turn)).sorted()
}

fn dues(world: World) -> List<(Int, Int)> {
  echoes.in_flight(world).map(echo => (Int(echo.body), echo.due)).sorted()
}

type Weather = wait(Span) | cut(Span)
type FileSize = Int where 0 <= it <= 800

test "through any series of cuts, the same echoes survive and are replenished as in the model" (
  route: Route,
  size: FileSize,
  steps: List<Weather>,
) {
  contents = List.filled_by(size, i => u8(i % 251))
  var world = World()
  world.write("a", contents, route)
  var model = Model.of(world)
  expect model.copies.size == route.size * max((size + 255) / 256, 1)
  for step in steps {
    match step {
      :wait(span) => {
        world.wait(span.micros())
        model.wait(span.micros())
      }
      :cut(span) => {
        world.cut(span.micros())
        model.cut(span.micros())
      }
    }

    if not model.is_whole() { break }
    expect dues(world) == model.dues()
  }

  expect world.read("a") == if model.is_whole() { Answer.contents(contents) } else { :nothing }
  world.wait(480 * second)
  expect dues(world).size == if model.is_whole() { model.copies.size } else { 0 }
}

type File = a | b

table Static | chance: Int {
  clear      | 0
  light      | 20_000
  heavy      | 400_000
}

type Step =
  | write(File, FileSize, Route)
  | read(File)
  | delete(File)
  | wait(Span)
  | cut(Span)
  | plan_cut(Span, Span)
  | set_static(Static)
  | flare(Body)

// Whether each block of some version of the file has an intact echo in flight.
fn is_whole_in_flight(world: World, file: File) -> Bool {
  var unseen = Map<u64, Set<Int>>()
  for echo in echoes.in_flight(world) {
    if echo.is_garbled or echo.name() != file.name.bytes { continue }
    edit blocks =
      unseen.get_or_insert(echo.version(), Set.of(List.filled_by(echo.block_count(), i => i)))
    _ = blocks.swap_remove(echo.block_index())
  }

  unseen.any((_, blocks) => blocks.is_empty())
}

// `allowed` has the contents that a read may give. It has several only after an interrupted write.
fn check_read(edit world: World, file: File, edit allowed: List<List<u8>>, is_clear: Bool) {
  was_whole = is_whole_in_flight(world, file)
  answer = world.read(file.name) catch Interrupted(_) { return }
  match answer {
    :contents(contents) => {
      expect allowed.has(contents)
      allowed = [contents]
    }
    :nothing => {
      expect not (was_whole and is_clear)
      allowed = []
    }
  }
}

fn check_script(seed: u64, steps: [Step]) {
  var world = World(seed), allowed = List.filled(2, List<List<u8>>()), is_clear = true
  for number, step in steps {
    {
      match step {
        :write(file, size, route) => {
          contents = List.filled_by(size, i => u8.wrap(number + i / 7))
          allowed[Int(file)].push(contents)
          world.write(file.name, contents, route)
          allowed[Int(file)] = [contents]
        }
        :read(file) => check_read(edit world, file, edit allowed[Int(file)], is_clear)
        :delete(file) => {
          _ = world.delete(file.name)
          allowed[Int(file)] = []
        }
        :wait(span) => world.wait(span.micros())
        :cut(span) => world.cut(span.micros())
        :plan_cut(span, delay) => world.plan_cut(span.micros(), delay.micros())
        :set_static(level) => {
          world.set_static(level.chance)
          is_clear = level is :clear
        }
        :flare(body) => world.flare(body)
      }
    } catch Interrupted(_) {}
  }

  // When all is calm again, each file has all of its copies or none, and nothing else is left.
  world.set_static(0)
  world.wait(1500 * second)
  var copies = 0
  for file in File.all {
    check_read(edit world, file, edit allowed[Int(file)], true)
    for version in world.station.directory.versions(file.name) {
      copies += world.station.directory.entry(version)?.copies_wanted() else 0
    }
  }

  expect dues(world).size == copies
}

test "a read never gives garbled, mixed or outdated data, and finds a file that's there" (
  seed: u64,
  steps: List<Step>,
) {
  check_script(seed, steps)
}

// Generated lists seldom line up an overwrite, a cut that interrupts it and further cuts.
test "the same, where overwrites are interrupted" (
  seed: u64,
  rounds: List<(FileSize, Route, Span, Span, Step)>,
) {
  var steps: List<Step> = [:write(:a, 600, [:thule, :thule, :thule])]
  for (size, route, span, delay, then) in rounds.first_items(6) {
    steps.extend([:plan_cut(span, delay), :write(:a, size, route), then, :read(:a)])
  }

  check_script(seed, steps)
}
