// Sample files and summaries of the sky, for the tests that call a world's commands directly.
import ../clock { Micros }
import ../events { Happening }
import ../seating { Route }
import ../sky { Body, longest_trip }
import ../world { Answer, World }
import ./echoes

pub const usual_route: Route = [:pip, :vesper, :thule]

pub fn pattern(size: Int) -> List<u8> { List.filled_by(size, i => u8(i % 251)) }

pub fn holds(text: Str) -> Answer { :contents(copy text.bytes) }

pub fn echo_counts(world: World) -> List<Int> { world.paths.all.map(path => path.echo_count()) }

pub fn happenings(edit world: World) -> List<Happening> {
  world.take_events().map(event => event.what)
}

// When each path's echoes come home, within the timetable's cycle.
pub fn dues(world: World) -> List<List<Micros>> {
  Body.all.map(body => echoes.on_path(world, body).map(echo => echo.due % longest_trip))
}
