// Tries real cuts on a copy of a world, for other tests.
import ../clock { Micros }
import ../world { World }

// Returns what a read gives after a cut of `span` that starts in `delay`, with no more static.
pub fn read_after_cut(take world: World, name: Str, delay: Micros, span: Micros) -> List<u8>? {
  world.set_static(0)
  world.wait(delay)
  if span > 0 { world.cut(span) }
  if world.read(name) is :contents(contents) { contents } else { none }
}
