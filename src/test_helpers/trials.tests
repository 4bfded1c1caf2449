// Tries real cuts on a copy of a world, for other tests.
import sim
import ../clock { Micros }
import ../sky { longest_trip }
import ../world { World }

// Returns what a read gives after a cut of `span` that starts in `delay`, with no more static.
pub fn read_after_cut(take world: World, name: Str, delay: Micros, span: Micros) -> List<u8>? {
  world.set_static(0)
  world.wait(delay)
  if span > 0 { world.cut(span) }
  if world.read(name) is :contents(contents) { contents } else { none }
}

// The contents of one version of a file, from the store.
pub fn contents_of(world: World, version: u64) -> List<u8> {
  batch = world.store.batches.first_where(batch => batch.version == version)
    else panic("a version that has an outlook is stored")
  batch.frames.flat_map(id => copy world.store.pool.frame(id).block())
}

// The files that the station will have once all is calm, if the power stays on.
pub fn survivors(take world: World) -> List<Text> {
  world.set_static(0)
  world.wait(3 * longest_trip)
  world.station.directory.names()
}

// The worst moments for a cut are just before a copy comes home. Returns the wait for one of them.
pub fn any_bad_delay(world: World, name: Str) -> Micros {
  entry = world.station.directory.live_entry(name) else panic("the file is kept")
  berth = sim.one_of(entry.berths()) else panic("its blocks are placed")
  berth.next_turn(world.now) - 1 - world.now
}
