// Asks what `outlast` would show, for other tests.
import ../clock { Micros }
import ../outlast { Outlook, survey }
import ../world { World }

// Returns the outlook for each file in the store that isn't lost.
pub fn outlooks(world: World) -> Map<Text, Outlook> {
  var names = Set<Text>(), found = Map<Text, Outlook>()
  for batch in world.store.batches { names.add(world.store.pool.frame(batch.frames[0]).name()) }
  for at, outlook in survey(world, names) { found[names.key_at(at)] = outlook else continue }
  found
}

// The longest cut that a file outlasts whenever it starts, or 0 if it's lost.
pub fn any_time_figure(world: World, name: Str) -> Micros {
  outlooks(world).get(name)?.any_time else 0
}
