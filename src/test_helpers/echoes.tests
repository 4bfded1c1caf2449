// Lists the echoes in flight, for other tests.
import ../clock { Micros }
import ../sky { Body }
import ../world { World }

pub data Echo { body: Body, due: Micros, frame: List<u8>, is_garbled: Bool }

// These read the frame's bytes for themselves, so that they share no mistake with frame.stet.
pub fn Echo.version(self) -> u64 { @frame.load_le64(0) }

pub fn Echo.block_count(self) -> Int { max((Int(@frame.load_le32(8)) + 255) / 256, 1) }

pub fn Echo.block_index(self) -> u16 { @frame.load_le16(12) }

pub fn Echo.name(self) -> [u8] { @frame[40..][..@frame[15]] }

// Returns them in order of arrival.
pub fn on_path(world: World, body: Body) -> List<Echo> {
  path = world.paths.to(body)
  var found = List<Echo>(), time = world.now
  while path.next_due(time) is some(due) and due <= world.now + body.round_trip {
    frame = world.store.frame(body.berth_at(due)).bytes[..]
    found.push(Echo { body, due, frame, is_garbled: path.is_garbled(due) })
    time = due
  }

  found
}

pub fn in_flight(world: World) -> List<Echo> { Body.all.flat_map(body => on_path(world, body)) }
