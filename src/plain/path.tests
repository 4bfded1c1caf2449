// The frames in flight between the station and one body. This is physics, and knows nothing of
// files.
import ../clock { Micros }
import ../sky { Body, frame_size }

pub data Echo { due: Micros, frame: List<u8> }

pub type Path {
  pub readonly body: Body,
  pub readonly echoes: Deque<Echo> = Deque(),  // in order of arrival
  pub readonly free_at: Micros = 0,            // when the transmitter finishes its last frame
  slot_time: Micros,                           // the body's, kept to save a division for each echo
  garbled_until: Micros = -1,
}

pub fn Path.new(body: Body) -> Path { Path { body, slot_time: body.slot_time() } }

pub fn Path.next_due(self) -> Micros? { @echoes.first()?.due }

// The previous frame must have left, and every echo that's due must have been received.
pub fn Path.send(edit self, now: Micros, take frame: List<u8>) {
  require frame.size == frame_size, now >= @free_at
  require @echoes.is_empty() or @echoes[0].due > now

  @echoes.push_back(Echo { due: now + @body.round_trip, frame })
  @free_at = now + @slot_time
}

// Takes the next echo off the path, if it's home by now.
pub fn Path.receive(edit self, now: Micros) -> Echo? {
  if try @next_due() > now { return none }
  @echoes.pop_front()
}

// A flare garbles everything that's now in flight, and nothing that's sent later.
pub fn Path.flare(edit self, now: Micros) { @garbled_until = now + @body.round_trip }

pub fn Path.is_garbled(self, echo: Echo) -> Bool { echo.due <= @garbled_until }
