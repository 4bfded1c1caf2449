// The frames in flight between the station and one body. This is physics, and knows nothing of
// files.
import ./clock { Micros, second }
import ./sky { Body, frame_size }

pub data Echo { due: Micros, frame: List<u8> }

pub type Path {
  pub readonly body: Body,
  pub readonly echoes: Deque<Echo> = Deque(),  // in order of arrival
  pub readonly free_at: Micros = 0,            // when the transmitter finishes its last frame
  slot_time: Micros,                           // the body's, kept to save a division for each echo
  garbled_until: Micros = -1,
}
  claim @slot_time == @body.slot_time()
  // The bytes in flight never exceed the delay times the bandwidth.
  claim @echoes.size * frame_size * second <= @body.round_trip * @body.bytes_per_second
  // Each echo leaves time for itself and for all those behind it.
  claim every i in 0..@echoes.size {
    @echoes[i].due + (@echoes.size - i) * @slot_time <= @free_at + @body.round_trip
  }

pub fn Path.new(body: Body) -> Path { Path { body, slot_time: body.slot_time() } }

pub fn Path.next_due(self) -> Micros? { @echoes.first()?.due }

// The previous frame must have left, and every echo that's due must have been received.
pub fn Path.send(edit self, now: Micros, take frame: List<u8>) {
  require frame.size == frame_size, now >= @free_at
  require @echoes.is_empty() or @echoes[0].due > now

  // The transmitter is busy for as long as the bandwidth demands.
  claim (@free_at - now) * @body.bytes_per_second == frame_size * second
  claim @echoes.size == old @echoes.size + 1
  claim @echoes[@echoes.size - 1].due == now + @body.round_trip

  @echoes.push_back(Echo { due: now + @body.round_trip, frame })
  @free_at = now + @slot_time
}

// Takes the next echo off the path, if it's home by now.
pub fn Path.receive(edit self, now: Micros) -> Echo? {
  claim if result is some(echo) { echo.due <= now }

  if try @next_due() > now { return none }
  spec before = @echoes
  echo = @echoes.pop_front()
  prove every i in 0..@echoes.size {
    @echoes[i].due == before[i + 1].due
      and (@echoes.size - i) * @slot_time == (before.size - (i + 1)) * @slot_time
  }

  echo
}

// A flare garbles everything that's now in flight, and nothing that's sent later.
pub fn Path.flare(edit self, now: Micros) { @garbled_until = now + @body.round_trip }

pub fn Path.is_garbled(self, echo: Echo) -> Bool { echo.due <= @garbled_until }

// A full sky doesn't fit in the processor's cache, so this fetches a frame before it's needed.
pub fn Path.prefetch(self) {
  echo = @echoes.get(2) else return
  for at in 0..frame_size + 63 by 64 { echo.frame.prefetch(min(at, frame_size - 1)) }
}
