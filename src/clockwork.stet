// The world's clock, which jumps from each event to the next and goes through the cuts. The
// commands run it by `run_until`, `run_to_milestone` and `advance`, and it knows nothing of them.
part of world

data Cut { start: Micros, end: Micros }

fn starts_sooner(a: Cut, b: Cut) -> Bool { a.start < b.start }

fn World.next_cut(self) -> Micros { @cuts.peek()?.start else never_due }

// Goes through the next cut, and any that overlap it. An echo that's due at the very moment that
// the power fails or returns is caught.
fn World.black_out(edit self) {
  // The dark lasts from the start of the cut until the station restarts.
  claim Paths.black_out.calls.size == 1
  claim before Paths.black_out(_, start, end) {
    (old @cuts).peek() is some(cut)
      and start == cut.start
      and end >= cut.end
      and any Station.restart(_, power_on) returned _ { power_on == end }
  }

  first = @cuts.pop(starts_sooner) else panic("the station only waits for what's on its way")
  @events.push(Event { time: first.start, what: :power_off })
  @now = first.end
  while @next_cut() < @now and @cuts.pop(starts_sooner) is some(cut) { @now = max(@now, cut.end) }
  @station.restart(@now)

  missed = @paths.black_out(first.start, @now)
  @tally.missed += missed
  @events.push(Event { time: @now, what: :power_on(missed) })
  @handle(@now)
}

fn World.run_until(edit self, end: Micros) {
  limit = min(end, @next_cut())
  while @now < limit { @advance(limit) }
  if @next_cut() <= end {
    @black_out()
    fail Interrupted {}
  }
}

fn World.run_to_milestone(edit self) {
  seen = @station.milestones
  limit = @next_cut()
  while @station.milestones == seen {
    if @now == limit {
      @black_out()
      fail Interrupted {}
    }

    @advance(limit)
  }
}

// Moves the clock on, at most to `limit` or the next milestone. It glides as far as it can, and
// then handles the next instant in full if an echo is garbled there.
fn World.advance(edit self, limit: Micros) {
  claim @now <= limit

  first_event = @next_event()
  calm = @calm_until(@horizon(first_event, limit))
  seen = @station.milestones
  @glide(first_event, calm.end, calm.echoes)
  if calm.is_garbling_next and @now < limit and @station.milestones == seen { @handle(@now + 1) }
}

// Returns how far one glide could go if nothing were garbled.
//
// A glide counts echoes as if the paths stayed as they are now. From `first_event` on, the station
// may drop an echo or send a spare, and the count is wrong once that berth comes round again. The
// soonest that can be is the shortest trip later, so the glide stops a microsecond before.
inline fn World.horizon(self, first_event: Micros, limit: Micros) -> Micros {
  claim result <= limit, result < never_due

  var end = min(limit, @station.next_review())
  if first_event < end { end = min(end, first_event + shortest_trip - 1) }
  if end == never_due { panic("the station only waits for what's on its way") }
  end
}

// The time from now to `end`, in which `echoes` come home and none of them is garbled.
data Calm { end: Micros, echoes: Int, is_garbling_next: Bool }

// Returns the calm that lasts until `horizon`, or until just before a flare or static garbles an
// echo that's coming home.
inline fn World.calm_until(edit self, horizon: Micros) -> Calm {
  claim result.end <= horizon, @now == old @now
  claim every path in @paths.all { path.is_clear(@now, result.end) }

  flared = @paths.next_garbled(@now)
  end = min(horizon, flared - 1)
  from = Count { time: @now, echoes: traffic.echoes_by(@paths, @now) }
  to = Count { time: end, echoes: traffic.echoes_by(@paths, end) }
  quiet = @noise.quiet_run(to.echoes - from.echoes)
  if from.echoes + quiet >= to.echoes {
    return Calm { end, echoes: to.echoes - from.echoes, is_garbling_next: end + 1 == flared }
  }

  last_quiet = traffic.last_before(@paths, from.echoes + quiet, from, to)
  Calm { end: last_quiet.time, echoes: last_quiet.echoes - from.echoes, is_garbling_next: true }
}

// When the station next has an echo to hear or a spare to send.
inline fn World.next_event(self) -> Micros {
  var time = @station.next_event()
  power_on = @station.listening_since() else return time
  for path in @paths.all {
    if path.next_due(@now) is some(due) and due < power_on + path.body.round_trip {
      time = min(time, due)
    }
  }

  time
}

// Moves the clock to `end`, or to a milestone before that, through a time in which no echo is
// garbled. `echoes` come home by `end`, and those that the station isn't watching for are only
// counted.
//
// The spares are sent after all of the echoes have been heard. That's the same as doing both in
// order, so long as none could be home again by `end`.
fn World.glide(edit self, first_event: Micros, end: Micros, echoes: Int) {
  proved require end < never_due

  // No echo that a flare has garbled is counted as relayed.
  proved require every path in @paths.all { path.is_clear(@now, end) }

  claim @now <= end

  seen = @station.milestones
  dial = Dial(min(first_event - 1, end))
  var stop = end, dropped = 0
  loop {
    invariant stop <= end

    (berth, turn) = @station.watched.first()
    if turn > stop { break }
    if @paths.has_echo(berth) and not @station.hear(turn, berth, @store.echo(berth, @paths), dial) {
      @paths.drop(berth)
      dropped += 1
    }

    @station.watched.pass(berth.body, turn)
    if @station.milestones != seen { stop = turn }
  }

  if @station.listening_since() is some(power_on) { @deliver_first_echoes(power_on, stop, dial) }

  caught = if stop == end {
    echoes
  } else {
    traffic.echoes_by(@paths, stop) - traffic.echoes_by(@paths, @now) + dropped
  }

  @tally.caught += caught
  @noise.pass(caught)
  @finish(stop)
}

// Delivers the echoes by `end` that are the first in their berths since the power came on.
fn World.deliver_first_echoes(edit self, power_on: Micros, end: Micros, dial: Dial) {
  for path in @paths.all {
    for run in path.body.runs(dial.now, min(end, power_on + path.body.round_trip - 1)) {
      if run.first == run.after { continue }
      var slot = path.first_from(run.first)
      while slot < run.after {
        berth = Berth(path.body, slot)
        due = run.trip_start + berth.first_turn()
        prove due == berth.next_turn(dial.now)
        echo = @store.echo(berth, @paths)
        @station.hear_first(due, berth, echo, dial, other => @paths.has_echo(other))
        slot = path.first_from(slot + 1)
      }
    }
  }
}

// Handles all that happens at one instant.
fn World.handle(edit self, now: Micros) {
  claim @now == now

  @now = now
  for body in Body.all {
    berth = body.berth_at(now)
    if now % body.slot_time() == 0 and @paths.has_echo(berth) { @catch_echo(berth) }
    @station.watched.pass(body, now)
  }

  @finish(now)
}

// Sends the spares whose turn has come, once the echoes up to this time have been heard.
fn World.finish(edit self, now: Micros) {
  @now = now
  @tally.replaced += @station.send_spares(now, berth => @paths.send(berth))
  @station.review(now, edit @events)
}

fn World.catch_echo(edit self, berth: Berth) {
  proved require berth.is_turn(@now), @paths.carry(berth)

  // Nothing with a wrong checksum is relayed, and the station doesn't hear what it says.
  claim if Noise.garble called { not @paths.carry(berth) }
  claim Noise.garble never called or Station.hear never called
  claim if (old @paths).to(berth.body).is_garbled(old @now) { Noise.garble called }
  claim Noise.garble called or not Noise.strikes returned true

  echo = @store.echo(berth, @paths)
  @tally.caught += 1
  if @paths.to(berth.body).is_garbled(@now) or @noise.strikes() {
    var bytes = copy echo.bytes
    @noise.garble(edit bytes)
    if frame.is_intact(bytes) { panic("a CRC-64 catches any burst of up to 64 bits") }
    @tally.garbled += 1
    @station.hear_garbled(@now, berth, edit @events)
    @paths.drop(berth)
  } else if not @station.hear(@now, berth, echo, Dial(@now - 1)) {
    @paths.drop(berth)
  }
}
