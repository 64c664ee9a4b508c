// Says why, with a longest gap, no tick waits for longer than that and the longest lateness, unless
// the whole rig is silent.
part of replay

// True if each tick that's still to come would be prompt at `now`.
spec fn has_none_overdue(stream: Stream, log: [Arrival], now: Int) -> Bool {
  every tick: Int {
    (stream.frames.last() is some(last) and tick <= last.tick)
      or is_prompt(
        log,
        stream.settings.max_gap,
        stream.sensors,
        tick_time(stream.settings.rate, tick),
        now,
      )
  }
}

proof fn next_tick_is_prompt(stream: Stream, last_arrival: Int, next: Frame) {
  require has_none_overdue(stream, stream.log, last_arrival), stream.is_next(next.tick)
  require next.time == tick_time(stream.settings.rate, next.tick)
  require next.emitted_at == last_arrival or not stream.is_certain(next.tick, next.emitted_at - 1)
  claim is_prompt(stream.log, stream.settings.max_gap, stream.sensors, next.time, next.emitted_at)
}

// If a later tick were overdue, the next one would be too, and so it would have been emitted.
proof fn none_is_overdue_if_none_is_due(stream: Stream, now: Int) {
  require stream.has_none_due(now - 1)
  require if stream.frames.last() is some(last) {
    last.tick < Int.max_value()
      and has_both_sides(stream.log, tick_time(stream.settings.rate, last.tick))
  }

  claim has_none_overdue(stream, stream.log, now)

  prove every tick: Int {
    (stream.frames.last() is some(last) and tick <= last.tick)
      or is_prompt(
        stream.log,
        stream.settings.max_gap,
        stream.sensors,
        tick_time(stream.settings.rate, tick),
        now,
      )
  } by {
    if stream.frames.last() is some(last) and last.tick + 1 < tick {
      ticks.times_never_repeat(stream.settings.rate, last.tick, last.tick + 1)
    }
  }
}

proof fn none_overdue_after_arrival(fuser: Fuser, stream: Stream, arrival: Arrival) {
  require is_in_step(fuser, stream), fuser.clock == arrival.at
  require has_none_overdue(stream, stream.log, fuser.last_arrival)
  require if fuser.last_arrival < arrival.at { stream.has_none_due(arrival.at - 1) }
  claim has_none_overdue(stream, stream.log + [arrival], arrival.at)

  if fuser.last_arrival < arrival.at { none_is_overdue_if_none_is_due(stream, arrival.at) }
}
