// Says how a fuser and its stream agree between one step of a replay and the next.
part of replay

spec fn is_in_step(fuser: Fuser, stream: Stream) -> Bool {
  has_same_setup(fuser, stream)
    and has_same_ticks(fuser, stream)
    and has_stamps_in_order(fuser, stream)
    and has_same_samples(fuser, stream)
    and has_same_revisions(fuser, stream)
}

spec fn has_same_setup(fuser: Fuser, stream: Stream) -> Bool {
  fuser.rate == stream.rate
    and fuser.feeds.size == stream.sensors.size
    and every sensor in 0..fuser.feeds.size {
      fuser.feeds[sensor].lateness == stream.sensors[sensor].lateness
    }
}

spec fn has_same_samples(fuser: Fuser, stream: Stream) -> Bool {
  fuser.last_arrival == (stream.log.last()?.at else -ticks.max_time)
    and every sensor, feed in fuser.feeds {
      every time: Int {
        feed.track.has(time) == stream.has_sample(sensor, time, time)
      }
    }
}

spec fn has_same_ticks(fuser: Fuser, stream: Stream) -> Bool {
  stream.frames.size == fuser.next_tick - fuser.first_tick
    and every position, frame in stream.frames {
      frame.tick == fuser.first_tick + position and frame.time == tick_time(fuser.rate, frame.tick)
    }
}

spec fn has_same_revisions(fuser: Fuser, stream: Stream) -> Bool {
  every tick: Int { fuser.revision_count(tick) == stream.revision_count(tick) }
}

// A tick that was stamped after the last arrival came out as soon as it was certain. A later tick
// can't be certain any sooner.
spec fn has_stamps_in_order(fuser: Fuser, stream: Stream) -> Bool {
  (every arrival in stream.log { arrival.at <= fuser.last_arrival })
    and (every revision in stream.revisions { revision.emitted_at <= fuser.last_arrival })
    and every frame in stream.frames {
      frame.emitted_at < fuser.clock
        and (frame.emitted_at <= fuser.last_arrival
          or not fuser.is_certain(frame.tick, frame.emitted_at - 1))
    }
}

proof fn stamps_never_go_back(fuser: Fuser, stream: Stream, next: Frame) {
  require has_stamps_in_order(fuser, stream)
  require every frame in stream.frames {
    fuser.first_tick <= frame.tick < min(next.tick, fuser.next_tick)
  }

  require fuser.is_certain(next.tick, next.emitted_at), next.emitted_at >= fuser.last_arrival
  claim stream.is_not_past(next.emitted_at)

  prove every frame in stream.frames { frame.emitted_at <= next.emitted_at } by {
    ticks.times_never_repeat(fuser.rate, frame.tick, next.tick)
    prove fuser.is_certain(frame.tick, next.emitted_at)
  }
}

proof fn agree_on_certainty(fuser: Fuser, stream: Stream) {
  require has_same_setup(fuser, stream), has_same_samples(fuser, stream)
  claim every tick: Int, now: Int {
    fuser.is_certain(tick, now) == stream.is_certain(tick, now)
  } by {
    prove every sensor, feed in fuser.feeds {
      feed.is_certain(tick_time(fuser.rate, tick), now)
        == (stream.has_sample(sensor, -ticks.max_time, tick_time(fuser.rate, tick))
          and stream.has_sample(sensor, tick_time(fuser.rate, tick), now - feed.lateness.micros()))
    } by {
      agree_on_a_sensor(feed, stream, sensor, tick_time(fuser.rate, tick), now)
    }
  }
}

proof fn agree_on_a_sensor(feed: Feed, stream: Stream, sensor: Int, time: Int, now: Int) {
  require every other: Int {
    feed.track.has(other) == stream.has_sample(sensor, other, other)
  }

  claim feed.is_certain(time, now)
    == (stream.has_sample(sensor, -ticks.max_time, time)
      and stream.has_sample(sensor, time, now - feed.lateness.micros()))

  prove every arrival in stream.log {
    arrival.sensor != sensor or feed.track.has(arrival.sample.time)
  }
}
