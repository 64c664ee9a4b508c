// Says how a fuser and its stream agree between one step of a replay and the next, and why
// each step keeps them so.
part of replay

spec fn is_in_step(fuser: Fuser, stream: Stream) -> Bool {
  has_same_setup(fuser, stream)
    and has_same_ticks(fuser, stream.frames)
    and has_stamps_in_order(fuser, stream)
    and has_same_samples(fuser.feeds, stream.log)
    and has_same_revisions(fuser, stream.revisions)
    and has_same_poses(fuser.feeds, stream.frames, stream.revisions)
    and has_same_signs(fuser.feeds, stream.frames, stream.revisions)
    and is_certain_unless_reopened(
      fuser.feeds, stream.log, stream.sensors, stream.frames, fuser.clock,
    )
}

spec fn is_certain_unless_reopened(
  feeds: [Feed],
  log: [Arrival],
  sensors: [Sensor],
  frames: [Frame],
  clock: Int,
) -> Bool {
  opaque
  every frame in frames {
    every sensor, feed in feeds {
      feed.is_certain(frame.time, clock - 1) or is_reopened(log, sensors, frame, sensor)
    }
  }
}

spec fn has_same_setup(fuser: Fuser, stream: Stream) -> Bool {
  fuser.settings == stream.settings
    and fuser.feeds.size == stream.sensors.size
    and every sensor in 0..fuser.feeds.size {
      fuser.feeds[sensor].lateness == stream.sensors[sensor].lateness
    }
}

spec fn has_same_ticks(fuser: Fuser, frames: [Frame]) -> Bool {
  frames.size == fuser.next_tick - fuser.first_tick and every position, frame in frames {
    frame.tick == fuser.first_tick + position
      and frame.time == tick_time(fuser.settings.rate, frame.tick)
  }
}

// A tick that was stamped after the last arrival came out as soon as it was certain. A later tick
// can't be certain any sooner.
spec fn has_stamps_in_order(fuser: Fuser, stream: Stream) -> Bool {
  fuser.last_arrival == (stream.log.last()?.at else -ticks.max_time)
    and (every arrival in stream.log { arrival.at <= fuser.last_arrival })
    and (every revision in stream.revisions { revision.emitted_at <= fuser.last_arrival })
    and every frame in stream.frames {
      frame.emitted_at < fuser.clock
        and (frame.emitted_at <= fuser.last_arrival
          or not fuser.is_certain(frame.tick, frame.emitted_at - 1))
    }
}

spec fn has_same_samples(feeds: [Feed], log: [Arrival]) -> Bool {
  opaque
  (every arrival in log { arrival.sensor < feeds.size })
    and every sensor, feed in feeds { is_track_of(feed.track, log, sensor) }
}

spec fn is_track_of(track: Track, log: [Arrival], sensor: Int) -> Bool {
  (every time: Int { track.has(time) == has_sample(log, sensor, time, time) })
    and every sample: Sample {
      if track.holds(sample) { is_current(log, sensor, sample) }
    }
}

spec fn has_same_revisions(fuser: Fuser, revisions: [Revision]) -> Bool {
  every tick: Int { fuser.revision_count(tick) == count_for(tick, revisions) }
}

spec fn has_same_poses(feeds: [Feed], frames: [Frame], revisions: [Revision]) -> Bool {
  opaque
  every frame in frames {
    every sensor, feed in feeds {
      feed.track.gives(frame.time, latest_pose(frame, sensor, revisions))
    }
  }
}

proof fn stamps_never_go_back(fuser: Fuser, stream: Stream, next: Frame) {
  require has_stamps_in_order(fuser, stream)
  require every frame in stream.frames {
    fuser.first_tick <= frame.tick < min(next.tick, fuser.next_tick)
  }

  require fuser.is_certain(next.tick, next.emitted_at), next.emitted_at >= fuser.last_arrival
  claim stream.is_not_past(next.emitted_at)

  // An earlier tick is certain by the time that a later one is.
  prove every frame in stream.frames { frame.emitted_at <= next.emitted_at } by {
    ticks.times_never_repeat(fuser.settings.rate, frame.tick, next.tick)
  }
}

proof fn agree_on_certainty(fuser: Fuser, stream: Stream) {
  require has_same_setup(fuser, stream), has_same_samples(fuser.feeds, stream.log)
  claim every tick: Int, now: Int {
    fuser.is_certain(tick, now) == stream.is_certain(tick, now)
  } by {
    spec time = tick_time(fuser.settings.rate, tick)
    agree_on_both_sides(fuser.feeds, stream.log, time)
    prove every sensor, feed in fuser.feeds {
      feed.is_certain(time, now) == is_settled(
        stream.log,
        stream.settings.max_gap,
        sensor,
        time,
        now - feed.lateness.micros(),
      )
    } by {
      track_has_every_sample(fuser.feeds, stream.log, sensor)
    }
  }
}

proof fn agree_on_both_sides(feeds: [Feed], log: [Arrival], time: Int) {
  require has_same_samples(feeds, log)
  claim is_covered(feeds, time) == has_both_sides(log, time)

  prove every arrival in log {
    arrival.sensor < feeds.size and feeds[arrival.sensor].track.has(arrival.sample.time)
  }
}

proof fn track_has_every_sample(feeds: [Feed], log: [Arrival], sensor: Int) {
  require has_same_samples(feeds, log), 0 <= sensor < feeds.size
  claim is_track_of(feeds[sensor].track, log, sensor)
  claim every arrival in log {
    arrival.sensor != sensor or feeds[sensor].track.has(arrival.sample.time)
  }
}

proof fn agree_on_a_pose(feeds: [Feed], log: [Arrival], sensor: Int, time: Int, pose: Pose?) {
  require has_same_samples(feeds, log), 0 <= sensor < feeds.size
  require feeds[sensor].track.gives(time, pose)
  claim is_row_in(log, feeds[sensor].track.max_gap, sensor, time, pose)

  track_has_every_sample(feeds, log, sensor)
}

proof fn last_rows_match_the_log(fuser: Fuser, stream: Stream) {
  require is_in_step(fuser, stream)
  claim stream.is_up_to_date()

  last_rows_are_signed(fuser, stream.frames, stream.revisions)
  prove every frame in stream.frames {
    every sensor in 0..fuser.feeds.size {
      pose = latest_pose(frame, sensor, stream.revisions)
      is_row_in(stream.log, stream.settings.max_gap, sensor, frame.time, pose)
    }
  } by {
    agree_on_a_pose(
      fuser.feeds,
      stream.log,
      sensor,
      frame.time,
      latest_pose(frame, sensor, stream.revisions),
    )
  }
}

// The log spans the first tick and the last, and so every time between them.
proof fn stream_stays_near_samples(fuser: Fuser, stream: Stream) {
  require is_in_step(fuser, stream)
  require has_no_long_silence(stream.log, stream.settings.max_gap, stream.sensors.size)
  claim stream.crosses_no_long_silence()

  if (stream.frames.first(), stream.frames.last()) is (some(first), some(last)) {
    emitted_tick_is_spanned(fuser, stream, first.tick)
    emitted_tick_is_spanned(fuser, stream, last.tick)
    prove every time in first.time..=last.time {
      is_spanned(stream.log, stream.settings.max_gap, stream.sensors.size, time)
    }
  }
}

proof fn emitted_tick_is_spanned(fuser: Fuser, stream: Stream, tick: Int) {
  require has_same_setup(fuser, stream), has_same_samples(fuser.feeds, stream.log)
  require fuser.first_tick <= tick < fuser.next_tick
  claim is_spanned(
    stream.log,
    stream.settings.max_gap,
    stream.sensors.size,
    tick_time(fuser.settings.rate, tick),
  )
}

// Emitting a tick changes only the curves.
proof fn tracks_stay_in_step(
  earlier: [Feed],
  later: [Feed],
  stream: Stream,
  clock: Int,
  tick: Int,
) {
  require are_same_but_at(earlier, later, tick)
  require has_same_samples(earlier, stream.log),
    has_same_poses(earlier, stream.frames, stream.revisions)
  require is_certain_unless_reopened(earlier, stream.log, stream.sensors, stream.frames, clock)
  claim has_same_samples(later, stream.log)
    and has_same_poses(later, stream.frames, stream.revisions)
  claim is_certain_unless_reopened(later, stream.log, stream.sensors, stream.frames, clock)
}

proof fn poses_after_tick(feeds: [Feed], frames: [Frame], revisions: [Revision], next: Frame) {
  require has_same_poses(feeds, frames, revisions), count_for(next.tick, revisions) == 0
  require next.poses.size == feeds.size
  require every sensor, feed in feeds { feed.track.gives(next.time, next.poses[sensor]) }
  claim has_same_poses(feeds, frames + [next], revisions)

  prove every sensor in 0..feeds.size { latest_pose(next, sensor, revisions) == next.poses[sensor] }
}

proof fn others_leave_it_alone(frame: Frame, sensor: Int, earlier: [Revision], later: [Revision]) {
  require every revision in later { revision.tick != frame.tick or revision.sensor != sensor }
  claim latest_pose(frame, sensor, earlier + later) == latest_pose(frame, sensor, earlier)

  if later.size > 0 {
    others_leave_it_alone(frame, sensor, earlier, later[..later.size - 1])
  }
}

proof fn samples_after_arrival(earlier: [Feed], later: [Feed], log: [Arrival], arrival: Arrival) {
  require has_same_samples(earlier, log), are_same_but_for(earlier, later, arrival.sensor)
  require later[arrival.sensor].track.is_with(earlier[arrival.sensor].track, arrival.sample)
  claim has_same_samples(later, log + [arrival])
}

// `batch` is the revisions that one sample causes, and `past` is those before it.
proof fn poses_after_revisions(
  earlier: [Feed],
  later: [Feed],
  sensor: Int,
  frames: [Frame],
  past: [Revision],
  batch: [Revision],
) {
  require has_same_poses(earlier, frames, past), are_same_but_for(earlier, later, sensor)
  require every revision in batch { revision.sensor == sensor }
  require every frame in frames {
    every revision in batch {
      revision.tick != frame.tick or later[sensor].track.gives(frame.time, revision.pose)
    }
  }

  require every frame in frames {
    batch.any(revision => revision.tick == frame.tick)
      or later[sensor].track.is_unchanged_at(earlier[sensor].track, frame.time)
  }

  claim has_same_poses(later, frames, past + batch)

  prove every frame in frames {
    every other, feed in later {
      feed.track.gives(frame.time, latest_pose(frame, other, past + batch))
    }
  } by {
    if other == sensor and batch.any(revision => revision.tick == frame.tick) {
      latest_is_revised(frame, sensor, past, batch)
    } else {
      others_leave_it_alone(frame, other, past, batch)
    }
  }
}

proof fn latest_is_revised(frame: Frame, sensor: Int, earlier: [Revision], later: [Revision]) {
  require any revision in later { revision.tick == frame.tick and revision.sensor == sensor }
  claim any revision in later {
    revision.tick == frame.tick and latest_pose(frame, sensor, earlier + later) == revision.pose
  }

  last = later[later.size - 1]
  if last.tick != frame.tick or last.sensor != sensor {
    latest_is_revised(frame, sensor, earlier, later[..later.size - 1])
  }
}

// `done` is the revisions that the same sample has already caused, which were for other ticks.
proof fn is_a_change(
  feeds: [Feed],
  frames: [Frame],
  past: [Revision],
  done: [Revision],
  position: Int,
  revision: Revision,
) {
  require has_same_poses(feeds, frames, past),
    0 <= position < frames.size,
    revision.sensor < feeds.size
  require every each in done { each.tick != frames[position].tick }
  require frames[position].time == revision.time
  require not feeds[revision.sensor].track.gives(revision.time, revision.pose)
  claim latest_pose(frames[position], revision.sensor, past + done) != revision.pose
}

proof fn waiting_keeps_ticks_certain(feeds: [Feed], stream: Stream, clock: Int, later: Int) {
  require is_certain_unless_reopened(feeds, stream.log, stream.sensors, stream.frames, clock),
    clock <= later
  claim is_certain_unless_reopened(feeds, stream.log, stream.sensors, stream.frames, later)
}

proof fn new_tick_is_certain(feeds: [Feed], stream: Stream, clock: Int, next: Frame) {
  require is_certain_unless_reopened(feeds, stream.log, stream.sensors, stream.frames, clock)
  require next.emitted_at < clock,
    every feed in feeds { feed.is_certain(next.time, next.emitted_at) }
  claim is_certain_unless_reopened(feeds, stream.log, stream.sensors, stream.frames + [next], clock)
}

proof fn only_late_samples_reopen(
  earlier: [Feed],
  later: [Feed],
  stream: Stream,
  arrival: Arrival,
) {
  require is_certain_unless_reopened(earlier, stream.log, stream.sensors, stream.frames, arrival.at)
  require are_same_but_for(earlier, later, arrival.sensor)
  require every frame in stream.frames { frame.emitted_at < arrival.at }
  require every time: Int {
    later[arrival.sensor].is_certain(time, arrival.at - 1)
      or not earlier[arrival.sensor].is_certain(time, arrival.at - 1)
      or (stream.is_late(arrival) and arrival.sample.time < time)
  }

  claim is_certain_unless_reopened(
    later,
    stream.log + [arrival],
    stream.sensors,
    stream.frames,
    arrival.at,
  )
}

proof fn uncertain_tick_was_reopened(
  feeds: [Feed],
  stream: Stream,
  arrival: Arrival,
  position: Int,
) {
  require is_certain_unless_reopened(feeds, stream.log, stream.sensors, stream.frames, arrival.at)
  require 0 <= position < stream.frames.size, arrival.sensor < feeds.size
  claim feeds[arrival.sensor].is_certain(stream.frames[position].time, arrival.at - 1)
    or is_reopened(stream.log + [arrival], stream.sensors, stream.frames[position], arrival.sensor)
}
