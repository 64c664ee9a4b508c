// The rules of the stream as a whole, in terms of the log alone. Every arrival and every event goes
// through a method here, and its caller has to prove that the rules allow it.
import ./fuser { Frame, Revision }
import ./orientation { Pose }
import ./replay { Arrival, Event, Sensor }
import ./settings { Settings }
import ./ticks { tick_time }
import ./track { MaxGap, Sample, is_bridged, is_interpolated }

// What has been taken in and passed on so far. Only proofs keep the lists, so they cost nothing.
pub type Stream {
  pub readonly settings: Settings,
  pub readonly sensors: ProofOnly<List<Sensor>>,
  pub readonly log: ProofOnly<List<Arrival>> = proof_only([]),
  pub readonly frames: ProofOnly<List<Frame>> = proof_only([]),
  pub readonly revisions: ProofOnly<List<Revision>> = proof_only([]),
}
  claim every method { @settings == old @settings and @sensors == old @sensors }

pub fn Stream.new(settings: Settings, sensors: [Sensor]) -> Stream {
  Stream { settings, sensors: proof_only(sensors) }
}

pub fn Stream.take_in(edit self, arrival: Arrival) {
  // Everything that arrives in one microsecond comes before that microsecond's ticks.
  proved require @is_not_past(arrival.at)
  proved require every frame in @frames { frame.emitted_at < arrival.at }

  // Time doesn't move on while a tick is held back.
  proved require if every earlier in @log { earlier.at < arrival.at } {
    @has_none_due(arrival.at - 1)
  }

  // The sample before this one has revised every tick that it changed.
  proved require @is_up_to_date()

  @log = proof_only(@log + [arrival])
}

pub fn Stream.emit<E>(edit self, take frame: Frame, handle: fn(Event) fails E) {
  // No tick is skipped or repeated.
  proved require @is_next(frame.tick) and frame.time == tick_time(@settings.rate, frame.tick)
  proved require @is_not_past(frame.emitted_at)

  // It's certain, and the stream couldn't have started with an earlier one.
  proved require @is_certain(frame.tick, frame.emitted_at)
  proved require every tick: Int { tick >= frame.tick or not @is_due(tick, frame.emitted_at) }

  // It's stamped with the moment that an arrival, or the end of a promise, made it certain.
  proved require (@log.last() is some(last) and last.at == frame.emitted_at)
    or not @is_certain(frame.tick, frame.emitted_at - 1)

  // With a longest gap, no sensor can hold it up for long.
  proved require is_prompt(@log, @settings.max_gap, @sensors, frame.time, frame.emitted_at)

  proved require frame.poses.size == @sensors.size
  proved require every sensor, pose in frame.poses {
    is_row_in(@log, @settings.max_gap, sensor, frame.time, pose)
  }

  proved require every sensor, pose in frame.poses {
    is_signed_in(@frames, @revisions, @settings.is_continuous, sensor, frame.tick, pose)
  }

  // With no longest gap, no row is empty.
  proved require @settings.max_gap is not none or every pose in frame.poses { pose is not none }

  @frames = proof_only(@frames + [frame])
  handle(:emitted(frame))
}

pub fn Stream.revise<E>(edit self, revision: Revision, handle: fn(Event) fails E) {
  // It names an emitted tick, changes that tick's pose, and carries its next number.
  proved require any frame in @frames {
    frame.tick == revision.tick
      and frame.time == revision.time
      and latest_pose(frame, revision.sensor, @revisions) != revision.pose
  }

  proved require revision.number == count_for(revision.tick, @revisions) + 1
  proved require is_row_in(@log, @settings.max_gap, revision.sensor, revision.time, revision.pose)
  proved require is_signed_in(
    @frames, @revisions, @settings.is_continuous, revision.sensor, revision.tick, revision.pose,
  )

  // It comes from the sample that has just arrived. Either that's late, or it's on the later side
  // of a tick that has had a late sample on its earlier side since it was emitted.
  proved require @log.last() is some(cause)
    and cause.at == revision.emitted_at
    and cause.sensor == revision.sensor
    and (@is_late(cause)
      or (@settings.max_gap is not none
        and revision.time < cause.sample.time
        and any frame in @frames {
          frame.tick == revision.tick and is_reopened(@log, @sensors, frame, revision.sensor)
        }))

  proved require @is_not_past(revision.emitted_at)

  // A sensor that keeps its promise is never revised.
  proved require any arrival in @log { arrival.sensor == revision.sensor and @is_late(arrival) }

  @revisions = proof_only(@revisions + [revision])
  handle(:revised(revision))
}

// True if nothing so far has arrived, or been stamped, after `now`.
pub spec fn Stream.is_not_past(self, now: Int) -> Bool {
  (every arrival in @log { arrival.at <= now })
    and (every frame in @frames { frame.emitted_at <= now })
    and every revision in @revisions { revision.emitted_at <= now }
}

pub spec fn Stream.is_next(self, tick: Int) -> Bool {
  if @frames.last() is some(last) { tick == last.tick + 1 } else { true }
}

// True if the rig has a sample on each side of the tick, and once `now` has passed, only a late
// sample could change one of its rows.
pub spec fn Stream.is_certain(self, tick: Int, now: Int) -> Bool {
  time = tick_time(@settings.rate, tick)
  has_both_sides(@log, time) and every position, sensor in @sensors {
    is_settled(@log, @settings.max_gap, position, time, now - sensor.lateness.micros())
  }
}

pub spec fn has_both_sides(log: [Arrival], time: Int) -> Bool {
  (any arrival in log { arrival.sample.time <= time })
    and any arrival in log { arrival.sample.time >= time }
}

// True if the log reaches far enough on both sides of `time` for a stream to get there. With no
// longest gap, each sensor has to.
pub spec fn is_spanned(log: [Arrival], max_gap: MaxGap?, sensor_count: Int, time: Int) -> Bool {
  has_both_sides(log, time)
    and (max_gap is not none or every sensor in 0..sensor_count {
      has_sample(log, sensor, -ticks.max_time, time)
        and has_sample(log, sensor, time, ticks.max_time)
    })
}

// True if the rig's samples on either side of `time` are at most an hour apart, or at most the
// longest gap.
pub spec fn is_near_samples(log: [Arrival], max_gap: MaxGap?, time: Int) -> Bool {
  any before in log {
    any after in log {
      apart = after.sample.time - before.sample.time
      before.sample.time <= time <= after.sample.time
        and (apart <= 3_600_000_000 or (max_gap is some(gap) and apart <= gap.micros()))
    }
  }
}

pub spec fn has_no_long_silence(log: [Arrival], max_gap: MaxGap?, sensor_count: Int) -> Bool {
  opaque
  every time: Int {
    if is_spanned(log, max_gap, sensor_count, time) { is_near_samples(log, max_gap, time) }
  }
}

// True if the stream is never in a long silence, at its ticks or between them.
pub spec fn Stream.crosses_no_long_silence(self) -> Bool {
  (some(first), some(last)) = (@frames.first(), @frames.last()) else return true
  every time in first.time..=last.time { is_near_samples(@log, @settings.max_gap, time) }
}

// True if no sample with an event time after `horizon` could change the sensor's row at `time`.
// Either its next sample is no later than that, or its previous one is too far back to reach past
// it. With no longest gap, it needs a sample on each side.
pub spec fn is_settled(
  log: [Arrival],
  max_gap: MaxGap?,
  sensor: Int,
  time: Int,
  horizon: Int,
) -> Bool {
  if max_gap is some(gap) {
    time <= horizon
      and (has_sample(log, sensor, time, horizon)
        or not has_sample(log, sensor, horizon - gap.micros() + 1, time))
  } else {
    has_sample(log, sensor, -ticks.max_time, time) and has_sample(log, sensor, time, horizon)
  }
}

// True if `now` is within the longest gap plus the longest lateness of `time`, or else the rig had
// no sample on one side of `time` until `now`.
pub spec fn is_prompt(
  log: [Arrival],
  max_gap: MaxGap?,
  sensors: [Sensor],
  time: Int,
  now: Int,
) -> Bool {
  opaque
  gap = max_gap else return true
  (any sensor in sensors { now - time <= gap.micros() + sensor.lateness.micros() })
    or (every arrival in log { arrival.at >= now or arrival.sample.time > time })
    or every arrival in log { arrival.at >= now or arrival.sample.time < time }
}

pub spec fn Stream.is_due(self, tick: Int, now: Int) -> Bool {
  @is_next(tick) and @is_certain(tick, now)
}

pub spec fn Stream.has_none_due(self, now: Int) -> Bool {
  every tick: Int { not @is_due(tick, now) }
}

pub spec fn Stream.is_late(self, arrival: Arrival) -> Bool {
  @sensors.get(arrival.sensor) is some(sensor)
    and arrival.at - arrival.sample.time > sensor.lateness.micros()
}

// True if the sensor has sent a late sample on the earlier side of the tick, since it was emitted.
pub spec fn is_reopened(log: [Arrival], sensors: [Sensor], frame: Frame, sensor: Int) -> Bool {
  sensors.get(sensor) is some(sender) and any arrival in log {
    arrival.sensor == sensor
      and arrival.at - arrival.sample.time > sender.lateness.micros()
      and arrival.sample.time < frame.time
      and arrival.at > frame.emitted_at
  }
}

// True if the last row of every tick and sensor is what the log so far gives, with the right sign.
pub spec fn Stream.is_up_to_date(self) -> Bool {
  every frame in @frames {
    every sensor in 0..@sensors.size {
      row = latest_pose(frame, sensor, @revisions)
      is_row_in(@log, @settings.max_gap, sensor, frame.time, row)
        and is_signed_in(@frames, @revisions, @settings.is_continuous, sensor, frame.tick, row)
    }
  }
}

pub spec fn count_for(tick: Int, revisions: [Revision]) -> Int {
  revisions.count(revision => revision.tick == tick)
}

// Returns the pose in the stream's last row for this tick and sensor, or none if that's empty.
pub spec fn latest_pose(frame: Frame, sensor: Int, revisions: [Revision]) -> Pose? {
  last = revisions.last() else return try frame.poses.get(sensor)
  if last.tick == frame.tick and last.sensor == sensor { return last.pose }
  latest_pose(frame, sensor, revisions[..revisions.size - 1])
}

// Returns the sensor's last row for the latest tick before `tick` at which that isn't empty.
pub spec fn pose_before(frames: [Frame], revisions: [Revision], sensor: Int, tick: Int) -> Pose? {
  last = frames.last() else return none
  if last.tick < tick and latest_pose(last, sensor, revisions) is some(pose) { return pose }
  pose_before(frames[..frames.size - 1], revisions, sensor, tick)
}

// True if `row` is empty, or has the right sign to come after these frames and revisions. Unless
// the signs are continuous, each pose is signed as if it were the first.
pub spec fn is_signed_in(
  frames: [Frame],
  revisions: [Revision],
  is_continuous: Bool,
  sensor: Int,
  tick: Int,
  row: Pose?,
) -> Bool {
  opaque
  pose = row else return true
  pose.follows(if is_continuous { pose_before(frames, revisions, sensor, tick) } else { none })
}

// True if `row`, whatever its sign, is interpolated between the sensor's nearest samples on either
// side of `time`, which are no more than the longest gap apart. It's empty only if there are no
// such samples.
pub spec fn is_row_in(
  log: [Arrival],
  max_gap: MaxGap?,
  sensor: Int,
  time: Int,
  row: Pose?,
) -> Bool {
  opaque
  pose = row else return not has_pose(log, max_gap, sensor, time)
  any before: Sample, after: Sample {
    is_current(log, sensor, before)
      and is_current(log, sensor, after)
      and not has_sample(log, sensor, before.time + 1, time)
      and not has_sample(log, sensor, time, after.time - 1)
      and is_bridged(max_gap, before.time, after.time)
      and is_interpolated(pose.standard(), before, after, time)
  }
}

pub spec fn has_pose(log: [Arrival], max_gap: MaxGap?, sensor: Int, time: Int) -> Bool {
  any before in log {
    any after in log {
      before.sensor == sensor
        and after.sensor == sensor
        and before.sample.time <= time <= after.sample.time
        and is_bridged(max_gap, before.sample.time, after.sample.time)
    }
  }
}

// True if one of the sensor's samples has an event time from `first` to `last`.
pub spec fn has_sample(log: [Arrival], sensor: Int, first: Int, last: Int) -> Bool {
  any arrival in log {
    arrival.sensor == sensor and first <= arrival.sample.time <= last
  }
}

// True if `sample` is the last that the sensor has sent for its event time.
pub spec fn is_current(log: [Arrival], sensor: Int, sample: Sample) -> Bool {
  last = log.last() else return false
  if last.sensor == sensor and last.sample.time == sample.time {
    return identical(last.sample, sample)
  }

  is_current(log[..log.size - 1], sensor, sample)
}

// What the rule for signs is for: a pose never points away from the last row of the tick before.
pub proof fn signed_poses_never_jump(
  frames: [Frame],
  revisions: [Revision],
  sensor: Int,
  tick: Int,
  pose: Pose,
) {
  require every position in 1..frames.size {
    frames[position].tick == frames[position - 1].tick + 1
  }

  require is_signed_in(frames, revisions, true, sensor, tick, pose)
  claim every frame in frames {
    if frame.tick == tick - 1
        and latest_pose(frame, sensor, revisions) is some(Pose { w, x, y, z }) {
      pose.w.units * w.units
          + pose.x.units * x.units
          + pose.y.units * y.units
          + pose.z.units * z.units
        >= 0
    }
  }

  if frames.last() is some(last) {
    if last.tick >= tick {
      signed_poses_never_jump(frames[..frames.size - 1], revisions, sensor, tick, pose)
    }
  }
}
