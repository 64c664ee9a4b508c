// The rules of the stream as a whole, in terms of the log alone. Every arrival and every event goes
// through a method here, and its caller has to prove that the rules allow it.
import ./fuser { Frame, Revision }
import ./orientation { Pose }
import ./replay { Arrival, Event, Sensor }
import ./ticks { Rate, tick_time }
import ./track { Sample, is_interpolated }

// What has been taken in and passed on so far. Only proofs keep the lists, so they cost nothing.
pub type Stream {
  pub readonly rate: Rate,
  pub readonly sensors: ProofOnly<List<Sensor>>,
  pub readonly log: ProofOnly<List<Arrival>> = proof_only([]),
  pub readonly frames: ProofOnly<List<Frame>> = proof_only([]),
  pub readonly revisions: ProofOnly<List<Revision>> = proof_only([]),
}

pub fn Stream.new(rate: Rate, sensors: [Sensor]) -> Stream {
  Stream { rate, sensors: proof_only(sensors) }
}

pub fn Stream.take_in(edit self, arrival: Arrival) {
  // Everything that arrives in one microsecond comes before that microsecond's ticks.
  proved require @is_not_past(arrival.at)
  proved require every frame in @frames { frame.emitted_at < arrival.at }

  // Time doesn't move on while a tick is held back.
  proved require if every earlier in @log { earlier.at < arrival.at } {
    @has_none_due(arrival.at - 1)
  }

  // The sample before this one has revised every tick that it changed.
  proved require @is_up_to_date()

  @log = proof_only(@log + [arrival])
}

pub fn Stream.emit<E>(edit self, take frame: Frame, handle: fn(Event) fails E) {
  // No tick is skipped or repeated.
  proved require @is_next(frame.tick) and frame.time == tick_time(@rate, frame.tick)
  proved require @is_not_past(frame.emitted_at)

  // It's certain, and the stream couldn't have started with an earlier one.
  proved require @is_certain(frame.tick, frame.emitted_at)
  proved require every tick: Int { tick >= frame.tick or not @is_due(tick, frame.emitted_at) }

  // It's stamped with the moment that an arrival, or the end of a promise, made it certain.
  proved require (@log.last() is some(last) and last.at == frame.emitted_at)
    or not @is_certain(frame.tick, frame.emitted_at - 1)

  proved require frame.poses.size == @sensors.size
  proved require every sensor, pose in frame.poses { is_pose_in(@log, sensor, frame.time, pose) }

  @frames = proof_only(@frames + [frame])
  handle(:emitted(frame))
}

pub fn Stream.revise<E>(edit self, revision: Revision, handle: fn(Event) fails E) {
  // It names an emitted tick, changes that tick's pose, and carries its next number.
  proved require any frame in @frames {
    frame.tick == revision.tick
      and frame.time == revision.time
      and latest_pose(frame, revision.sensor, @revisions) != revision.pose
  }

  proved require revision.number == count_for(revision.tick, @revisions) + 1
  proved require is_pose_in(@log, revision.sensor, revision.time, revision.pose)

  // It comes from the sample that has just arrived, which is late.
  proved require @log.last() is some(cause)
    and cause.at == revision.emitted_at
    and cause.sensor == revision.sensor
    and @is_late(cause)
  proved require @is_not_past(revision.emitted_at)

  @revisions = proof_only(@revisions + [revision])
  handle(:revised(revision))
}

// True if nothing so far has arrived, or been stamped, after `now`.
pub spec fn Stream.is_not_past(self, now: Int) -> Bool {
  (every arrival in @log { arrival.at <= now })
    and (every frame in @frames { frame.emitted_at <= now })
    and every revision in @revisions { revision.emitted_at <= now }
}

pub spec fn Stream.is_next(self, tick: Int) -> Bool {
  if @frames.last() is some(last) { tick == last.tick + 1 } else { true }
}

// True if every sensor has a sample on each side of the tick, and once `now` has passed, only a
// late sample could be nearer than those, or replace one.
pub spec fn Stream.is_certain(self, tick: Int, now: Int) -> Bool {
  time = tick_time(@rate, tick)
  every position, sensor in @sensors {
    has_sample(@log, position, -ticks.max_time, time)
      and has_sample(@log, position, time, now - sensor.lateness.micros())
  }
}

pub spec fn Stream.is_due(self, tick: Int, now: Int) -> Bool {
  @is_next(tick) and @is_certain(tick, now)
}

pub spec fn Stream.has_none_due(self, now: Int) -> Bool {
  every tick: Int { not @is_due(tick, now) }
}

pub spec fn Stream.is_late(self, arrival: Arrival) -> Bool {
  @sensors.get(arrival.sensor) is some(sensor)
    and arrival.at - arrival.sample.time > sensor.lateness.micros()
}

// True if the latest pose of every tick and sensor is what the log so far gives.
pub spec fn Stream.is_up_to_date(self) -> Bool {
  every frame in @frames {
    every sensor in 0..@sensors.size {
      latest_pose(frame, sensor, @revisions) is some(pose)
        and is_pose_in(@log, sensor, frame.time, pose)
    }
  }
}

pub spec fn count_for(tick: Int, revisions: [Revision]) -> Int {
  revisions.count(revision => revision.tick == tick)
}

// Returns the pose in the stream's last row for this tick and sensor.
pub spec fn latest_pose(frame: Frame, sensor: Int, revisions: [Revision]) -> Pose? {
  last = revisions.last() else return frame.poses.get(sensor)
  if last.tick == frame.tick and last.sensor == sensor { return last.pose }
  latest_pose(frame, sensor, revisions[..revisions.size - 1])
}

// True if `pose` is interpolated between the sensor's nearest samples on either side of `time`.
pub spec fn is_pose_in(log: [Arrival], sensor: Int, time: Int, pose: Pose) -> Bool {
  opaque
  any before: Sample, after: Sample {
    is_current(log, sensor, before)
      and is_current(log, sensor, after)
      and not has_sample(log, sensor, before.time + 1, time)
      and not has_sample(log, sensor, time, after.time - 1)
      and is_interpolated(pose, before, after, time)
  }
}

// True if one of the sensor's samples has an event time from `first` to `last`.
pub spec fn has_sample(log: [Arrival], sensor: Int, first: Int, last: Int) -> Bool {
  any arrival in log {
    arrival.sensor == sensor and first <= arrival.sample.time <= last
  }
}

// True if `sample` is the last that the sensor has sent for its event time.
pub spec fn is_current(log: [Arrival], sensor: Int, sample: Sample) -> Bool {
  last = log.last() else return false
  if last.sensor == sensor and last.sample.time == sample.time {
    return identical(last.sample, sample)
  }

  is_current(log[..log.size - 1], sensor, sample)
}
