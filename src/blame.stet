// Works out which sensor the timeline says a tick waited for. No row of the stream depends on this.
must only panic explicitly

import ./feed { Feed, is_late }
import ./span { Span }
import ./ticks { Time }

// Remembers how things stood just before the last microsecond in which samples arrived, so as to
// tell which of them let a tick out.
pub type Blame {
  pub readonly sensor_count: Size,
  has_max_gap: Bool,
  // The event times that the rig had covered.
  covered_earlier: Span? = none,
  // For each sensor that sent a late sample in that microsecond, what had been certain for it.
  late_sensors: Map<Size, Span?> = Map(),
}
  claim every sensor, _ in @late_sensors { sensor < @sensor_count }

pub fn Blame.new(sensor_count: Size, has_max_gap: Bool) -> Blame {
  Blame { sensor_count, has_max_gap }
}

// Is called before the first sample of each microsecond that has any.
pub fn Blame.start_moment(edit self, covered: Span?) {
  @covered_earlier = covered
  @late_sensors.clear()
}

// Is called before `feed` takes in a sample with this event time, which arrives at `now`.
pub fn Blame.note_sample(edit self, sensor: Size, feed: Feed, time: Time, now: Int) {
  require sensor < @sensor_count, now >= -ticks.max_time

  if is_late(time, feed.lateness, now) and not @late_sensors.has(sensor) {
    @late_sensors[sensor] = certain_span(feed, now - 1)
  }
}

// Returns the sensor to blame for the tick at `time`. `slowest` is the one whose promise was the
// last to run out, which it did at `certain_from`.
pub fn Blame.waited_for(
  self,
  feeds: [Feed],
  time: Int,
  slowest: Size,
  certain_from: Int,
  last_arrival: Int,
) -> Size {
  require feeds.size == @sensor_count, slowest < feeds.size
  claim result < feeds.size
  claim if certain_from > last_arrival { result == slowest }

  // Its samples had all come, so it was only waiting out that promise.
  if certain_from > last_arrival { return slowest }

  // Otherwise it came out with the last samples. One that gave the rig a side that it lacked is
  // blamed first, even if the promise ran out in the same microsecond.
  if @covering_sensor(feeds, time) is some(sensor) { return sensor }

  // A late sample isn't blamed in such a tie, since the tick couldn't have come out any sooner.
  if certain_from == last_arrival { return slowest }

  // A late sample can make a tick certain at a time that has already gone by.
  @late_sensor_for(time) else slowest
}

// If the rig lacked a sample on one side of `time` until the last samples came, returns a sensor
// that sent one. With no longest gap, a tick waits for each sensor, and never just for the rig.
fn Blame.covering_sensor(self, feeds: [Feed], time: Int) -> Size? {
  if not @has_max_gap { return none }
  if @covered_earlier is some(span) and time <= span.last {
    if span.has(time) { return none }
    return feeds.find_where(feed => feed.track.at_or_before(time) is not none)
  }

  feeds.find_where(feed => feed.track.at_or_after(time) is not none)
}

// Returns a sensor for which `time` wasn't certain until a late sample came, among the last ones.
fn Blame.late_sensor_for(self, time: Int) -> Size? {
  for sensor, certain in @late_sensors {
    if not (certain?.has(time) else false) { return sensor }
  }

  none
}

// Returns the event times that are certain once `now` has passed.
fn certain_span(feed: Feed, now: Int) -> Span? {
  require now >= -2 * ticks.max_time
  claim every time: Int {
    feed.is_certain(time, now) == (result is some(span) and span.has(time))
  }

  horizon = now - feed.lateness.micros()
  if feed.track.max_gap is some(gap) {
    if feed.track.at_or_before(horizon) is some(last) and last.time + gap.micros() > horizon {
      return Span { first: Int.min_value(), last: last.time }
    }

    return Span { first: Int.min_value(), last: horizon }
  }

  first = try feed.track.at_or_after(-ticks.max_time)
  last = try feed.track.at_or_before(horizon)
  Span { first: first.time, last: last.time }
}
