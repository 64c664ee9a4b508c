// All that the fuser knows of one sensor, and when that makes its rows certain.
must only panic explicitly

import ./ticks { Time }
import ./track { Track }

// The longest that a sensor promises to take, from a sample's event time to its arrival.
pub type Lateness = Duration where it >= 0s, "can't be negative"

pub data Feed { lateness: Lateness, track: Track }

// True if a sample with this event time breaks its promise by arriving at `now`.
pub fn is_late(time: Time, lateness: Lateness, now: Int) -> Bool {
  claim result == (now - time > lateness.micros())

  now > time + lateness.micros()
}

// True if, once `now` has passed, any sample that would change the sensor's row at `time` has
// broken its promise. With no longest gap, the row can't be empty, so that takes a sample on each
// side.
pub spec fn Feed.is_certain(self, time: Int, now: Int) -> Bool {
  horizon = now - @lateness.micros()
  if @track.max_gap is some(gap) {
    time <= horizon
      and (@track.has_between(time, horizon)
        or not @track.has_between(horizon - gap.micros() + 1, time))
  } else {
    @track.has_by(time) and @track.has_between(time, horizon)
  }
}

// Returns none while it needs a neighbour that hasn't arrived.
pub fn Feed.certain_from(self, time: Int) -> Int? {
  require time <= 2 * ticks.max_time
  claim every now: Int {
    @is_certain(time, now) == (result is some(from) and from <= now)
  }

  (try @last_time_that_matters(time)) + @lateness.micros()
}

// Returns the latest event time at which one more sample could change the row at `time`.
fn Feed.last_time_that_matters(self, time: Int) -> Int? {
  (before, after) = (@track.at_or_before(time)?.time, @track.at_or_after(time)?.time)
  gap = @track.max_gap else return if before is none { none } else { after }
  reach = if before is some(previous) { max(time, previous + gap.micros()) } else { time }
  if after is some(next) { min(next, reach) } else { reach }
}
