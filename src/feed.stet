// All that the fuser knows of one sensor: when its rows are certain, what they hold, and which of
// them a sample changes.
must only panic explicitly

part proofs/feed

import ./curve { Curve, Point, has_none_before, is_in_tick_order }
import ./orientation { Pose }
import ./settings { Settings }
import ./ticks { Rate, TickRange, Time, tick_time }
import ./track { Sample, Track, is_bridged }

// The longest that a sensor promises to take, from a sample's event time to its arrival.
pub type Lateness = Duration where it >= 0s, "can't be negative"

pub type Feed {
  pub readonly lateness: Lateness,
  pub readonly track: Track,
  // Its emitted poses are kept only if their signs have to be continuous.
  pub readonly curve: Curve?,
}
  claim every method {
    @lateness == old @lateness and (@curve is none) == (old @curve is none)
  }

pub fn Feed.new(settings: Settings, lateness: Lateness) -> Feed {
  claim result.lateness == lateness and result.is_set_up_for(settings)
  claim every time: Int { not result.track.has(time) }
  claim every tick: Int { result.curve_at(tick) is none }

  curve = if settings.is_continuous { some(Curve.new()) } else { none }
  Feed { lateness, track: Track.new(settings.max_gap), curve }
}

pub spec fn Feed.is_set_up_for(self, settings: Settings) -> Bool {
  @track.max_gap == settings.max_gap and (@curve is not none) == settings.is_continuous
}

// True if a sample with this event time breaks its promise by arriving at `now`.
pub fn is_late(time: Time, lateness: Lateness, now: Int) -> Bool {
  claim result == (now - time > lateness.micros())

  now > time + lateness.micros()
}

// True if, once `now` has passed, any sample that would change the sensor's row at `time` has
// broken its promise. With no longest gap, the row can't be empty, so that takes a sample on each
// side.
pub spec fn Feed.is_certain(self, time: Int, now: Int) -> Bool {
  horizon = now - @lateness.micros()
  if @track.max_gap is some(gap) {
    time <= horizon
      and (@track.has_between(time, horizon)
        or not @track.has_between(horizon - gap.micros() + 1, time))
  } else {
    @track.has_by(time) and @track.has_between(time, horizon)
  }
}

// Returns none while it needs a neighbour that hasn't arrived.
pub fn Feed.certain_from(self, time: Int) -> Int? {
  require time <= 2 * ticks.max_time
  claim every now: Int {
    @is_certain(time, now) == (result is some(from) and from <= now)
  }

  (try @last_time_that_matters(time)) + @lateness.micros()
}

// Returns the latest event time at which one more sample could change the row at `time`.
fn Feed.last_time_that_matters(self, time: Int) -> Int? {
  (before, after) = (@track.at_or_before(time)?.time, @track.at_or_after(time)?.time)
  gap = @track.max_gap else return if before is none { none } else { after }
  reach = if before is some(previous) { max(time, previous + gap.micros()) } else { time }
  if after is some(next) { min(next, reach) } else { reach }
}

pub spec fn Feed.curve_at(self, tick: Int) -> Pose? { (try @curve).at(tick) }

// True if any curve has the track's rotation at each emitted tick, and no pose elsewhere.
pub spec fn Feed.has_curve_for(self, emitted: TickRange) -> Bool {
  @curve is none or every tick: Int {
    if emitted.first <= tick < emitted.next {
      time = tick_time(emitted.rate, tick)
      -ticks.max_time <= time <= ticks.max_time and @track.gives(time, @curve_at(tick))
    } else {
      @curve_at(tick) is none
    }
  }
}

// True if `row` has the sign that the feed now gives this tick.
pub spec fn Feed.has_sign(self, tick: Int, row: Pose?) -> Bool {
  if @curve is none { row == row?.standard() } else { row == @curve_at(tick) }
}

// True if `pose` isn't the row that the feed now has for this tick, if only because of its sign.
pub spec fn Feed.is_changed_by(self, tick: Int, time: Int, pose: Pose) -> Bool {
  if @curve is none { not @track.gives(time, pose) } else { @curve_at(tick) != pose }
}

pub spec fn Feed.is_unchanged_at(self, earlier: Feed, tick: Int, time: Int) -> Bool {
  @track.is_unchanged_at(earlier.track, time) and @curve_at(tick) == earlier.curve_at(tick)
}

// True if this is `earlier`, apart from its curve's pose at `tick`.
pub spec fn Feed.is_same_but_at(self, earlier: Feed, tick: Int) -> Bool {
  @lateness == earlier.lateness
    and identical(@track, earlier.track)
    and (@curve is none) == (earlier.curve is none)
    and every other: Int { other == tick or @curve_at(other) == earlier.curve_at(other) }
}

// Returns the sensor's row for a new tick, which is at `time`.
pub fn Feed.emit(edit self, tick: Int, time: Int) -> Pose? {
  proved require tick < Int.max_value()
    and every other: Int { other < tick or @curve_at(other) is none }
  claim terminates
  claim @is_same_but_at(old self, tick) and @has_sign(tick, result)
  claim @track.gives(time, result) and @track.has_pose(time) == (result is not none)

  pose = try @track.pose_at(time)
  if edit @curve is some(curve) { curve.append(tick, pose) } else { pose }
}

// Takes in a sample, and returns the new pose of each emitted tick that it changes.
pub fn Feed.receive(edit self, sample: Sample, emitted: TickRange) -> List<Point> {
  proved require emitted.is_valid()
  proved require @has_curve_for(emitted)
  claim terminates
  claim @track.is_with(old @track, sample)
  claim @has_curve_for(emitted)
  claim is_in_tick_order(result)
  claim every change in result { emitted.first <= change.tick < emitted.next }
  claim every change in result {
    time = tick_time(emitted.rate, change.tick)
    @track.gives(time, change.pose)
      and @has_sign(change.tick, change.pose)
      and (old self).is_changed_by(change.tick, time, change.pose)
  }

  claim every tick in emitted.first..emitted.next {
    result.any(change => change.tick == tick)
      or @is_unchanged_at(old self, tick, tick_time(emitted.rate, tick))
  }

  claim start_in_reach(result, old @track, sample, emitted)

  (from, to) = @ticks_in_reach(sample, emitted)
  prove from == to or @track.is_in_reach(tick_time(emitted.rate, from), sample)
  if edit @curve is some(curve) {
    changes = add_to_curve(edit curve, edit @track, emitted.rate, sample, from, to)
    proof curve_after_sample(old self, self, sample, emitted, from, to, changes)
    changes
  } else {
    add_to_track(edit @track, emitted.rate, sample, from, to)
  }
}

// True if no change comes before the first emitted tick in the sample's reach. Those after its
// reach may have their signs flipped.
pub spec fn start_in_reach(
  changes: [Point],
  track: Track,
  sample: Sample,
  emitted: TickRange,
) -> Bool {
  changes.size == 0 or any reached in emitted.first..emitted.next {
    track.is_in_reach(tick_time(emitted.rate, reached), sample)
      and every change in changes { reached <= change.tick }
  }
}

// Returns the range of emitted ticks that a sample could change. Leaving out the gaps that stay too
// long, and those where the sensor stays at rest, keeps a backlog from going over the rest of its
// dropout for each sample.
fn Feed.ticks_in_reach(self, sample: Sample, emitted: TickRange) -> (Int, Int) {
  require emitted.first <= emitted.next
  claim emitted.first <= result.0 <= result.1 and (result.0 == result.1 or result.1 <= emitted.next)
  claim every tick in emitted.first..emitted.next {
    (result.0 <= tick < result.1) == @track.is_in_reach(tick_time(emitted.rate, tick), sample)
  }

  // A sample from a sensor at rest goes over only the empty rows that it fills.
  claim if @track.matches_neighbours(sample) {
    every tick in result.0..result.1 { not @track.has_pose(tick_time(emitted.rate, tick)) }
  }

  time = sample.time
  var first: Int = time, last: Int = time
  if @track.at_or_before(time - 1) is some(before)
      and is_bridged(@track.max_gap, before.time, time) {
    first = before.time + 1
  }

  if @track.at_or_after(time + 1) is some(after) and is_bridged(@track.max_gap, time, after.time) {
    last = after.time - 1
  }

  from = max(emitted.first, ticks.first_tick_from(emitted.rate, first))
  to = min(emitted.next, ticks.first_tick_from(emitted.rate, last + 1))
  if to <= from or @track.detects_repeat(sample) { (from, from) } else { (from, to) }
}

// Adds a sample whose reach is the ticks in from..to, and returns the poses that it changes.
fn add_to_track(edit track: Track, rate: Rate, sample: Sample, from: Int, to: Int) -> List<Point> {
  proved require are_ticks_in_reach(track, rate, sample, from, to)
  claim terminates
  claim is_added(track, old track, sample) and is_in_tick_order(result)
  claim every change in result {
    from <= change.tick < to
      and change.pose == change.pose.standard()
      and track.gives(tick_time(rate, change.tick), change.pose)
      and not (old track).gives(tick_time(rate, change.tick), change.pose)
  }

  claim every tick in from..to {
    result.any(change => change.tick == tick)
      or track.is_unchanged_at(old track, tick_time(rate, tick))
  }

  earlier_poses =
    List.filled_by(to - from, offset => track.pose_at(ticks.time_of(rate, from + offset)))
  track.add(sample)

  var changes = List<Point>()
  for tick in from..to {
    invariant every change in changes { from <= change.tick < tick }
    invariant every other in from..tick {
      changes.any(change => change.tick == other)
        or track.is_unchanged_at(old track, tick_time(rate, other))
    }

    pose = track.pose_at(ticks.time_of(rate, tick)) else never
    if earlier_poses[tick - from] != pose { changes.push(Point { tick, pose }) }
  }

  changes
}

// Does the same with continuous signs, so the changes may go on past its reach.
fn add_to_curve(
  edit curve: Curve,
  edit track: Track,
  rate: Rate,
  sample: Sample,
  from: Int,
  to: Int,
) -> List<Point> {
  proved require are_ticks_in_reach(track, rate, sample, from, to)
  claim terminates
  claim is_added(track, old track, sample) and curve.differs_by(old curve, result)
  claim every change in result { from < to and from <= change.tick }
  claim has_rotations(curve, old curve, track, rate, from, to)

  track.add(sample)
  poses = List.filled_by(
    to - from,
    offset => track.pose_at(ticks.time_of(rate, from + offset)) else never,
  )

  curve.revise(from, poses)
}
