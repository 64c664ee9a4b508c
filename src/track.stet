// The samples that one sensor has delivered so far, in event order.
must only panic explicitly

import sorted
import ./orientation { Orientation, Pose }
import ./ticks { Time }

pub data Sample { time: Time, orientation: Orientation }

// The longest time between two samples that a pose may be interpolated across.
pub type MaxGap = Duration where it >= 0s, "can't be negative"

// True if a pose may be made between samples at these times. With no limit, any gap will do.
pub fn is_bridged(max_gap: MaxGap?, before: Time, after: Time) -> Bool {
  // The stream's rules use this too, so it has a claim of its own.
  claim result == not (max_gap is some(longest) and after > before + longest.micros())

  if max_gap is some(limit) { after - before <= limit.micros() } else { true }
}

// Every sample is kept, since a late one can land between any two.
pub type Track { pub readonly max_gap: MaxGap?, samples: sorted.SortedMap<Int, Orientation> }
  claim @samples.is_valid()
  claim every time: Int {
    if @samples.has(time) { -ticks.max_time <= time <= ticks.max_time }
  }

pub spec fn Track.has(self, time: Int) -> Bool { @samples.has(time) }

// True if there's a sample at or before `time`.
pub spec fn Track.has_by(self, time: Int) -> Bool {
  any before: Int { @has(before) and before <= time }
}

// True if there's a sample from `first` to `last`.
pub spec fn Track.has_between(self, first: Int, last: Int) -> Bool {
  any time: Int { @has(time) and first <= time <= last }
}

pub spec fn Track.holds(self, sample: Sample) -> Bool {
  identical(@samples.value_of(sample.time), some(sample.orientation))
}

// True if there's a sample that's nearer to `time` than one at `newcomer`, and on the same side.
pub spec fn Track.shields(self, time: Int, newcomer: Int) -> Bool {
  any other: Int {
    @has(other) and (time <= other < newcomer or newcomer < other <= time)
  }
}

// True if the samples next to `newcomer`, and any that it would replace, all have its orientation.
pub spec fn Track.matches_neighbours(self, newcomer: Sample) -> Bool {
  every other: Sample {
    not @holds(other)
      or other.orientation == newcomer.orientation
      or @has_between(min(other.time, newcomer.time) + 1, max(other.time, newcomer.time) - 1)
  }
}

// True if `newcomer` only repeats what the sensor was already taken to be doing: staying still. One
// that matches its neighbours isn't a repeat if it lands where there was no pose.
pub spec fn Track.is_repeated_by(self, newcomer: Sample) -> Bool {
  opaque
  @matches_neighbours(newcomer) and @has_pose(newcomer.time)
}

// True if `newcomer` would be one of the two samples that the pose at `time` is made from, and
// isn't just a repeat.
pub spec fn Track.is_in_reach(self, time: Int, newcomer: Sample) -> Bool {
  not @is_repeated_by(newcomer)
    and not @shields(time, newcomer.time)
    and (time == newcomer.time or any other: Time {
      @has(other)
        and min(other, newcomer.time) <= time <= max(other, newcomer.time)
        and is_bridged(@max_gap, min(other, newcomer.time), max(other, newcomer.time))
    })
}

// True if this is `earlier` with `sample` added, in place of any that has the same time.
pub spec fn Track.is_with(self, earlier: Track, sample: Sample) -> Bool {
  @max_gap == earlier.max_gap
    and @holds(sample)
    and (every time: Int { @has(time) == (time == sample.time or earlier.has(time)) })
    and every other: Sample {
      other.time == sample.time or @holds(other) == earlier.holds(other)
    }
}

pub fn Track.new(max_gap: MaxGap?) -> Track {
  claim result.max_gap == max_gap
  claim every time: Int { not result.has(time) }

  Track { max_gap, samples: sorted.SortedMap.new() }
}

// Replaces any sample that has the same time.
pub fn Track.add(edit self, sample: Sample) {
  claim @is_with(old self, sample)

  // It never takes a pose away.
  claim every time: Int {
    if (old self).has_pose(time) { @has_pose(time) }
  }

  // It makes no pose, and changes none, that's out of its reach.
  claim every time: Int {
    (old self).is_in_reach(time, sample) or @has_pose(time) == (old self).has_pose(time)
  }

  claim every time: Int {
    if not (old self).is_in_reach(time, sample) { @pose_at(time) == (old self).pose_at(time) }
  } by {
    if (old self).shields(time, sample.time) {
      shielded_pose_stays(old self, self, sample.time, time)
    } else if (old self).is_repeated_by(sample) {
      still_pose_stays(old self, self, sample, time)
    }
  }

  _ = @samples.put(sample.time, sample.orientation)
}

proof fn shielded_pose_stays(earlier: Track, later: Track, newcomer: Int, time: Int) {
  require earlier.shields(time, newcomer), later.max_gap == earlier.max_gap
  require every other: Int { other == newcomer or later.has(other) == earlier.has(other) }
  require every other: Sample {
    other.time == newcomer or later.holds(other) == earlier.holds(other)
  }

  claim later.pose_at(time) == earlier.pose_at(time)

  // A pose depends only on the two neighbours, and neither has changed.
  prove later.at_or_before(time)?.time == earlier.at_or_before(time)?.time
  prove later.at_or_after(time)?.time == earlier.at_or_after(time)?.time  // Likewise.
  prove identical(later.at_or_before(time), earlier.at_or_before(time))
  prove identical(later.at_or_after(time), earlier.at_or_after(time))
}

proof fn still_pose_stays(earlier: Track, later: Track, newcomer: Sample, time: Int) {
  require earlier.is_repeated_by(newcomer), later.is_with(earlier, newcomer)
  require not earlier.shields(time, newcomer.time)
  claim later.pose_at(time) == earlier.pose_at(time)

  prove later.has_pose(time) == earlier.has_pose(time)

  if (earlier.at_or_before(time), earlier.at_or_after(time)) is (some(before), some(after)) {
    prove before.orientation == newcomer.orientation
    prove after.orientation == newcomer.orientation
    if (later.at_or_before(time), later.at_or_after(time)) is (some(first), some(second)) {
      prove identical(first, before) or identical(first, newcomer)
      prove identical(second, after) or identical(second, newcomer)
      orientation.equal_orientations_print_alike(before.orientation, first.orientation)
    }
  }
}

// Works out `is_repeated_by`. Adding a repeat changes no pose, since a sensor at rest keeps exactly
// the same one.
pub fn Track.detects_repeat(self, sample: Sample) -> Bool {
  claim result == @is_repeated_by(sample)

  before = @at_or_before(sample.time) else return false
  after = @at_or_after(sample.time) else return false

  // If it would replace a sample, that's both of those, and its neighbours are one farther out.
  nearby = [
    before,
    after,
    @at_or_before(sample.time - 1) else before,
    @at_or_after(sample.time + 1) else after,
  ]
  is_bridged(@max_gap, before.time, after.time)
    and nearby.all(other => other.orientation == sample.orientation)
}

pub fn Track.at_or_before(self, time: Int) -> Sample? {
  claim never panics
  claim if result is some(sample) { sample.time <= time and @has(sample.time) and @holds(sample) }
  claim every other: Int {
    if other <= time and @has(other) { result is some(sample) and other <= sample.time }
  }

  var earlier = @samples.iter().at_most(time).descending()
  entry = try earlier.next()
  prove @samples.has(entry.key)
  Sample { time: entry.key, orientation: entry.value }
}

pub fn Track.at_or_after(self, time: Int) -> Sample? {
  claim never panics
  claim if result is some(sample) { sample.time >= time and @has(sample.time) and @holds(sample) }
  claim every other: Int {
    if other >= time and @has(other) { result is some(sample) and other >= sample.time }
  }

  var later = @samples.iter().at_least(time)
  entry = try later.next()
  prove @samples.has(entry.key)
  Sample { time: entry.key, orientation: entry.value }
}

// True if these are the nearest samples on either side of `time`.
pub spec fn Track.are_neighbours(self, before: Sample, after: Sample, time: Int) -> Bool {
  @holds(before) and @holds(after) and before.time <= time <= after.time and every other: Int {
    not (@has(other) and (before.time < other <= time or time <= other < after.time))
  }
}

// True if there's a sample on each side of `time`, with no more than the longest gap between them.
// One at `time` itself counts for both.
pub spec fn Track.has_pose(self, time: Int) -> Bool {
  any before: Time, after: Time {
    @has(before) and @has(after) and before <= time <= after and is_bridged(@max_gap, before, after)
  }
}

pub fn Track.pose_at(self, time: Int) -> Pose? {
  claim (result is not none) == @has_pose(time)
  claim result?.standard() == result
  claim if result is some(pose) {
    any before: Sample, after: Sample {
      @are_neighbours(before, after, time)
        and is_bridged(@max_gap, before.time, after.time)
        and is_interpolated(pose, before, after, time)
    }
  }

  before = try @at_or_before(time)
  after = try @at_or_after(time)
  if not is_bridged(@max_gap, before.time, after.time) { return none }
  interpolate(before, after, time)
}

// True if `row` is the pose at `time`, with either sign, or is empty where there's none.
pub spec fn Track.gives(self, time: Int, row: Pose?) -> Bool {
  if row is some(pose) { @pose_at(time) == pose.standard() } else { not @has_pose(time) }
}

pub spec fn Track.is_unchanged_at(self, earlier: Track, time: Int) -> Bool {
  @pose_at(time) == earlier.pose_at(time) and @has_pose(time) == earlier.has_pose(time)
}

pub spec fn is_interpolated(pose: Pose, before: Sample, after: Sample, time: Int) -> Bool {
  before.time <= time <= after.time
    and interpolate(before, after, time) returns _
    and pose == interpolate(before, after, time)
}

fn interpolate(before: Sample, after: Sample, time: Int) -> Pose {
  require before.time <= time <= after.time
  claim result.standard() == result
  claim if time == before.time { result == before.orientation.pose() }
  claim if time > before.time {
    fraction = fraction_of(time - before.time, after.time - before.time)
    result == before.orientation.toward(after.orientation, fraction).pose()
  }

  if time == before.time { return before.orientation.pose() }
  fraction = fraction_of(time - before.time, after.time - before.time)
  before.orientation.toward(after.orientation, fraction).pose()
}

// This takes differences of times, since a float can't hold the largest times themselves.
fn fraction_of(elapsed: Int, span: Int) -> F64 {
  require 0 < elapsed <= span
  claim 0.0 <= result <= 1.0
  claim (result * F64(span) - F64(elapsed)).abs() <= 1e-15 * F64(span)

  F64(elapsed) / F64(span)
}
