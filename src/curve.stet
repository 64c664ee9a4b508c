// One sensor's last row at each tick that has a pose, with the signs that --continuous gives them.
must only panic explicitly

part proofs/curve

import sorted
import ./orientation { Pose }

pub data Point { tick: Int, pose: Pose }

// Every pose is kept, since a late sample can change the sign of all that come after it. A tick at
// which the sensor is missing isn't, so a long dropout takes no time to look across.
pub type Curve { poses: Poses }
  claim @poses.is_valid() and not @poses.has(Int.max_value())
  claim has_no_jump_before(@poses, Int.max_value())

type Poses = sorted.SortedMap<Int, Pose>

pub spec fn Curve.at(self, tick: Int) -> Pose? { @poses.value_of(tick) }

// Returns the pose at the latest earlier tick that has one.
pub spec fn Curve.before(self, tick: Int) -> Pose? { pose_before(@poses, tick) }

// True if `changes` has each pose that differs from `earlier`'s, in tick order.
pub spec fn Curve.differs_by(self, earlier: Curve, changes: [Point]) -> Bool {
  are_differences(changes, earlier.poses, @poses)
}

pub spec fn is_in_tick_order(points: [Point]) -> Bool {
  every later in 0..points.size {
    every earlier in 0..later { points[earlier].tick < points[later].tick }
  }
}

pub fn Curve.new() -> Curve {
  claim every tick: Int { result.at(tick) is none }

  Curve { poses: sorted.SortedMap.new() }
}

// Adds a pose that's later than all the others, and returns it with its sign.
pub fn Curve.append(edit self, tick: Int, pose: Pose) -> Pose {
  proved require tick < Int.max_value()
  proved require every other: Int { other < tick or @at(other) is none }
  claim terminates
  claim result.standard() == pose.standard() and @at(tick) == result
  claim every other: Int { other == tick or @at(other) == (old self).at(other) }

  signed = pose.following(last_pose_before(@poses, tick))
  _ = @poses.put(tick, signed)
  proof no_jump_after_put(old @poses, @poses, tick, tick, signed)
  signed
}

// Gives `poses` to the ticks from `first_tick` on, and flips the later poses that would then jump.
// Returns those that have changed, in tick order.
pub fn Curve.revise(edit self, first_tick: Int, poses: [Pose]) -> List<Point> {
  proved require first_tick + poses.size <= Int.max_value()
  claim terminates
  claim @differs_by(old self, result)
  claim every change in result { poses.size > 0 and first_tick <= change.tick }

  // The other ticks keep their rotations, and those that have no pose get none.
  claim every tick: Int {
    if first_tick <= tick < first_tick + poses.size {
      @at(tick)?.standard() == poses[tick - first_tick].standard()
    } else {
      @at(tick)?.standard() == (old self).at(tick)?.standard()
    }
  }

  if poses.is_empty() { return [] }
  end = first_tick + poses.size
  var changes = List<Point>(), from = first_tick, previous = last_pose_before(@poses, first_tick)
  loop {
    decreases Int.max_value() - from
    invariant @poses.is_valid() and not @poses.has(Int.max_value()) and first_tick <= from
    invariant previous == pose_before(@poses, from) and has_no_jump_before(@poses, from)
    invariant are_differences(changes, old @poses, @poses)
    invariant every change in changes { first_tick <= change.tick < from }
    invariant every tick: Int {
      if first_tick <= tick < min(from, end) {
        @poses.value_of(tick)?.standard() == poses[tick - first_tick].standard()
      } else {
        @poses.value_of(tick)?.standard() == (old @poses).value_of(tick)?.standard()
      }
    }

    Point { tick, pose } = if from < end {
      Point { tick: from, pose: poses[from - first_tick] }
    } else {
      first_point_from(@poses, from) else break
    }

    spec earlier = @poses
    signed = pose.following(previous)
    had = @poses.put(tick, signed)
    proof no_jump_after_put(earlier, @poses, from, tick, signed)
    if had != signed {
      changes.push(Point { tick, pose: signed })
    } else if tick >= end {
      proof rest_still_follow(old @poses, @poses, tick)
      break
    }

    previous = signed
    from = tick + 1
  }

  changes
}

fn last_pose_before(poses: Poses, tick: Int) -> Pose? {
  proved require poses.is_valid()
  claim result == pose_before(poses, tick)

  var earlier = poses.iter().less_than(tick).descending()
  entry = earlier.next() else return none

  proof empty_ticks_are_skipped(poses, entry.key + 1, tick)
  entry.value
}

fn first_point_from(poses: Poses, tick: Int) -> Point? {
  proved require poses.is_valid()
  claim if result is some(point) {
    point.tick >= tick and poses.value_of(point.tick) == point.pose
  }

  claim every other: Int {
    if other >= tick and poses.has(other) { result is some(point) and other >= point.tick }
  }

  var later = poses.iter().at_least(tick)
  entry = try later.next()
  Point { tick: entry.key, pose: entry.value }
}
