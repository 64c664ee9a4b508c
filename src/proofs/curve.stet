// Says why a curve has no jump, as its poses are put in from the earliest on.
part of curve

spec fn pose_before(poses: Poses, tick: Int) -> Pose? {
  decreases tick - Int.min_value()

  if tick <= Int.min_value() { return none }
  if tick - 1 <= Int.max_value() and poses.value_of(tick - 1) is some(pose) { return pose }
  pose_before(poses, tick - 1)
}

spec fn has_no_jump_before(poses: Poses, end: Int) -> Bool {
  every tick: Int {
    if tick < end and poses.value_of(tick) is some(pose) { pose.follows(pose_before(poses, tick)) }
  }
}

spec fn are_differences(changes: [Point], earlier: Poses, later: Poses) -> Bool {
  is_in_tick_order(changes)
    and (every change in changes {
      later.value_of(change.tick) == change.pose and earlier.value_of(change.tick) != change.pose
    })
    and every tick: Int {
      changes.any(change => change.tick == tick) or later.value_of(tick) == earlier.value_of(tick)
    }
}

proof fn empty_ticks_are_skipped(poses: Poses, from: Int, to: Int) {
  require from <= to
  require every tick: Int {
    if from <= tick < to { poses.value_of(tick) is none }
  }

  decreases to - from
  claim pose_before(poses, to) == pose_before(poses, from)

  if from < to { empty_ticks_are_skipped(poses, from, to - 1) }
}

proof fn same_poses_before(one: Poses, other: Poses, from: Int, to: Int) {
  require from <= to, pose_before(one, from) == pose_before(other, from)
  require every tick: Int {
    if from <= tick < to { one.value_of(tick) == other.value_of(tick) }
  }

  decreases to - from
  claim pose_before(one, to) == pose_before(other, to)

  if from < to { same_poses_before(one, other, from, to - 1) }
}

// `pose` is put at `next`, and there's none from `from` until then.
proof fn no_jump_after_put(earlier: Poses, later: Poses, from: Int, next: Int, pose: Pose) {
  require Int.min_value() <= from <= next < Int.max_value(), has_no_jump_before(earlier, from)
  require every tick: Int {
    if from <= tick < next { earlier.value_of(tick) is none }
  }

  require every tick: Int {
    tick == next or later.value_of(tick) == earlier.value_of(tick)
  }

  require later.value_of(next) == pose, pose.follows(pose_before(earlier, from))
  claim has_no_jump_before(later, next + 1) and pose_before(later, next + 1) == pose

  empty_ticks_are_skipped(earlier, from, next)
}

// Once a pose keeps its sign, so do all that come after it.
proof fn rest_still_follow(earlier: Poses, later: Poses, kept: Int) {
  require Int.min_value() <= kept < Int.max_value(), later.value_of(kept) is not none
  require has_no_jump_before(earlier, Int.max_value()), has_no_jump_before(later, kept + 1)
  require every tick: Int {
    tick < kept or later.value_of(tick) == earlier.value_of(tick)
  }

  claim has_no_jump_before(later, Int.max_value())

  prove every tick: Int {
    if tick > kept { pose_before(later, tick) == pose_before(earlier, tick) }
  } by {
    if tick > kept { same_poses_before(later, earlier, kept + 1, tick) }
  }
}

pub proof fn has_none_before(curve: Curve, first: Int) {
  require every tick: Int { tick >= first or curve.at(tick) is none }
  claim curve.before(first) is none
}

pub proof fn never_jumps(curve: Curve, tick: Int) {
  require Int.min_value() <= tick <= Int.max_value()
  claim if curve.at(tick) is some(pose) { pose.follows(curve.before(tick)) }
}
