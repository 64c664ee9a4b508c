// Says why each row has the right sign. The stream's last rows are the fuser's curves, and those
// never jump.
part of replay

spec fn has_same_signs(
  is_continuous: Bool,
  curves: [Curve],
  frames: [Frame],
  revisions: [Revision],
) -> Bool {
  opaque
  every frame in frames {
    every sensor, curve in curves {
      has_sign(is_continuous, curve, frame.tick, latest_pose(frame, sensor, revisions))
    }
  }
}

spec fn are_ticks_from(first: Int, frames: [Frame]) -> Bool {
  every position, frame in frames { frame.tick == first + position }
}

proof fn agree_on_pose_before(
  curve: Curve,
  first: Int,
  frames: [Frame],
  revisions: [Revision],
  sensor: Int,
  tick: Int,
) {
  require Int.min_value() <= first <= tick,
    curve.before(first) is none,
    are_ticks_from(first, frames)
  require every frame in frames {
    frame.tick >= tick or latest_pose(frame, sensor, revisions) == curve.at(frame.tick)
  }

  claim pose_before(frames, revisions, sensor, tick) == curve.before(min(tick, first + frames.size))

  if frames.size > 0 {
    agree_on_pose_before(curve, first, frames[..frames.size - 1], revisions, sensor, tick)
  }
}

// Only the ticks before this one have to be up to date.
proof fn row_is_signed(
  fuser: Fuser,
  frames: [Frame],
  revisions: [Revision],
  sensor: Int,
  tick: Int,
  row: Pose?,
) {
  require 0 <= sensor < fuser.curves.size, are_ticks_from(fuser.first_tick, frames)
  require fuser.first_tick <= tick <= min(fuser.first_tick + frames.size, fuser.next_tick)
  require has_sign(fuser.settings.is_continuous, fuser.curves[sensor], tick, row)
  require every frame in frames {
    frame.tick >= tick
      or has_sign(
        fuser.settings.is_continuous,
        fuser.curves[sensor],
        frame.tick,
        latest_pose(frame, sensor, revisions),
      )
  }

  claim is_signed_in(frames, revisions, fuser.settings.is_continuous, sensor, tick, row)

  if fuser.settings.is_continuous {
    // The stream and the curve have the same pose before this tick.
    curve_starts_with_the_stream(fuser, sensor)
    agree_on_pose_before(fuser.curves[sensor], fuser.first_tick, frames, revisions, sensor, tick)
    never_jumps(fuser.curves[sensor], tick)  // The curve's pose follows that one.
  }
}

proof fn last_rows_are_signed(fuser: Fuser, frames: [Frame], revisions: [Revision]) {
  require has_same_ticks(fuser, frames),
    has_same_signs(fuser.settings.is_continuous, fuser.curves, frames, revisions)
  claim every frame in frames {
    every sensor in 0..fuser.curves.size {
      is_signed_in(
        frames,
        revisions,
        fuser.settings.is_continuous,
        sensor,
        frame.tick,
        latest_pose(frame, sensor, revisions),
      )
    }
  } by {
    row_is_signed(
      fuser,
      frames,
      revisions,
      sensor,
      frame.tick,
      latest_pose(frame, sensor, revisions),
    )
  }
}

// `earlier` is the curves before the fuser emitted `next`.
proof fn signs_after_tick(
  earlier: [Curve],
  fuser: Fuser,
  frames: [Frame],
  revisions: [Revision],
  next: Frame,
) {
  require has_same_signs(fuser.settings.is_continuous, earlier, frames, revisions)
  require are_same_but_at(earlier, fuser.curves, next.tick), count_for(next.tick, revisions) == 0
  require are_ticks_from(fuser.first_tick, frames), next.tick == fuser.first_tick + frames.size
  require next.tick < fuser.next_tick, next.poses.size == fuser.curves.size
  require every sensor, pose in next.poses {
    has_sign(fuser.settings.is_continuous, fuser.curves[sensor], next.tick, pose)
  }

  claim has_same_signs(fuser.settings.is_continuous, fuser.curves, frames + [next], revisions)
  claim every sensor, pose in next.poses {
    is_signed_in(frames, revisions, fuser.settings.is_continuous, sensor, next.tick, pose)
  } by {
    row_is_signed(fuser, frames, revisions, sensor, next.tick, pose)
  }

  prove every sensor, pose in next.poses { latest_pose(next, sensor, revisions) == pose }
}

// `batch` is the revisions that one sample causes, and `past` is those before it.
proof fn signs_after_revisions(
  earlier: [Curve],
  later: [Curve],
  is_continuous: Bool,
  sensor: Int,
  frames: [Frame],
  past: [Revision],
  batch: [Revision],
) {
  require has_same_signs(is_continuous, earlier, frames, past)
  require later.size == earlier.size, 0 <= sensor < later.size
  require every other in 0..later.size {
    other == sensor or identical(later[other], earlier[other])
  }

  require every revision in batch {
    revision.sensor == sensor
      and has_sign(is_continuous, later[sensor], revision.tick, revision.pose)
  }

  require every frame in frames {
    batch.any(revision => revision.tick == frame.tick)
      or later[sensor].at(frame.tick) == earlier[sensor].at(frame.tick)
  }

  claim has_same_signs(is_continuous, later, frames, past + batch)

  prove every frame in frames {
    every other, curve in later {
      has_sign(is_continuous, curve, frame.tick, latest_pose(frame, other, past + batch))
    }
  } by {
    if other == sensor and batch.any(revision => revision.tick == frame.tick) {
      latest_is_revised(frame, sensor, past, batch)
    } else {
      others_leave_it_alone(frame, other, past, batch)
    }
  }
}

// A sample's revisions are in tick order, so the rest of them leave the earlier ticks alone.
proof fn revision_is_signed(
  fuser: Fuser,
  frames: [Frame],
  past: [Revision],
  batch: [Revision],
  position: Int,
) {
  require has_same_ticks(fuser, frames),
    has_same_signs(fuser.settings.is_continuous, fuser.curves, frames, past + batch)
  require 0 <= position < batch.size, batch[position].sensor < fuser.curves.size
  require fuser.first_tick <= batch[position].tick < fuser.next_tick
  require every revision in batch[position..] { revision.tick >= batch[position].tick }

  spec next = batch[position]

  require has_sign(fuser.settings.is_continuous, fuser.curves[next.sensor], next.tick, next.pose)

  claim is_signed_in(
    frames,
    past + batch[..position],
    fuser.settings.is_continuous,
    next.sensor,
    next.tick,
    next.pose,
  )

  spec done = past + batch[..position]
  prove every frame in frames {
    frame.tick >= next.tick
      or latest_pose(frame, next.sensor, done) == latest_pose(frame, next.sensor, past + batch)
  } by {
    if frame.tick < next.tick {
      others_leave_it_alone(frame, next.sensor, done, batch[position..])
    }
  }

  row_is_signed(fuser, frames, done, next.sensor, next.tick, next.pose)
}

// `done` is the revisions that the same sample has already caused, which were for other ticks.
proof fn changes_the_curve(
  curves: [Curve],
  frames: [Frame],
  past: [Revision],
  done: [Revision],
  position: Int,
  revision: Revision,
) {
  require has_same_signs(true, curves, frames, past),
    0 <= position < frames.size,
    revision.sensor < curves.size
  require frames[position].tick == revision.tick, every each in done { each.tick != revision.tick }
  require curves[revision.sensor].at(revision.tick) != revision.pose
  claim latest_pose(frames[position], revision.sensor, past + done) != revision.pose
}
