// Says why each row has the right sign. The stream's last rows are the fuser's curves, and those
// never jump.
part of replay

spec fn has_same_signs(feeds: [Feed], frames: [Frame], revisions: [Revision]) -> Bool {
  opaque
  every frame in frames {
    every sensor, feed in feeds {
      feed.has_sign(frame.tick, latest_pose(frame, sensor, revisions))
    }
  }
}

spec fn are_ticks_from(first: Int, frames: [Frame]) -> Bool {
  every position, frame in frames { frame.tick == first + position }
}

proof fn agree_on_pose_before(
  curve: Curve,
  first: Int,
  frames: [Frame],
  revisions: [Revision],
  sensor: Int,
  tick: Int,
) {
  require Int.min_value() <= first <= tick,
    curve.before(first) is none,
    are_ticks_from(first, frames)
  require every frame in frames {
    frame.tick >= tick or latest_pose(frame, sensor, revisions) == curve.at(frame.tick)
  }

  claim pose_before(frames, revisions, sensor, tick) == curve.before(min(tick, first + frames.size))

  if frames.size > 0 {
    agree_on_pose_before(curve, first, frames[..frames.size - 1], revisions, sensor, tick)
  }
}

// Only the ticks before this one have to be up to date.
proof fn row_is_signed(
  fuser: Fuser,
  frames: [Frame],
  revisions: [Revision],
  sensor: Int,
  tick: Int,
  row: Pose?,
) {
  require 0 <= sensor < fuser.feeds.size, are_ticks_from(fuser.first_tick, frames)
  require fuser.first_tick <= tick <= min(fuser.first_tick + frames.size, fuser.next_tick)
  require fuser.feeds[sensor].has_sign(tick, row)
  require every frame in frames {
    frame.tick >= tick
      or fuser.feeds[sensor].has_sign(frame.tick, latest_pose(frame, sensor, revisions))
  }

  claim is_signed_in(frames, revisions, fuser.settings.is_continuous, sensor, tick, row)

  if fuser.feeds[sensor].curve is some(curve) {
    // The stream and the curve have the same pose before this tick.
    curve_starts_with_the_stream(fuser.feeds[sensor], fuser.emitted())
    agree_on_pose_before(curve, fuser.first_tick, frames, revisions, sensor, tick)
    never_jumps(curve, tick)  // The curve's pose follows that one.
  }
}

proof fn last_rows_are_signed(fuser: Fuser, frames: [Frame], revisions: [Revision]) {
  require has_same_ticks(fuser, frames), has_same_signs(fuser.feeds, frames, revisions)
  claim every frame in frames {
    every sensor in 0..fuser.feeds.size {
      is_signed_in(
        frames,
        revisions,
        fuser.settings.is_continuous,
        sensor,
        frame.tick,
        latest_pose(frame, sensor, revisions),
      )
    }
  } by {
    row_is_signed(
      fuser,
      frames,
      revisions,
      sensor,
      frame.tick,
      latest_pose(frame, sensor, revisions),
    )
  }
}

// `earlier` is the feeds before the fuser emitted `next`.
proof fn signs_after_tick(
  earlier: [Feed],
  fuser: Fuser,
  frames: [Frame],
  revisions: [Revision],
  next: Frame,
) {
  require has_same_signs(earlier, frames, revisions)
  require are_same_but_at(earlier, fuser.feeds, next.tick), count_for(next.tick, revisions) == 0
  require are_ticks_from(fuser.first_tick, frames), next.tick == fuser.first_tick + frames.size
  require next.tick < fuser.next_tick, next.poses.size == fuser.feeds.size
  require every sensor, pose in next.poses { fuser.feeds[sensor].has_sign(next.tick, pose) }

  claim has_same_signs(fuser.feeds, frames + [next], revisions)
  claim every sensor, pose in next.poses {
    is_signed_in(frames, revisions, fuser.settings.is_continuous, sensor, next.tick, pose)
  } by {
    row_is_signed(fuser, frames, revisions, sensor, next.tick, pose)
  }

  prove every sensor, pose in next.poses { latest_pose(next, sensor, revisions) == pose }
}

// `batch` is the revisions that one sample causes, and `past` is those before it.
proof fn signs_after_revisions(
  earlier: [Feed],
  later: [Feed],
  sensor: Int,
  frames: [Frame],
  past: [Revision],
  batch: [Revision],
) {
  require has_same_signs(earlier, frames, past)
  require are_same_but_for(earlier, later, sensor),
    (later[sensor].curve is none) == (earlier[sensor].curve is none)
  require every revision in batch {
    revision.sensor == sensor and later[sensor].has_sign(revision.tick, revision.pose)
  }

  require every frame in frames {
    batch.any(revision => revision.tick == frame.tick)
      or later[sensor].curve_at(frame.tick) == earlier[sensor].curve_at(frame.tick)
  }

  claim has_same_signs(later, frames, past + batch)

  prove every frame in frames {
    every other, feed in later {
      feed.has_sign(frame.tick, latest_pose(frame, other, past + batch))
    }
  } by {
    if other == sensor and batch.any(revision => revision.tick == frame.tick) {
      latest_is_revised(frame, sensor, past, batch)
    } else {
      others_leave_it_alone(frame, other, past, batch)
    }
  }
}

// A sample's revisions are in tick order, so the rest of them leave the earlier ticks alone.
proof fn revision_is_signed(
  fuser: Fuser,
  frames: [Frame],
  past: [Revision],
  batch: [Revision],
  position: Int,
) {
  require has_same_ticks(fuser, frames), has_same_signs(fuser.feeds, frames, past + batch)
  require 0 <= position < batch.size, batch[position].sensor < fuser.feeds.size
  require fuser.first_tick <= batch[position].tick < fuser.next_tick
  require every revision in batch[position..] { revision.tick >= batch[position].tick }

  spec next = batch[position]

  require fuser.feeds[next.sensor].has_sign(next.tick, next.pose)

  claim is_signed_in(
    frames,
    past + batch[..position],
    fuser.settings.is_continuous,
    next.sensor,
    next.tick,
    next.pose,
  )

  spec done = past + batch[..position]
  prove every frame in frames {
    frame.tick >= next.tick
      or latest_pose(frame, next.sensor, done) == latest_pose(frame, next.sensor, past + batch)
  } by {
    if frame.tick < next.tick {
      others_leave_it_alone(frame, next.sensor, done, batch[position..])
    }
  }

  row_is_signed(fuser, frames, done, next.sensor, next.tick, next.pose)
}

// `done` is the revisions that the same sample has already caused, which were for other ticks.
proof fn changes_the_curve(
  feeds: [Feed],
  frames: [Frame],
  past: [Revision],
  done: [Revision],
  position: Int,
  revision: Revision,
) {
  require has_same_signs(feeds, frames, past),
    0 <= position < frames.size,
    revision.sensor < feeds.size
  require frames[position].tick == revision.tick, every each in done { each.tick != revision.tick }
  require feeds[revision.sensor].curve is not none,
    feeds[revision.sensor].curve_at(revision.tick) != revision.pose
  claim latest_pose(frames[position], revision.sensor, past + done) != revision.pose
}
