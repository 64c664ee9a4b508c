// Says how a fuser's curves agree with its tracks, and why a sample and a tick keep them so.
part of fuser

// True if each curve has its track's rotation at the ticks in first..next, and no pose elsewhere.
spec fn are_curves_of(curves: [Curve], feeds: [Feed], rate: Rate, first: Int, next: Int) -> Bool {
  opaque
  curves.size == feeds.size
    and every sensor, curve in curves { is_curve_of(curve, feeds[sensor].track, rate, first, next) }
}

spec fn is_curve_of(curve: Curve, track: Track, rate: Rate, first: Int, next: Int) -> Bool {
  every tick: Int {
    if first <= tick < next {
      time = tick_time(rate, tick)
      -ticks.max_time <= time <= ticks.max_time and track.gives(time, curve.at(tick))
    } else {
      curve.at(tick) is none
    }
  }
}

pub spec fn are_same_but_at(earlier: [Curve], later: [Curve], tick: Int) -> Bool {
  later.size == earlier.size and every sensor, curve in later {
    every other: Int {
      other == tick or curve.at(other) == earlier[sensor].at(other)
    }
  }
}

spec fn are_ticks_in_reach(track: Track, rate: Rate, newcomer: Sample, from: Int, to: Int) -> Bool {
  from <= to and every tick in from..to {
    ticks.is_in_range(rate, tick) and track.is_in_reach(tick_time(rate, tick), newcomer)
  }
}

spec fn is_added(later: Track, earlier: Track, sample: Sample) -> Bool {
  later.is_with(earlier, sample) and keeps_the_rest(later, earlier, sample)
}

spec fn keeps_the_rest(later: Track, earlier: Track, newcomer: Sample) -> Bool {
  every time: Int {
    earlier.is_in_reach(time, newcomer) or later.is_unchanged_at(earlier, time)
  }
}

// True if `later` has the track's rotations in from..to, and `earlier`'s elsewhere.
spec fn has_rotations(
  later: Curve,
  earlier: Curve,
  track: Track,
  rate: Rate,
  from: Int,
  to: Int,
) -> Bool {
  every tick: Int {
    if from <= tick < to {
      later.at(tick) is not none
        and track.has_pose(tick_time(rate, tick))
        and track.gives(tick_time(rate, tick), later.at(tick))
    } else {
      later.at(tick)?.standard() == earlier.at(tick)?.standard()
    }
  }
}

spec fn is_reach_of(fuser: Fuser, sensor: Size, newcomer: Sample, from: Int, to: Int) -> Bool {
  sensor < fuser.feeds.size
    and fuser.first_tick <= from <= to
    and (from == to or to <= fuser.next_tick)
    and every tick in fuser.first_tick..fuser.next_tick {
      (from <= tick < to)
        == fuser.feeds[sensor].track.is_in_reach(tick_time(fuser.settings.rate, tick), newcomer)
    }
}

proof fn only_late_samples_reach_what_is_certain(
  feed: Feed,
  time: Int,
  newcomer: Sample,
  now: Int,
) {
  claim if feed.is_certain(time, now - 1) and feed.track.is_in_reach(time, newcomer) {
    is_late(newcomer.time, feed.lateness, now)
  }
}

// This covers the ticks after the sample's reach too, since it may flip their signs.
proof fn on_time_samples_reach_only_what_is_uncertain(
  fuser: Fuser,
  sensor: Size,
  newcomer: Sample,
  from: Int,
  to: Int,
) {
  require is_reach_of(fuser, sensor, newcomer, from, to)
  claim if from < to and not is_late(newcomer.time, fuser.feeds[sensor].lateness, fuser.clock) {
    fuser.settings.max_gap is not none and every tick in from..fuser.next_tick {
      tick_time(fuser.settings.rate, tick) < newcomer.time
        and not fuser.feeds[sensor].is_certain(
          tick_time(fuser.settings.rate, tick),
          fuser.clock - 1,
        )
    }
  }

  // The first tick in its reach is uncertain, and a later tick can't be certain any sooner.
  if from < to {
    only_late_samples_reach_what_is_certain(
      fuser.feeds[sensor],
      tick_time(fuser.settings.rate, from),
      newcomer,
      fuser.clock,
    )
  }
}

proof fn curves_after_sample(
  fuser: Fuser,
  curves: [Curve],
  feeds: [Feed],
  sensor: Size,
  newcomer: Sample,
  from: Int,
  to: Int,
  changes: [Point],
) {
  require fuser.settings.is_continuous, is_reach_of(fuser, sensor, newcomer, from, to)
  require curves.size == fuser.curves.size, feeds.size == fuser.feeds.size
  require every other in 0..feeds.size {
    other == sensor
      or (identical(feeds[other], fuser.feeds[other])
        and identical(curves[other], fuser.curves[other]))
  }

  require keeps_the_rest(feeds[sensor].track, fuser.feeds[sensor].track, newcomer)
  require has_rotations(
    curves[sensor],
    fuser.curves[sensor],
    feeds[sensor].track,
    fuser.settings.rate,
    from,
    to,
  )
  require curves[sensor].differs_by(fuser.curves[sensor], changes)
  claim are_curves_of(curves, feeds, fuser.settings.rate, fuser.first_tick, fuser.next_tick)
  claim every change in changes {
    change.tick < fuser.next_tick
      and feeds[sensor].track.gives(tick_time(fuser.settings.rate, change.tick), change.pose)
  }

  claim every tick in from..to {
    changes.any(change => change.tick == tick)
      or feeds[sensor].track.is_unchanged_at(
        fuser.feeds[sensor].track,
        tick_time(fuser.settings.rate, tick),
      )
  }

  prove is_curve_of(
    fuser.curves[sensor],
    fuser.feeds[sensor].track,
    fuser.settings.rate,
    fuser.first_tick,
    fuser.next_tick,
  )
  prove is_curve_of(
    curves[sensor],
    feeds[sensor].track,
    fuser.settings.rate,
    fuser.first_tick,
    fuser.next_tick,
  )
}

proof fn curves_after_tick(fuser: Fuser, curves: [Curve], tick: Int, poses: [Pose?]) {
  require fuser.settings.is_continuous, not fuser.has_started() or tick == fuser.next_tick
  require -ticks.max_time <= tick_time(fuser.settings.rate, tick) <= ticks.max_time
  require are_same_but_at(fuser.curves, curves, tick), poses.size == curves.size
  require every sensor, pose in poses {
    pose == curves[sensor].at(tick)
      and fuser.feeds[sensor].track.gives(tick_time(fuser.settings.rate, tick), pose)
  }

  claim are_curves_of(
    curves,
    fuser.feeds,
    fuser.settings.rate,
    if fuser.has_started() { fuser.first_tick } else { tick },
    tick + 1,
  )

  spec first = if fuser.has_started() { fuser.first_tick } else { tick }
  prove every sensor, curve in curves {
    is_curve_of(curve, fuser.feeds[sensor].track, fuser.settings.rate, first, tick + 1)
  } by {
    prove is_curve_of(
      fuser.curves[sensor],
      fuser.feeds[sensor].track,
      fuser.settings.rate,
      fuser.first_tick,
      fuser.next_tick,
    )
    prove fuser.feeds[sensor].track.gives(tick_time(fuser.settings.rate, tick), poses[sensor])
    prove curve.at(tick) == poses[sensor]
  }
}

pub proof fn curve_starts_with_the_stream(fuser: Fuser, sensor: Int) {
  require fuser.settings.is_continuous, 0 <= sensor < fuser.curves.size
  claim fuser.curves[sensor].before(fuser.first_tick) is none

  has_none_before(fuser.curves[sensor], fuser.first_tick)
}
