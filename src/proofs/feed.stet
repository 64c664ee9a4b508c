// Says why a feed's curve still agrees with its track, after a sample or a tick.
part of feed

spec fn are_ticks_in_reach(track: Track, rate: Rate, newcomer: Sample, from: Int, to: Int) -> Bool {
  from <= to and every tick in from..to {
    ticks.is_in_range(rate, tick) and track.is_in_reach(tick_time(rate, tick), newcomer)
  }
}

spec fn is_added(later: Track, earlier: Track, sample: Sample) -> Bool {
  later.is_with(earlier, sample) and keeps_the_rest(later, earlier, sample)
}

spec fn keeps_the_rest(later: Track, earlier: Track, newcomer: Sample) -> Bool {
  every time: Int {
    earlier.is_in_reach(time, newcomer) or later.is_unchanged_at(earlier, time)
  }
}

// True if `later` has the track's rotations in from..to, and `earlier`'s elsewhere.
spec fn has_rotations(
  later: Curve,
  earlier: Curve,
  track: Track,
  rate: Rate,
  from: Int,
  to: Int,
) -> Bool {
  every tick: Int {
    if from <= tick < to {
      later.at(tick) is not none
        and track.has_pose(tick_time(rate, tick))
        and track.gives(tick_time(rate, tick), later.at(tick))
    } else {
      later.at(tick)?.standard() == earlier.at(tick)?.standard()
    }
  }
}

proof fn curve_after_sample(
  earlier: Feed,
  later: Feed,
  newcomer: Sample,
  emitted: TickRange,
  from: Int,
  to: Int,
  changes: [Point],
) {
  require earlier.has_curve_for(emitted), keeps_the_rest(later.track, earlier.track, newcomer)
  require emitted.first <= from <= to, from == to or to <= emitted.next
  require every tick in emitted.first..emitted.next {
    (from <= tick < to) == earlier.track.is_in_reach(tick_time(emitted.rate, tick), newcomer)
  }

  require earlier.curve is some(had)
    and later.curve is some(curve)
    and has_rotations(curve, had, later.track, emitted.rate, from, to)
    and curve.differs_by(had, changes)
  claim later.has_curve_for(emitted)
  claim every change in changes {
    change.tick < emitted.next
      and later.track.gives(tick_time(emitted.rate, change.tick), change.pose)
  }

  claim every tick in from..to {
    changes.any(change => change.tick == tick)
      or later.track.is_unchanged_at(earlier.track, tick_time(emitted.rate, tick))
  }
}

pub proof fn curve_after_tick(
  earlier: Feed,
  later: Feed,
  emitted: TickRange,
  tick: Int,
  row: Pose?,
) {
  require earlier.has_curve_for(emitted), emitted.first == emitted.next or tick == emitted.next
  require emitted.first <= emitted.next, tick < Int.max_value(), tick >= Int.min_value()
  require -ticks.max_time <= tick_time(emitted.rate, tick) <= ticks.max_time
  require later.is_same_but_at(earlier, tick), later.has_sign(tick, row)
  require later.track.gives(tick_time(emitted.rate, tick), row)
  claim later.has_curve_for(TickRange {
    rate: emitted.rate,
    first: if emitted.first < emitted.next { emitted.first } else { tick },
    next: tick + 1,
  })
}

pub proof fn curve_starts_with_the_stream(feed: Feed, emitted: TickRange) {
  require feed.has_curve_for(emitted)
  claim if feed.curve is some(curve) { curve.before(emitted.first) is none }

  // It has no pose at any earlier tick.
  if feed.curve is some(curve) { has_none_before(curve, emitted.first) }
}
