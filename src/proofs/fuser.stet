// Says why a tick keeps the curves in step with the tracks, and why a sample that keeps its promise
// leaves the certain ticks alone.
part of fuser

proof fn emitted_ticks_are_in_range(fuser: Fuser) {
  claim fuser.emitted().is_valid()
  claim not fuser.has_started() or every tick in fuser.first_tick..=fuser.next_tick {
    ticks.is_in_range(fuser.settings.rate, tick)
  }
}

spec fn have_curves_for(feeds: [Feed], rate: Rate, first: Int, next: Int) -> Bool {
  opaque
  every feed in feeds { feed.has_curve_for(TickRange { rate, first, next }) }
}

proof fn curves_end_before(fuser: Fuser, tick: Int) {
  require not fuser.has_started() or tick == fuser.next_tick
  claim every feed in fuser.feeds {
    every other: Int { other < tick or feed.curve_at(other) is none }
  }
}

proof fn curves_after_tick(fuser: Fuser, feeds: [Feed], tick: Int, rows: [Pose?]) {
  spec rate = fuser.settings.rate

  require not fuser.has_started() or tick == fuser.next_tick
  require Int.min_value() <= tick < Int.max_value(),
    -ticks.max_time <= tick_time(rate, tick) <= ticks.max_time
  require are_same_but_at(fuser.feeds, feeds, tick),
    are_rows_of(feeds, tick, tick_time(rate, tick), rows)

  spec first = if fuser.has_started() { fuser.first_tick } else { tick }
  claim have_curves_for(feeds, rate, first, tick + 1)

  prove every sensor, feed in feeds {
    feed.has_curve_for(TickRange { rate, first, next: tick + 1 })
  } by {
    curve_after_tick(fuser.feeds[sensor], feed, fuser.emitted(), tick, rows[sensor])
  }
}

proof fn only_late_samples_reach_what_is_certain(
  feed: Feed,
  time: Int,
  newcomer: Sample,
  now: Int,
) {
  claim if feed.is_certain(time, now - 1) and feed.track.is_in_reach(time, newcomer) {
    is_late(newcomer.time, feed.lateness, now)
  }
}

proof fn on_time_samples_change_only_what_is_uncertain(
  fuser: Fuser,
  sensor: Size,
  newcomer: Sample,
  changes: [Point],
) {
  require sensor < fuser.feeds.size
  require start_in_reach(changes, fuser.feeds[sensor].track, newcomer, fuser.emitted())
  require every change in changes { change.tick < fuser.next_tick }
  claim if not is_late(newcomer.time, fuser.feeds[sensor].lateness, fuser.clock) {
    every change in changes {
      time = tick_time(fuser.settings.rate, change.tick)
      fuser.settings.max_gap is not none
        and time < newcomer.time
        and not fuser.feeds[sensor].is_certain(time, fuser.clock - 1)
    }
  }

  // The first tick in its reach is uncertain, and a later tick can't be certain any sooner.
  prove every tick in fuser.first_tick..fuser.next_tick {
    time = tick_time(fuser.settings.rate, tick)
    if fuser.feeds[sensor].is_certain(time, fuser.clock - 1)
        and fuser.feeds[sensor].track.is_in_reach(time, newcomer) {
      is_late(newcomer.time, fuser.feeds[sensor].lateness, fuser.clock)
    }
  } by {
    // That holds of any feed, at any time.
    only_late_samples_reach_what_is_certain(
      fuser.feeds[sensor],
      tick_time(fuser.settings.rate, tick),
      newcomer,
      fuser.clock,
    )
  }
}
