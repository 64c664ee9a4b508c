// Decides when each tick is emitted, and when it's revised. The fuser sees only the samples that
// have arrived, and a clock that its caller moves forward, just as it would on a live stream.
must only panic explicitly

part proofs/fuser

import ./blame { Blame }
import ./curve { Point }
import ./feed { Feed, Lateness, curve_after_tick, is_late, start_in_reach }
import ./orientation { Pose }
import ./settings { Settings }
import ./span { Span, widened }
import ./ticks { Rate, TickRange, tick_time }
import ./track { Sample }

// A tick as it's first emitted, with a pose for each sensor that isn't missing. `waited_for` is the
// sensor that the timeline blames for its wait.
pub data Frame { tick: Int, time: Int, emitted_at: Int, waited_for: Size, poses: List<Pose?> }

// A new pose for one sensor at a tick. A tick's revisions count from 1, whichever sensors they're
// for.
pub data Revision { tick: Int, time: Int, emitted_at: Int, number: Int, sensor: Size, pose: Pose }

pub type Fuser {
  pub readonly settings: Settings,
  pub readonly feeds: List<Feed>,
  // The earliest and latest event times that have arrived, from any sensor.
  covered: Span? = none,
  // Nothing more can arrive before this time, though it still can at this time.
  pub readonly clock: Int = -ticks.max_time,
  pub readonly last_arrival: Int = -ticks.max_time,
  // The ticks in first_tick..next_tick have been emitted.
  pub readonly first_tick: Int = 0,
  pub readonly next_tick: Int = 0,
  revisions_by_tick: Map<Int, Int> = Map(),
  blame: Blame,
}
  claim every method { @settings == old @settings }
  claim @feeds.size > 0 and @first_tick <= @next_tick
  claim -ticks.max_time <= @last_arrival <= @clock
  claim @blame.sensor_count == @feeds.size
  claim every tick, _ in @revisions_by_tick { @first_tick <= tick < @next_tick }
  claim every feed in @feeds { feed.is_set_up_for(@settings) }
  claim have_curves_for(@feeds, @settings.rate, @first_tick, @next_tick)
  claim if @covered is some(span) { is_span_of(span, @feeds) }
  claim if @covered is none {
    every feed in @feeds { not feed.track.has_by(ticks.max_time) }
  }

  // Every tick that has been emitted is certain. With a longest gap, a late sample can undo that,
  // but one that's on time still can't land at or before the tick.
  claim every tick in @first_tick..@next_tick {
    time = tick_time(@settings.rate, tick)
    is_covered(@feeds, time) and every feed in @feeds {
      time + feed.lateness.micros() < @clock
        and (@settings.max_gap is not none or feed.is_certain(time, @clock - 1))
    }
  }

spec fn is_span_of(span: Span, feeds: [Feed]) -> Bool {
  (any feed in feeds { feed.track.has(span.first) })
    and (any feed in feeds { feed.track.has(span.last) })
    and every feed in feeds {
      every time: Int {
        if feed.track.has(time) { span.first <= time <= span.last }
      }
    }
}

// True if the rig has a sample on each side of `time`, though they may be from different sensors.
pub spec fn is_covered(feeds: [Feed], time: Int) -> Bool {
  (any feed in feeds { feed.track.has_by(time) })
    and any feed in feeds { feed.track.has_between(time, ticks.max_time) }
}

// Sensors are known by their positions in `promises`.
pub fn Fuser.new(settings: Settings, promises: [Lateness]) -> Fuser {
  require promises.size > 0
  claim not result.has_started()
  claim result.settings == settings
  claim result.feeds.map(feed => feed.lateness) == promises
  claim every feed in result.feeds {
    every time: Int { not feed.track.has(time) }
  }

  feeds = promises.map(lateness => Feed.new(settings, lateness))
  blame = Blame.new(feeds.size, has_max_gap: settings.max_gap is not none)
  Fuser { settings, feeds, blame }
}

pub fn Fuser.has_started(self) -> Bool { @first_tick < @next_tick }

pub fn Fuser.emitted(self) -> TickRange {
  TickRange { rate: @settings.rate, first: @first_tick, next: @next_tick }
}

pub spec fn Fuser.is_certain(self, tick: Int, now: Int) -> Bool {
  time = tick_time(@settings.rate, tick)
  is_covered(@feeds, time) and every feed in @feeds { feed.is_certain(time, now) }
}

// Says that everything which arrives before `time` has been received.
pub fn Fuser.wait_until(edit self, time: Int) {
  require time >= @clock
  claim identical(self, Fuser { ..old self, clock: time })

  @clock = time
}

pub spec fn Fuser.revision_count(self, tick: Int) -> Int { @revisions_by_tick.get(tick) else 0 }

pub spec fn are_same_but_for(earlier: [Feed], later: [Feed], sensor: Int) -> Bool {
  later.size == earlier.size
    and 0 <= sensor < later.size
    and every other in 0..later.size { other == sensor or identical(later[other], earlier[other]) }
}

pub spec fn are_same_but_at(earlier: [Feed], later: [Feed], tick: Int) -> Bool {
  later.size == earlier.size
    and every sensor, feed in later { feed.is_same_but_at(earlier[sensor], tick) }
}

// Takes in a sample that arrives at the clock's time, and revises the emitted ticks that it
// changes.
pub fn Fuser.receive(edit self, sensor: Size, sample: Sample) -> List<Revision> {
  require sensor < @feeds.size
  claim terminates
  claim @clock == old @clock and @last_arrival == @clock
  claim @first_tick == old @first_tick and @next_tick == old @next_tick
  claim are_same_but_for(old @feeds, @feeds, sensor)
  claim @feeds[sensor].lateness == old @feeds[sensor].lateness

  // The sensor has the new sample, and its others stay as they were.
  claim @feeds[sensor].track.is_with((old self).feeds[sensor].track, sample)

  // A revision is stamped with its sample's arrival.
  claim every revision in result { revision.emitted_at == @clock }

  // A revision names an emitted tick, and carries its next number.
  claim every revision in result {
    @first_tick <= revision.tick < @next_tick
      and revision.time == tick_time(@settings.rate, revision.tick)
      and revision.number == (old self).revision_count(revision.tick) + 1
      and revision.number == @revision_count(revision.tick)
  }

  claim every later in 0..result.size {
    every earlier in 0..later { result[earlier].tick < result[later].tick }
  }

  // It gives the sensor's new pose, which is a change, if only of its sign.
  claim every revision in result {
    revision.sensor == sensor
      and @feeds[sensor].track.gives(revision.time, revision.pose)
      and @feeds[sensor].has_sign(revision.tick, revision.pose)
      and (old self).feeds[sensor].is_changed_by(revision.tick, revision.time, revision.pose)
  }

  // An emitted tick that isn't revised hasn't changed.
  claim every tick in @first_tick..@next_tick {
    result.any(revision => revision.tick == tick)
      or (@revision_count(tick) == (old self).revision_count(tick)
        and @feeds[sensor].is_unchanged_at(
          (old self).feeds[sensor],
          tick,
          tick_time(@settings.rate, tick),
        ))
  }

  // A sample that keeps its promise never changes a tick that's certain, or one that's after it.
  claim if not is_late(sample.time, @feeds[sensor].lateness, @clock) {
    every revision in result {
      @settings.max_gap is not none
        and revision.time < sample.time
        and not (old self).feeds[sensor].is_certain(revision.time, @clock - 1)
    }
  }

  // Only a late sample on its earlier side can make a time uncertain again.
  claim every time: Int {
    @feeds[sensor].is_certain(time, @clock - 1)
      or not (old self).feeds[sensor].is_certain(time, @clock - 1)
      or (is_late(sample.time, @feeds[sensor].lateness, @clock) and sample.time < time)
  }

  proof emitted_ticks_are_in_range(self)
  emitted = @emitted()
  if @last_arrival < @clock { @blame.start_moment(@covered) }
  @blame.note_sample(sensor, @feeds[sensor], sample.time, @clock)

  changes = @feeds[sensor].receive(sample, emitted)
  proof on_time_samples_change_only_what_is_uncertain(old self, sensor, sample, changes)
  prove every change in changes { @first_tick <= change.tick < @next_tick }

  @covered = widened(@covered, sample.time)
  @last_arrival = @clock

  var revisions = List<Revision>()
  for position, Point { tick, pose } in changes {
    invariant revisions.size == position and every done, revision in revisions {
      revision.tick == changes[done].tick
        and revision.pose == changes[done].pose
        and revision.time == tick_time(@settings.rate, revision.tick)
        and revision.emitted_at == @clock
        and revision.sensor == sensor
        and revision.number == (old self).revision_count(revision.tick) + 1
        and @revisions_by_tick.get(revision.tick) == revision.number
    }

    invariant every other: Int {
      revisions.any(revision => revision.tick == other)
        or @revisions_by_tick.get(other) == (old self).revisions_by_tick.get(other)
    }

    count = @revisions_by_tick.get(tick) else 0
    number = count.checked_add(1) else panic("a tick has fewer revisions than there are samples")
    @revisions_by_tick[tick] = number
    time = ticks.time_of(@settings.rate, tick)
    revisions.push(Revision { tick, time, emitted_at: @clock, number, sensor, pose })
  }

  prove every position, change in changes { revisions[position].tick == change.tick }
  revisions
}

// Emits the next tick, if it became certain before the clock's time.
pub fn Fuser.emit(edit self) -> Frame? {
  claim terminates
  claim if result is none { identical(self, old self) }
  claim @clock == old @clock and @last_arrival == old @last_arrival

  claim every tick: Int { @revision_count(tick) == (old self).revision_count(tick) }
  claim if result is some(frame) { @revision_count(frame.tick) == 0 }

  // No tick is skipped or repeated.
  claim if result is some(frame) {
    frame.time == tick_time(@settings.rate, frame.tick)
      and @next_tick == frame.tick + 1
      and if (old self).has_started() {
        frame.tick == old @next_tick and @first_tick == old @first_tick
      } else {
        @first_tick == frame.tick
      }
  }

  // It's certain for every sensor by the time that it's stamped with, and that time has passed.
  claim if result is some(frame) {
    frame.emitted_at < @clock and @is_certain(frame.tick, frame.emitted_at)
  }

  // The stamp isn't before the arrival of any sample that it could use, and is no later than it has
  // to be.
  claim if result is some(frame) {
    frame.emitted_at == @last_arrival
      or (frame.emitted_at > @last_arrival and not @is_certain(frame.tick, frame.emitted_at - 1))
  }

  claim if result is some(frame) {
    frame.waited_for < @feeds.size
      and (frame.emitted_at == @last_arrival
        or is_last_to_be_certain(@feeds, frame.waited_for, frame.time))
  }

  // The stream starts at the first tick that's certain.
  claim if result is some(frame) and not (old self).has_started() {
    every tick: Int { tick >= frame.tick or not @is_certain(tick, @clock - 1) }
  }

  // A tick that's certain isn't held back, even if it would be the first.
  claim if result is none and @last_arrival < @clock {
    if @has_started() {
      not @is_certain(@next_tick, @clock - 1)
    } else {
      every tick: Int { not @is_certain(tick, @clock - 1) }
    }
  }

  claim if result is some(frame) { are_rows_of(@feeds, frame.tick, frame.time, frame.poses) }

  // The samples stay as they were, and the earlier ticks keep their signs.
  claim if result is some(frame) { are_same_but_at(old @feeds, @feeds, frame.tick) }

  if @last_arrival >= @clock { return none }
  tick = if @has_started() { @next_tick } else { try @earliest_tick() }
  time = ticks.time_of(@settings.rate, tick)
  if not (@covered?.has(time) else false) { return none }
  (slowest, certain_from) = try last_to_be_certain(@feeds, time, @clock)
  waited_for = @blame.waited_for(@feeds, time, slowest, certain_from, @last_arrival)
  proof curves_end_before(self, tick)
  if not @has_started() { @first_tick = tick }
  @next_tick = tick + 1
  poses = emit_rows(edit @feeds, tick, time)
  proof curves_after_tick(old self, @feeds, tick, poses)
  Frame { tick, time, emitted_at: max(certain_from, @last_arrival), waited_for, poses }
}

fn emit_rows(edit feeds: [Feed], tick: Int, time: Int) -> List<Pose?> {
  proved require tick < Int.max_value() and every feed in feeds {
    every other: Int { other < tick or feed.curve_at(other) is none }
  }

  claim terminates
  claim are_same_but_at(old feeds, feeds, tick) and are_rows_of(feeds, tick, time, result)

  var rows: List<Pose?> = List.filled(feeds.size, none)
  for sensor in 0..feeds.size { rows[sensor] = feeds[sensor].emit(tick, time) }
  rows
}

pub spec fn are_rows_of(feeds: [Feed], tick: Int, time: Int, rows: [Pose?]) -> Bool {
  rows.size == feeds.size and every sensor, feed in feeds {
    feed.track.gives(time, rows[sensor])
      and feed.track.has_pose(time) == (rows[sensor] is not none)
      and feed.has_sign(tick, rows[sensor])
  }
}

// Returns the first tick that has a sample at or before it, going by those so far. With no longest
// gap, it needs one from every sensor.
fn Fuser.earliest_tick(self) -> Int? {
  claim if result is some(tick) { ticks.is_in_range(@settings.rate, tick) }
  claim every tick: Int {
    (result is some(earliest) and earliest <= tick)
      == if @settings.max_gap is none {
        every feed in @feeds { feed.track.has_by(tick_time(@settings.rate, tick)) }
      } else {
        any feed in @feeds { feed.track.has_by(tick_time(@settings.rate, tick)) }
      }
  }

  if @settings.max_gap is not none {
    return ticks.first_tick_from(@settings.rate, (try @covered).first)
  }

  var start = -ticks.max_time
  for position, feed in @feeds {
    // `start` is the latest of the first samples so far.
    invariant every done in @feeds[..position] { done.track.has_by(start) }
    invariant position == 0 or any done in @feeds[..position] { not done.track.has_by(start - 1) }
    invariant position > 0 or start == -ticks.max_time

    first = try feed.track.at_or_after(-ticks.max_time)
    start = max(start, first.time)
  }

  ticks.first_tick_from(@settings.rate, start)
}

spec fn is_last_to_be_certain(feeds: [Feed], sensor: Size, time: Int) -> Bool {
  sensor < feeds.size and every now: Int {
    if feeds[sensor].is_certain(time, now) {
      every feed in feeds { feed.is_certain(time, now) }
    }
  }
}

// Returns the sensor whose neighbours of `time` are the last to become certain, and when they do.
// Returns none unless that's before `clock`.
fn last_to_be_certain(feeds: [Feed], time: Int, clock: Int) -> (Size, Int)? {
  require feeds.size > 0, time <= 2 * ticks.max_time
  claim if result is some((_, from)) {
    from < clock and every feed in feeds { feed.is_certain(time, from) }
  }

  claim if result is some((sensor, from)) {
    is_last_to_be_certain(feeds, sensor, time) and not feeds[sensor].is_certain(time, from - 1)
  }

  claim if result is none {
    any feed in feeds { not feed.is_certain(time, clock - 1) }
  }

  var last: Size = 0, latest = Int.min_value()
  for sensor, feed in feeds {
    from = try feed.certain_from(time)
    if from >= clock { return none }
    if from > latest {
      last = sensor
      latest = from
    }
  }

  (last, latest)
}
