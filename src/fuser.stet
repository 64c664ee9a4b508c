// Decides when each tick is emitted. The fuser sees only the samples that have arrived, and a clock
// that its caller moves forward, just as it would on a live stream.
import ./orientation { Pose }
import ./ticks { Rate, tick_time }
import ./track { Sample, Track }

// The longest that a sensor promises to take, from a sample's event time to its arrival.
pub type Lateness = Duration where it >= 0s, "can't be negative"

pub data Feed { lateness: Lateness, track: Track }

// A tick as it's first emitted, with a pose for each sensor. `waited_for` is the sensor whose
// neighbours were the last to become certain.
pub data Frame { tick: Int, time: Int, emitted_at: Int, waited_for: Size, poses: List<Pose> }

pub type Fuser {
  pub readonly rate: Rate,
  pub readonly feeds: List<Feed>,
  // Nothing more can arrive before this time, though it still can at this time.
  pub readonly clock: Int = -ticks.max_time,
  last_arrival: Int = -ticks.max_time,
  // The ticks in first_tick..next_tick have been emitted.
  pub readonly first_tick: Int = 0,
  pub readonly next_tick: Int = 0,
}
  claim @feeds.size > 0 and @first_tick <= @next_tick

  // Every tick that has been emitted is certain.
  claim every tick in @first_tick..@next_tick {
    every feed in @feeds { feed.is_certain(tick_time(@rate, tick), @clock - 1) }
  }

// True if there's a sample on each side of `time`, and once `now` has passed, any sample that would
// be a nearer neighbour, or would replace one, has broken its promise.
pub spec fn Feed.is_certain(self, time: Int, now: Int) -> Bool {
  (any before: Int { @track.has(before) and before <= time }) and any after: Int {
    @track.has(after) and time <= after and after + @lateness.micros() <= now
  }
}

// Returns none while a neighbour is missing.
fn Feed.certain_from(self, time: Int) -> Int? {
  claim every now: Int {
    @is_certain(time, now) == (result is some(from) and from <= now)
  }

  _ = try @track.at_or_before(time)
  after = try @track.at_or_after(time)
  after.time + @lateness.micros()
}

// Sensors are known by their positions in `promises`.
pub fn Fuser.new(rate: Rate, promises: [Lateness]) -> Fuser {
  require promises.size > 0
  claim not result.has_started()
  claim result.rate == rate and result.feeds.map(feed => feed.lateness) == promises

  Fuser { rate, feeds: promises.map(lateness => Feed { lateness, track: Track.new() }) }
}

pub fn Fuser.has_started(self) -> Bool { @first_tick < @next_tick }

// Says that everything which arrives before `time` has been received.
pub fn Fuser.wait_until(edit self, time: Int) {
  require time >= @clock
  claim identical(self, Fuser { ..old self, clock: time })

  @clock = time
}

// Takes in a sample that arrives at the clock's time.
pub fn Fuser.receive(edit self, sensor: Size, sample: Sample) {
  require sensor < @feeds.size

  @feeds[sensor].track.add(sample)
  @last_arrival = @clock
}

// Emits the next tick, if it became certain before the clock's time.
pub fn Fuser.emit(edit self) -> Frame? {
  claim if result is none { identical(self, old self) }
  claim identical(@feeds, old @feeds) and @rate == old @rate and @clock == old @clock

  // No tick is skipped or repeated.
  claim if result is some(frame) {
    frame.time == tick_time(@rate, frame.tick)
      and @next_tick == frame.tick + 1
      and if (old self).has_started() {
        frame.tick == old @next_tick and @first_tick == old @first_tick
      } else {
        @first_tick == frame.tick
      }
  }

  // It's certain for every sensor by the time that it's stamped with, and that time has passed.
  claim if result is some(frame) {
    frame.emitted_at < @clock
      and every feed in @feeds { feed.is_certain(frame.time, frame.emitted_at) }
  }

  // Once the stream has started, a tick that's certain isn't held back.
  claim if result is none and @has_started() and @last_arrival < @clock {
    any feed in @feeds {
      not feed.is_certain(tick_time(@rate, @next_tick), @clock - 1)
    }
  }

  claim if result is some(frame) {
    frame.poses.size == @feeds.size and every sensor in 0..@feeds.size {
      @feeds[sensor].track.pose_at(frame.time) == frame.poses[sensor]
    }
  }

  if @last_arrival >= @clock { return none }
  tick = if @has_started() { @next_tick } else { try @earliest_tick() }
  time = ticks.time_of(@rate, tick)
  (waited_for, certain_from) = try last_to_be_certain(@feeds, time, @clock)
  poses = @feeds.map(feed => feed.track.pose_at(time) else panic("both neighbours are certain"))

  if not @has_started() { @first_tick = tick }
  @next_tick = tick + 1

  // A late sample can make a tick certain at a time that has already gone by.
  Frame { tick, time, emitted_at: max(certain_from, @last_arrival), waited_for, poses }
}

// Returns the first tick that has a sample of every sensor at or before it, going by those so far.
fn Fuser.earliest_tick(self) -> Int? {
  var start = -ticks.max_time
  for feed in @feeds {
    first = try feed.track.at_or_after(-ticks.max_time)
    start = max(start, first.time)
  }

  ticks.first_from(@rate, start)
}

// Returns the sensor whose neighbours of `time` are the last to become certain, and when they do.
// Returns none unless that's before `clock`.
fn last_to_be_certain(feeds: [Feed], time: Int, clock: Int) -> (Size, Int)? {
  require feeds.size > 0
  claim if result is some((_, from)) {
    from < clock and every feed in feeds { feed.is_certain(time, from) }
  }

  claim if result is none {
    any feed in feeds { not feed.is_certain(time, clock - 1) }
  }

  var last: Size = 0, latest = Int.min_value()
  for sensor, feed in feeds {
    from = try feed.certain_from(time)
    if from >= clock { return none }
    if from > latest {
      last = sensor
      latest = from
    }
  }

  (last, latest)
}
