// Compares the whole stream with a slow model of SPEC.md and --max-gap, which steps through every
// microsecond. Its sensors only turn about one axis, so it works with exact angles and has no
// quaternions.
import random
import ./helpers { degrees_between, turned }
import ./orientation { Pose }
import ./ticks { Rate }
import ./track { MaxGap }

type Instant = Int where -10 <= it <= 30
type Delay = Int where -2 <= it <= 25
type Ninths = Int where 0 <= it < 18  // Of a turn, and twice around to get both signs.
type Promise = Int where 0 <= it <= 8
type Gap = Int where 0 <= it <= 12
type Kilohertz = Int where 100 <= it <= 1000
type SensorCount = Int where 1 <= it <= 3

data Sent { sensor: u8, time: Instant, delay: Delay, ninths: Ninths }

// A fraction of degrees.
data Angle { numerator: Int, denominator: Int }

fn Angle.is_same_as(self, other: Angle) -> Bool {
  difference = @numerator * other.denominator - other.numerator * @denominator
  difference % (360 * @denominator * other.denominator) == 0
}

data Label { emitted_at: Int, tick: Int, time: Int, revision: Int, sensor: Int }
data Emitted { at: Int, tick: Int, revision: Int, angles: List<Angle?> }

type Model {
  kilohertz: Int,
  max_gap: Gap?,
  promises: List<Int>,
  degrees: Map<(Int, Int), Int> = Map(),  // By sensor and event time.
  emitted: List<Emitted> = [],
  stream: List<(Label, Angle?)> = [],
  late: List<(Int, Int, Int)> = [],  // Each late sample's sensor, event time and arrival.
}

fn Model.time_of(self, tick: Int) -> Int { (tick * 1000).floor_div(@kilohertz) }

fn Model.times_of(self, sensor: Int) -> List<Int> {
  @degrees.keys().filter(key => key.0 == sensor).map(key => key.1)
}

// Returns the two of these times that the tick's pose would be made from.
fn Model.neighbours(self, times: [Int], tick: Int) -> (Int, Int)? {
  before = try times.filter(time => time <= @time_of(tick)).max()
  after = try times.filter(time => time >= @time_of(tick)).min()
  if @max_gap is some(gap) and after - before > gap { return none }
  (before, after)
}

fn Model.angle(self, sensor: Int, tick: Int) -> Angle? {
  (before, after) = try @neighbours(@times_of(sensor), tick)
  start = @degrees[(sensor, before)]
  shorter_turn = (@degrees[(sensor, after)] - start + 180).floor_mod(360) - 180
  span = max(after - before, 1)
  Angle { numerator: start * span + shorter_turn * (@time_of(tick) - before), denominator: span }
}

fn Model.is_certain(self, tick: Int, now: Int) -> Bool {
  if @max_gap is some(gap) { return @is_certain_within(gap, tick, now) }
  for sensor, promise in @promises {
    (before, after) = @neighbours(@times_of(sensor), tick) else return false
    for time in before..=after {
      if now + 1 - time <= promise { return false }
    }
  }

  true
}

// Tries each sample that could still arrive on time, in place of working out a deadline.
fn Model.is_certain_within(self, gap: Int, tick: Int, now: Int) -> Bool {
  time = @time_of(tick)
  all = @degrees.keys().map(key => key.1)
  if not (all.any(other => other <= time) and all.any(other => other >= time)) { return false }
  for sensor, promise in @promises {
    for newcomer in max(now + 1 - promise, time - gap)..=time + gap {
      if @neighbours(@times_of(sensor) + [newcomer], tick) is some((before, after))
          and (before == newcomer or after == newcomer) {
        return false
      }
    }
  }

  true
}

fn Model.write(edit self, now: Int, state: Emitted, sensor: Int) {
  time = @time_of(state.tick)
  label = Label { emitted_at: now, tick: state.tick, time, revision: state.revision, sensor }
  @stream.push((label, state.angles[sensor]))
}

fn Model.receive(edit self, now: Int, sensor: Int, sent: Sent) {
  @degrees[(sensor, sent.time)] = sent.ninths * 40
  is_late = sent.delay > @promises[sensor]
  if is_late { @late.push((sensor, sent.time, now)) }
  for index in 0..@emitted.size {
    angle = @angle(sensor, @emitted[index].tick)
    is_same = match (angle, @emitted[index].angles[sensor]) {
      (some(new), some(earlier)) => new.is_same_as(earlier)
      (none, none) => true
      else => false
    }

    if is_same { continue }
    expect is_late or @follows_a_late_one(sensor, sent.time, @emitted[index])
    @emitted[index].angles[sensor] = angle
    @emitted[index].revision += 1
    @write(now, @emitted[index], sensor)
  }
}

fn Model.follows_a_late_one(self, sensor: Int, event: Int, state: Emitted) -> Bool {
  time = @time_of(state.tick)
  @max_gap is not none
    and time < event
    and @late.any(((sender, earlier, at)) => sender == sensor and earlier < time and at > state.at)
}

fn Model.emit(edit self, now: Int) {
  for tick in -10..=31 {
    is_next = if @emitted.last() is some(last) { tick == last.tick + 1 } else { true }
    if not (is_next and @is_certain(tick, now)) { continue }
    angles = List.filled_by(@promises.size, sensor => @angle(sensor, tick))
    state = Emitted { at: now, tick, revision: 0, angles }
    for sensor in 0..@promises.size { @write(now, state, sensor) }
    @emitted.push(state)
  }
}

fn modelled_stream(
  kilohertz: Int,
  max_gap: Gap?,
  promises: [Promise],
  log: [Sent],
) -> List<(Label, Angle?)> {
  var model = Model { kilohertz, max_gap, promises: promises.map(promise => Int(promise)) }
  for now in -12..=55 {
    for sent in log {
      if sent.time + sent.delay == now { model.receive(now, sent.sensor % promises.size, sent) }
    }

    model.emit(now)
  }

  model.stream
}

fn real_stream(
  kilohertz: Kilohertz,
  max_gap: Gap?,
  promises: [Promise],
  log: [Sent],
  is_continuous: Bool = false,
) -> List<(Label, Pose?)> {
  sensors = promises.map(promise => Sensor { name: "any", lateness: promise * 1us })
  arrivals = log.map(sent => Arrival {
    at: sent.time + sent.delay,
    sensor: sent.sensor % promises.size,
    sample: Sample { time: sent.time, orientation: turned(F64(sent.ninths * 40)) },
  })

  var stream = List<(Label, Pose?)>()
  rate: Rate = ticks.Hertz.units(kilohertz * 1_000_000_000)
  limit = max_gap.map(gap => MaxGap(gap * 1us))
  _ = replay(
    Settings { rate, max_gap: limit, is_continuous },
    sensors,
    arrivals.sorted_by(arrival => arrival.at),
    event => match event {
      :emitted(Frame { emitted_at, tick, time, poses, .. }) => for sensor, pose in poses {
        stream.push((Label { emitted_at, tick, time, revision: 0, sensor }, pose))
      }
      :revised(Revision { emitted_at, tick, time, number, sensor, pose }) => {
        stream.push((Label { emitted_at, tick, time, revision: number, sensor }, pose))
      }
    },
  )

  stream
}

// Returns the number of revisions.
fn expect_same_streams(
  kilohertz: Kilohertz,
  max_gap: Gap?,
  promises: [Promise],
  log: [Sent],
) -> Int {
  real = real_stream(kilohertz, max_gap, promises, log)
  modelled = modelled_stream(kilohertz, max_gap, promises, log)
  expect real.map(row => row.0) == modelled.map(row => row.0)
  expect real.map(row => row.1 is none) == modelled.map(row => row.1 is none)
  for index, (_, row) in modelled {
    (some(angle), some(pose)) = (row, real[index].1) else continue
    expected = turned(F64(angle.numerator) / F64(angle.denominator)).pose()
    expect degrees_between(pose, expected) < 1e-6
  }

  expect_continuous(real_stream(kilohertz, max_gap, promises, log, is_continuous: true), real)
  real.count(row => row.0.revision > 0)
}

// Reads a stream with --continuous as its user would, beside the one without. It goes by the
// printed numbers, since the model's angles can't say how a half turn is rounded.
fn expect_continuous(stream: [(Label, Pose?)], plain: [(Label, Pose?)]) {
  var last_rows = Map<(Int, Int), Pose>(), turns = List<(Label, Pose?)>()
  for (label, row) in stream {
    key = (label.sensor, label.tick)
    if row is some(pose) {
      expect_sign(pose, last_rows, key)
      had = last_rows.put(key, pose)
      expect had != pose
      if had == pose.negated() { continue }
    }

    turns.push((label, row?.standard()))
  }

  for key, pose in last_rows { expect_sign(pose, last_rows, key) }

  // Apart from the flips, which take revision numbers too, the rows are the same.
  expect without_numbers(turns) == without_numbers(plain)
}

fn without_numbers(stream: [(Label, Pose?)]) -> List<(Label, Pose?)> {
  stream.map(((label, row)) => (Label { ..label, revision: min(label.revision, 1) }, row))
}

fn expect_sign(pose: Pose, last_rows: Map<(Int, Int), Pose>, key: (Int, Int)) {
  var product = 0
  if last_rows.keys().filter(other => other.0 == key.0 and other.1 < key.1).max() is some(before) {
    Pose { w, x, y, z } = last_rows[before]
    pairs = [(pose.w, w), (pose.x, x), (pose.y, y), (pose.z, z)]
    product = pairs.sum(((a, b)) => a.units * b.units)
  }

  expect product > 0 or (product == 0 and (pose.w, pose.x, pose.y, pose.z) > (0, 0, 0, 0))
}

test "the stream matches the model" (
  kilohertz: Kilohertz,
  max_gap: Gap,
  promises: [Promise; 3],
  sensor_count: SensorCount,
  log: List<Sent>,
) {
  _ = expect_same_streams(kilohertz, none, promises[..sensor_count], log)
  _ = expect_same_streams(kilohertz, max_gap, promises[..sensor_count], log)
}

// Generated lists are mostly too short for three sensors to get as far as a revision.
test "the stream matches the model on busy logs" {
  has_max_gap = each(false, true)
  var rng = random.new(7), revisions = 0
  for round in 0..100 {
    promises = List.filled_by(1 + rng.below(3), _ => Promise(rng.below(9)))
    log = List.filled_by(40, _ => Sent {
      sensor: u8(rng.below(6)),
      time: rng.below(41) - 10,
      delay: rng.below(if rng.below(3) == 0 { 28 } else { 8 }) - 2,
      ninths: rng.below(18),
    })

    max_gap = if has_max_gap { Gap.of(round % 13) } else { none }
    revisions += expect_same_streams(100 + rng.below(901), max_gap, promises, log)
  }

  expect revisions > 500
}

test "the stream matches the model for sensors that are mostly at rest" (seed: u32) {
  var rng = random.new(seed)
  log = List.filled_by(30, _ => Sent {
    sensor: 0,
    time: rng.below(41) - 10,
    delay: rng.below(2) * rng.below(26),
    ninths: if rng.below(8) == 0 { rng.below(18) } else { 1 + 9 * rng.below(2) },
  })

  _ = expect_same_streams(100 + rng.below(901), Gap.of(rng.below(20)), [2], log)
}

// Takes each sample's arrival time, event time and angle.
fn arrivals_of(sent: [(Time, Time, F64)]) -> List<Arrival> {
  sent.map(((at, time, degrees)) => Arrival {
    at,
    sensor: 0,
    sample: Sample { time, orientation: turned(degrees) },
  })
}

// The proofs don't count the calls of `handle`, and the models' logs are only a few ticks long.
test "every tick of a long gap is handled once, and so is every revision of it" {
  sensors = [Sensor { name: "hip", lateness: 0us }]
  arrivals = arrivals_of([(0, 0, 0.0), (5000, 5000, 0.0), (6000, 2500, 90.0)])

  var handled = List<(Int, Int)>()
  _ = replay(Settings { rate: 1_000_000 }, sensors, arrivals, event => handled.push(match event {
    :emitted(frame) => (frame.tick, 0)
    :revised(revision) => (revision.tick, revision.number)
  }))

  expect handled
    == List.filled_by(5001, tick => (tick, 0)) + List.filled_by(4999, tick => (tick + 1, 1))
}

data Lost { position: Int }

// The proofs take it on trust that a Stream hands each event to `handle`, and passes on its
// failure.
test "an event that can't be handled ends the replay, whether it's a tick or a revision" {
  sensors = [Sensor { name: "hip", lateness: 0us }]
  arrivals = arrivals_of([(0, 0, 0.0), (3, 3, 30.0), (9, 1, 90.0), (9, 4, 0.0)])

  // There are four ticks, two revisions and another tick.
  lost = each(0..7)
  var handled = 0
  expect replay(Settings { rate: 1_000_000 }, sensors, arrivals, _ => {
    handled += 1
    if handled > lost { fail Lost { position: handled - 1 } }
  }) fails Lost { position: lost }

  expect handled == lost + 1
}
