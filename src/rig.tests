// Runs the real main on logs like a real rig's, and compares all that it prints with a slow model
// of SPEC.md, --max-gap and --continuous. The sensors turn about any axis, the clocks are far from
// 0, and the rates are uneven.
import random
import server/scenarios { read_file, run_command }
import ./helpers { log_header, tooltips, with_tool }
import ./summary { milliseconds }

// The parts are w, x, y and z.
type Quaternion = [F64; 4]

fn dot(a: Quaternion, b: Quaternion) -> F64 {
  a[0] * b[0] + a[1] * b[1] + a[2] * b[2] + a[3] * b[3]
}

fn times(a: Quaternion, b: Quaternion) -> Quaternion {
  [w, x, y, z] = a
  [dot([w, -x, -y, -z], b), dot([x, w, -z, y], b), dot([y, z, w, -x], b), dot([z, -y, x, w], b)]
}

fn scaled(a: Quaternion, factor: F64) -> Quaternion {
  [a[0] * factor, a[1] * factor, a[2] * factor, a[3] * factor]
}

fn unit(a: Quaternion) -> Quaternion { scaled(a, 1.0 / dot(a, a).sqrt()) }

// Finds the axis and the angle of the turn, and takes a part of that angle.
fn part_way(from: Quaternion, to: Quaternion, fraction: F64) -> Quaternion {
  [w, x, y, z] = times([from[0], -from[1], -from[2], -from[3]], to)
  sine = (x * x + y * y + z * z).sqrt()
  if sine == 0.0 { return from }
  degrees = 2.0 * sine.atan2(w).to_degrees()
  shorter = if degrees > 180.0 { degrees - 360.0 } else { degrees }
  half = (shorter * fraction / 2.0).to_radians()
  factor = half.sin() / sine
  times(from, [half.cos(), x * factor, y * factor, z * factor])
}

// True if the two would print the same, but for their last place.
fn is_same_pose(a: Quaternion, b: Quaternion) -> Bool {
  [0, 1, 2, 3].all(part => (a[part] - b[part]).abs() < 1e-9)
}

data Line { arrival: Int, sensor: Size, event: Int, quaternion: Quaternion }

// `origin` is a few ticks before any sample.
data Rig {
  microhertz: Int,
  origin: Int,
  promises: List<Int>,
  lines: List<Line>,
  max_gap: Int? = none,
  is_continuous: Bool = false,
}

data Row { emitted_at: Int, tick: Int, revision: Int, sensor: Size, pose: Quaternion? }

const trillion = 1_000_000_000_000

fn Rig.time_of(self, tick: Int) -> Int { Int((i128(tick) * trillion).floor_div(@microhertz)) }

// `arrived` is in order of arrival, so a sample's correction comes after it.
fn neighbours(arrived: [Line], sensor: Size, time: Int) -> (Line, Line)? {
  own = arrived.filter(line => line.sensor == sensor)
  before = try own.map(line => line.event).filter(event => event <= time).max()
  after = try own.map(line => line.event).filter(event => event >= time).min()
  (
    try own.last_where(line => line.event == before),
    try own.last_where(line => line.event == after),
  )
}

fn Rig.is_certain(self, arrived: [Line], sensor: Size, tick: Int, now: Int) -> Bool {
  time = @time_of(tick)
  if @max_gap is some(gap) {
    events = arrived.filter(line => line.sensor == sensor).map(line => line.event)
    recent = events.filter(event => time - gap < event < time).max()
    awaited = if recent is some(previous) and not events.has(time) {
      (events.filter(event => event > time) + [previous + gap]).min() else panic("it has one")
    } else {
      time
    }

    return awaited + @promises[sensor] <= now
  }

  neighbours(arrived, sensor, time) is some((_, after)) and after.event + @promises[sensor] <= now
}

fn surrounds(arrived: [Line], time: Int) -> Bool {
  arrived.any(line => line.event <= time) and arrived.any(line => line.event >= time)
}

fn Rig.pose(self, arrived: [Line], sensor: Size, tick: Int) -> Quaternion? {
  time = @time_of(tick)
  (before, after) = try neighbours(arrived, sensor, time)
  if @max_gap is some(gap) and after.event - before.event > gap { return none }
  fraction = F64(time - before.event) / F64(max(after.event - before.event, 1))
  part_way(unit(before.quaternion), unit(after.quaternion), fraction)
}

// Returns the pose with the sign that it has after `rows`. These logs have no exact half turns.
fn Rig.signed_pose(self, arrived: [Line], rows: [Row], sensor: Size, tick: Int) -> Quaternion? {
  pose = try @pose(arrived, sensor, tick)
  earlier = rows.filter(row => row.sensor == sensor and row.tick < tick and row.pose is not none)
  guide = if @is_continuous and earlier.sorted_by(row => row.tick).last()?.pose is some(previous) {
    dot(pose, previous)
  } else {
    pose.first_where(part => part.abs() >= 5e-10) else panic("it isn't zero")
  }

  if guide < 0.0 { scaled(pose, -1.0) } else { pose }
}

// Visits each moment at which a sample arrives or a promise runs out.
fn Rig.modelled_rows(self) -> List<Row> {
  start = Int((i128(@origin) * @microhertz).floor_div(trillion))
  var deadlines = @lines.map(line => line.event + @promises[line.sensor])
  if @max_gap is some(gap) {
    deadlines += deadlines.map(deadline => deadline + gap)
    for tick in start..start + 2 * periods {
      deadlines += @promises.map(promise => @time_of(tick) + promise)
    }
  }

  moments = Set.of(deadlines + @lines.map(line => line.arrival)).keys().sorted()
  sensors = List.filled_by(@promises.size, sensor => Size(sensor))
  var arrived = List<Line>(), emitted = List<Int>(), rows = List<Row>()
  for now in moments {
    for line in @lines.filter(line => line.arrival == now) {
      arrived.push(line)
      for tick in emitted {
        own = rows.filter(row => row.tick == tick)
        latest = own.last_where(row => row.sensor == line.sensor) else panic("it was emitted")
        pose = @signed_pose(arrived, rows, line.sensor, tick)
        if pose is none and latest.pose is none { continue }
        if (pose, latest.pose) is (some(new), some(had)) and is_same_pose(new, had) { continue }
        revision = own.count(row => row.revision > 0) + 1
        rows.push(Row { emitted_at: now, tick, revision, sensor: line.sensor, pose })
      }
    }

    for tick in start..start + 2 * periods {
      is_next = if emitted.last() is some(last) { tick == last + 1 } else { true }
      if not (is_next and surrounds(arrived, @time_of(tick))) { continue }
      if not sensors.all(sensor => @is_certain(arrived, sensor, tick, now)) { continue }

      emitted.push(tick)
      for sensor in sensors {
        pose = @signed_pose(arrived, rows, sensor, tick)
        rows.push(Row { emitted_at: now, tick, revision: 0, sensor, pose })
      }
    }
  }

  rows
}

// How long a generated log lasts, in ticks.
const periods = 12

// The lines are in no order. Some repeat an earlier one's arrival, event time or orientation, some
// are exactly on a tick, and some arrive within a microsecond of their deadline.
fn generated_rig(edit rng: random.Rng, microhertz: Int, origin: Int) -> Rig {
  period = trillion / microhertz
  promises = List.filled_by(1 + rng.below(3), _ => rng.below(3 * period))
  var rig = Rig { microhertz, origin, promises, lines: [] }
  for _ in 0..12 * promises.size {
    sensor = rng.below(promises.size)
    fresh = Line {
      arrival: origin + rng.below(2 * periods * period),
      sensor,
      event: origin + 2 * period + rng.below(periods * period),
      quaternion: [rng.float() - 0.5, rng.float() - 0.5, rng.float() - 0.5, rng.float() - 0.5],
    }

    earlier = rng.choice(rig.lines) else fresh
    event = match rng.below(6) {
      0 => earlier.event
      1 => rig.time_of(Int(i128(fresh.event) * microhertz / trillion))
      else => fresh.event
    }

    arrival = match rng.below(8) {
      0 => fresh.arrival
      1 | 2 => earlier.arrival
      3 => event + promises[sensor] + rng.below(3) - 1
      else => event + rng.below(promises[sensor] + 1)
    }

    quaternion = if rng.below(4) == 0 { scaled(earlier.quaternion, -2.0) } else { fresh.quaternion }
    rig.lines.push(Line { arrival, sensor, event, quaternion })
  }

  rig
}

fn Rig.log(self) -> Text {
  lines = @lines.map(
    Line {
      arrival,
      sensor,
      event,
      quaternion: [w, x, y, z],
    } => "{arrival},s{sensor},{event},{w},{x},{y},{z}\n"
  )
  log_header + lines.join("")
}

fn Rig.options(self) -> Text {
  var options = "--rate {@microhertz / 1_000_000}.{(@microhertz % 1_000_000).zero_pad(6)}"
  for sensor, promise in @promises { options.add(" --lateness s{sensor}={promise}us") }
  if @max_gap is some(gap) { options.add(" --max-gap {gap}us") }
  if @is_continuous { options.add(" --continuous") }
  options
}

fn Rig.expect_printed(self, printed: Str, row: Row) {
  labels = "{row.emitted_at},{row.tick},{@time_of(row.tick)},{row.revision},s{row.sensor},"
  expect printed.first_bytes(labels.size) == labels
  pose = row.pose else {
    expect printed == "{labels},,,"
    return
  }

  parts = printed[labels.size..].split(',').map(part => part.to_float() else panic("it's a number"))
  [w, x, y, z] = parts else panic("a pose has four parts")
  expect is_same_pose([w, x, y, z], pose)
  if @is_continuous { return }
  expect parts.first_where(part => part != 0.0) is some(leading) and leading > 0.0
}

// Returns the sensors that the timeline may name for a tick that came out at `now`.
fn Rig.awaited(self, tick: Int, now: Int) -> List<Size> {
  time = @time_of(tick)
  (earlier, newest) =
    (@lines.filter(line => line.arrival < now), @lines.filter(line => line.arrival == now))
  if @max_gap is not none and not surrounds(earlier, time) {
    lacked_later = earlier.all(line => line.event < time)
    enders =
      newest.filter(line => if lacked_later { line.event >= time } else { line.event <= time })
    return enders.map(line => line.sensor)
  }

  // With a longest gap, a late sample can put off a sensor's deadline to the moment that it
  // arrives.
  List.filled_by(@promises.size, sensor => Size(sensor)).filter(sensor => {
    not @is_certain(earlier, sensor, tick, now - 1)
      or not @is_certain(earlier + newest, sensor, tick, now - 1)
  })
}

// Each tick's bar says when it became final, and names a sensor that it waited for.
fn Rig.expect_timeline(self, svg: Str, rows: [Row]) {
  bars = tooltips(svg)
  for position, first in rows.filter(row => row.revision == 0 and row.sensor == 0) {
    last = rows.last_where(row => row.tick == first.tick) else panic("it has a row")
    (wait, final) = (
      milliseconds(first.emitted_at - @time_of(first.tick)),
      milliseconds(last.emitted_at - @time_of(first.tick)),
    )
    revisions = last.revision.with_noun("revision", "revisions")
    allowed = @awaited(first.tick, first.emitted_at).map(sensor => if last.revision == 0 {
      "Tick {first.tick}: final after {wait}, waiting for s{sensor}"
    } else {
      "Tick {first.tick}: emitted after {wait}, waiting for s{sensor}; final after {final} and {revisions}"
    })

    expect allowed.has(bars[position])
  }
}

fn missing_ticks(rows: [Row], sensor: Size) -> List<Int> {
  var is_empty = Map<Int, Bool>()
  for row in rows.filter(row => row.sensor == sensor) { is_empty[row.tick] = row.pose is none }
  is_empty.keys().filter(tick => is_empty[tick])
}

fn Rig.expect_summary(self, summary: Str, rows: [Row]) {
  for sensor, line in summary.lines()[1..] {
    count = missing_ticks(rows, sensor).size
    ending = ", missing at {count} {if count == 1 { "tick" } else { "ticks" }}"
    expect if @max_gap is none { not line.contains("missing") } else { line.ends_with(ending) }
  }
}

// These logs are too short for two runs of missing ticks to share a mark.
fn Rig.expect_marks(self, svg: Str, rows: [Row]) {
  var expected = List<Text>()
  for sensor in 0..@promises.size {
    empty = missing_ticks(rows, sensor)
    for first in empty.filter(tick => not empty.has(tick - 1)) {
      last = empty.first_where(tick => tick >= first and not empty.has(tick + 1))
        else panic("a run ends")
      which = if first == last {
        "tick {first}"
      } else {
        "{last - first + 1} ticks from {first} to {last}"
      }

      expected.push("s{sensor}: missing at {which}")
    }
  }

  expect tooltips(svg).filter(tooltip => not tooltip.starts_with("Tick")) == expected
  expect svg.contains(">Missing: ") == not expected.is_empty()
}

fn Rig.seems_restarted(self, position: Size) -> Bool {
  line = @lines[position]
  earlier = @lines[..position].filter(other => other.sensor == line.sensor)
  earlier.any(other => other.arrival > line.arrival + 1s.micros())
    and earlier.any(other => other.event > line.event + 1s.micros())
}

// Returns the first two neighbouring event times that are too far apart.
fn Rig.long_silence(self) -> (Int, Int)? {
  events = @lines.map(line => line.event)
  for earlier in events.sorted() {
    later = try events.filter(event => event > earlier).min()
    counts = if @max_gap is some(gap) {
      later - earlier > gap
    } else {
      List
        .filled_by(@promises.size, sensor => Size(sensor))
        .all(sensor => neighbours(@lines, sensor, earlier + 1) is not none)
    }

    if counts and later - earlier > 1h.micros() { return (earlier, later) }
  }

  none
}

// Returns the number of revisions.
fn Rig.expect_same_as_model(self) -> Int {
  result = run_command("- {@options()} --timeline t.svg", input: @log())

  // At the slow rates, lines in no order look like a restart, until they're sorted by arrival.
  for position in 0..@lines.size {
    if not @seems_restarted(position) { continue }
    expect result.exit_code == 1 and result.stdout == ""
    expect result.stderr.ends_with(", on line {position + 2}\n")
    return Rig { ..self, lines: @lines.sorted_by(line => line.arrival) }.expect_same_as_model()
  }

  if @long_silence() is some((earlier, later)) {
    expect result.exit_code == 1 and result.stdout == ""
    expect result.stderr.starts_with("posefuse: the event times {earlier} and {later} are ")
    return 0
  }

  rows = @modelled_rows()
  expect result.exit_code == 0
  printed = result.stdout.lines()
  expect printed.size == 1 + rows.size
  for position, row in rows { @expect_printed(printed[1 + position], row) }
  @expect_summary(result.stderr, rows)
  svg = read_file("t.svg") else panic("the timeline was saved")
  @expect_timeline(svg, rows)
  @expect_marks(svg, rows)
  rows.count(row => row.revision > 0)
}

// In microhertz. The first three are for video, and the others are very slow or fast. At 777, some
// logs have a silence of over an hour, and at 1 they all do.
const rates = [23_976_024, 29_970_000, 60_000_000, 1, 777, 333_333, 999_999_999_999]

// A clock may count from 1970, pass 0, or be near either end of what's allowed.
const origins = [
  1_800_000_000_000_000, -100_000, -1_000_000_000_000_000_000, 999_900_000_000_000_000,
]

fn any_rig(edit rng: random.Rng) -> Rig {
  microhertz = rng.choice(rates) else panic("there are rates")
  origin = rng.choice(origins) else panic("there are origins")
  generated_rig(edit rng, microhertz, origin)
}

test "a rig's stream matches the model" (seed: u32) with scenarios {
  var rng = random.new(seed)
  rig = any_rig(edit rng)
  with_tool(() => { _ = rig.expect_same_as_model() })
}

test "a rig's stream matches the model at each rate on each clock, with plenty of revisions"
    with scenarios {
  with_tool(() => {
    var rng = random.new(5), revisions = 0
    for microhertz in rates {
      for origin in origins {
        revisions += generated_rig(edit rng, microhertz, origin).expect_same_as_model()
      }
    }

    expect revisions > 100
  })
}

// The gap is often just that between two samples. At the slowest rates, it has to be long enough
// to allow any silence, and a sensor is only missing before its first sample and after its last.
fn Rig.with_max_gap(self, edit rng: random.Rng) -> Rig {
  period = trillion / @microhertz
  (one, other) = (@lines[rng.below(@lines.size)], @lines[rng.below(@lines.size)])
  gap = match rng.below(6) {
    0 => 0
    1 | 2 => (one.event - other.event).abs()
    else => rng.below(3 * period)
  }

  Rig { ..self, max_gap: if periods * period > 1h.micros() { gap + periods * period } else { gap } }
}

test "with a longest gap, a rig's stream matches the model" (seed: u32) with scenarios {
  var rng = random.new(seed)
  rig = any_rig(edit rng).with_max_gap(edit rng)
  with_tool(() => { _ = rig.expect_same_as_model() })
}

test "with continuous signs, a rig's stream matches the model" (seed: u32) with scenarios {
  var rng = random.new(seed)
  rig = Rig { ..any_rig(edit rng), is_continuous: true }
  with_tool(() => {
    _ = rig.expect_same_as_model()
    _ = rig.with_max_gap(edit rng).expect_same_as_model()
  })
}

test "a rig's stream matches the model when plenty of revisions only flip a sign" with scenarios {
  has_max_gap = each(false, true)
  with_tool(() => {
    var rng = random.new(5), flips = 0
    for _ in 0..30 {
      var rig = generated_rig(edit rng, 29_970_000, -100_000)
      if has_max_gap { rig = rig.with_max_gap(edit rng) }
      flips += Rig { ..rig, is_continuous: true }.expect_same_as_model()
      flips -= rig.modelled_rows().count(row => row.revision > 0)
    }

    expect flips > 30
  })
}
