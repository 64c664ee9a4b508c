// Reads a log of arrivals from CSV.
part proofs/arrival_log

import csv
import ./orientation { Orientation }
import ./replay { Arrival, Sensor, is_log_of }
import ./stream { has_no_long_silence, has_sample, is_near_samples, is_spanned }
import ./ticks { Time }
import ./track { MaxGap, Sample }

data Row { arrival_us: Time, sensor: Text, event_us: Time, w: F64, x: F64, y: F64, z: F64 }
Row is csv.Csv

pub type Problem =
  | missing_column(Text)
  | repeated_column(Text)
  | unknown_sensor(line: Int, name: Text)
  | not_a_rotation(line: Int)
  | clock_restarted(line: Int, name: Text)
  | wild_times(earlier: Int, later: Int, has_max_gap: Bool)

pub Problem is Shown {
  fn text(self) -> LogLine {
    match self {
      :missing_column(name) => "the log has no column named {name}"
      :repeated_column(name) => "the log has more than one column named {name}"
      :unknown_sensor(line, name) => "the sensor {name} has no --lateness, on line {line}"
      :not_a_rotation(line) => "a quaternion can't be zero, infinite or NaN, on line {line}"
      :clock_restarted(line, name) => "the clock seems to have restarted, since both of {name}'s times go back by more than a second, on line {line}"
      :wild_times(earlier, later, false) =>
        "the event times {earlier} and {later} are more than an hour apart, with none between them"
      :wild_times(earlier, later, true) => "the event times {earlier} and {later} are more than an hour and more than --max-gap apart, with none between them"
    }
  }
}

// The highest times on one sensor's lines so far.
type Highest { arrival: Time = -ticks.max_time, event: Time = -ticks.max_time }

// A late sample takes only the event time back, and a log in event order only the arrival time.
fn Highest.shows_restart(self, row: Row) -> Bool {
  @arrival - row.arrival_us > 1s.micros() and @event - row.event_us > 1s.micros()
}

fn Highest.add(edit self, row: Row) {
  @arrival = max(@arrival, row.arrival_us)
  @event = max(@event, row.event_us)
}

// Returns the arrivals in order of arrival time. Those that tie stay in the order of their lines.
pub fn read(text: Str, sensors: [Sensor]) -> List<Arrival> {
  claim if succeeds { is_log_of(result, sensors) }

  var positions = Map<Text, Size>()
  for position, sensor in sensors { positions[sensor.name] = position }

  var reader = new_reader()
  var arrivals = List<Arrival>(), highest = List.filled(sensors.size, Highest {})
  for line in text.lines() {
    invariant every arrival in arrivals { arrival.sensor < sensors.size }

    match add_line(edit reader, line) {
      :row => if arrivals.is_empty() { check_header(reader.names) }
      :need_input => continue
      :invalid(kind) => fail csv.ParseError { line: reader.error_line(), kind }
    }

    row = reader.decode<Row>(csv.RecordOptions { trim_cells: true })
    sensor = positions.get(row.sensor) else fail Problem.unknown_sensor(reader.line, row.sensor)
    orientation =
      Orientation.of(row.w, row.x, row.y, row.z) else fail Problem.not_a_rotation(reader.line)

    // Once the rows are sorted, a restart can't be seen.
    if highest[sensor].shows_restart(row) { fail Problem.clock_restarted(reader.line, row.sensor) }
    highest[sensor].add(row)
    arrivals.push(Arrival {
      at: row.arrival_us,
      sensor,
      sample: Sample { time: row.event_us, orientation },
    })
  }

  if reader.end() is :invalid(kind) { fail csv.ParseError { line: reader.error_line(), kind } }
  if arrivals.is_empty() { check_header(reader.names) }
  arrivals.sort_by_int(arrival => arrival.at)
  arrivals
}

// True if the last line of a log that was read is a row, and has no line ending. CSV allows that,
// but it's also all that shows of a cut inside the row's last number.
pub fn may_be_cut(text: Str, arrivals: [Arrival]) -> Bool {
  not arrivals.is_empty() and text.cut_last('\n').1 is some(rest) and not rest.is_blank()
}

// True if the lines begin with a header that has all seven columns, whether or not the rest of the
// log could be read. It takes no line past the header.
pub fn begins_with_header<E>(next_line: fn() -> List<u8>? fails E) -> Bool {
  var reader = new_reader()
  while reader.names.is_empty() {
    line = next_line() else return false
    if add_line(edit reader, line.utf8_lossy()) is :invalid(_) { return false }
  }

  csv.column_names<Row>().all(name => count_columns(reader.names, name) > 0)
}

fn new_reader() -> csv.LineReader {
  csv.named_line_reader_with(csv.Options {
    leniency: csv.Leniency { trim_around_quotes: true },
    header_rules: csv.HeaderRules { duplicate_names: :first },  // check_header has its own rule.
    max_row_bytes: Size.largest(),
  })
}

fn add_line(edit reader: csv.LineReader, line: Str) -> csv.LineResult {
  // The reader skips an empty line, and still counts it.
  reader.add_line(if line.is_blank() and not reader.is_mid_row() { "" } else { line })
}

// A tracker may stamp its samples 0 until its clock is set, and the stream would have a row for
// every tick from then until now. With no longest gap, it covers only what every sensor does, so
// the other times do no harm.
pub fn check_event_times(arrivals: [Arrival], max_gap: MaxGap?, sensor_count: Size) {
  proved require every arrival in arrivals { arrival.sensor < sensor_count }
  claim succeeds == has_no_long_silence(arrivals, max_gap, sensor_count)

  (firsts, lasts) = first_and_last_times(arrivals, sensor_count)
  longest = max(1h, max_gap else 1h).micros()
  times = sorted_times(arrivals)
  for position in 1..times.size {
    invariant times.size == 0
      or has_no_long_silence_by(arrivals, max_gap, sensor_count, times[position - 1])

    (earlier, later) = (times[position - 1], times[position])
    proof between_neighbours(arrivals, max_gap, sensor_count, earlier, later)
    if later - earlier <= longest { continue }
    if max_gap is not none { fail Problem.wild_times(earlier, later, has_max_gap: true) }
    if firsts.all(first => first <= earlier) and lasts.all(last => last >= later) {
      fail Problem.wild_times(earlier, later, has_max_gap: false)
    }
  }
}

fn sorted_times(arrivals: [Arrival]) -> List<Time> {
  claim are_sorted_times_of(result, arrivals)

  var times = arrivals.map(arrival => arrival.sample.time)
  times.sort_by_int(time => time)
  times
}

// Returns each sensor's earliest and latest event times. For one with no samples, they're beyond
// the latest and the earliest that a log may give.
fn first_and_last_times(arrivals: [Arrival], sensor_count: Size) -> (List<Int>, List<Int>) {
  proved require every arrival in arrivals { arrival.sensor < sensor_count }
  claim are_ends_of(result.0, result.1, arrivals, sensor_count)

  var firsts = List.filled(sensor_count, Int.max_value())
  var lasts = List.filled(sensor_count, Int.min_value())
  for Arrival { sensor, sample, .. } in arrivals {
    firsts[sensor] = min(firsts[sensor], sample.time)
    lasts[sensor] = max(lasts[sensor], sample.time)
  }

  (firsts, lasts)
}

// This is what `trim_cells` removes.
const padding = ascii_set(" \t")

fn count_columns(headings: [Text], name: Str) -> Int {
  headings.count(heading => heading.trim_chars(padding) == name)
}

// Other columns may share a name, since they aren't read.
fn check_header(headings: [Text]) {
  for name in csv.column_names<Row>() {
    count = count_columns(headings, name)
    if count == 0 { fail Problem.missing_column(name) }
    if count > 1 { fail Problem.repeated_column(name) }
  }
}
