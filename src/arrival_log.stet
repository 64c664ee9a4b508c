// Reads a log of arrivals from CSV.
import csv
import ./clocks { RestartCheck }
import ./orientation { Orientation }
import ./replay { Arrival, Sensor, is_log_of }
import ./ticks { Time }
import ./track { Sample }

data Row { arrival_us: Time, sensor: Text, event_us: Time, w: F64, x: F64, y: F64, z: F64 }
Row is csv.Csv

pub const column_names: List<Text> = csv.column_names<Row>()

pub type Problem =
  | not_utf8
  | missing_column(Text)
  | repeated_column(Text)
  | unknown_sensor(line: Int, name: Text)
  | not_a_rotation(line: Int)

pub Problem is Shown {
  fn text(self) -> LogLine {
    match self {
      :not_utf8 => "the log isn't UTF-8"
      :missing_column(name) => "the log has no column named {name}"
      :repeated_column(name) => "the log has more than one column named {name}"
      :unknown_sensor(line, name) => "the sensor {name} has no --lateness, on line {line}"
      :not_a_rotation(line) => "a quaternion can't be zero, infinite or NaN, on line {line}"
    }
  }
}

// Returns the arrivals in order of arrival time. Those that tie stay in the order of their lines.
pub fn read(text: Str, sensors: [Sensor]) -> List<Arrival> {
  claim if succeeds { is_log_of(result, sensors) }

  var positions = Map<Text, Size>()
  for position, sensor in sensors { positions[sensor.name] = position }

  var reader = new_reader()
  var arrivals = List<Arrival>(), restart_check = RestartCheck.new(sensors.size)
  for line in text.lines() {
    invariant every earlier in arrivals { earlier.sensor < sensors.size }

    match add_line(edit reader, line) {
      :row => if arrivals.is_empty() { check_header(reader.names) }
      :need_input => continue
      :invalid(kind) => fail csv.ParseError { line: reader.error_line(), kind }
    }

    row = reader.decode<Row>(csv.RecordOptions { trim_cells: true })
    sensor = positions.get(row.sensor) else fail Problem.unknown_sensor(reader.line, row.sensor)
    orientation =
      Orientation.of(row.w, row.x, row.y, row.z) else fail Problem.not_a_rotation(reader.line)
    arrival = Arrival {
      at: row.arrival_us,
      sensor,
      sample: Sample { time: row.event_us, orientation },
    }

    // Once the rows are sorted, a restart can't be seen.
    restart_check.add(arrival, row.sensor, reader.line)
    arrivals.push(arrival)
  }

  if reader.end() is :invalid(kind) { fail csv.ParseError { line: reader.error_line(), kind } }
  if arrivals.is_empty() { check_header(reader.names) }
  arrivals.sort_by_int(arrival => arrival.at)
  arrivals
}

// True if the last line of a log that was read is a row, and has no line ending. CSV allows that,
// but it's also all that shows of a cut inside the row's last number.
pub fn may_be_cut(text: Str, arrivals: [Arrival]) -> Bool {
  not arrivals.is_empty() and text.cut_last('\n').1 is some(rest) and not rest.is_blank()
}

// True if the lines begin with a header that has all seven columns, whether or not the rest of the
// log could be read. It takes no line past the header.
pub fn begins_with_header<E>(next_line: fn() -> List<u8>? fails E) -> Bool {
  var reader = new_reader()
  while reader.names.is_empty() {
    line = next_line() else return false
    if add_line(edit reader, line.utf8_lossy()) is :invalid(_) { return false }
  }

  column_names.all(name => count_columns(reader.names, name) > 0)
}

fn new_reader() -> csv.LineReader {
  csv.named_line_reader_with(csv.Options {
    leniency: csv.Leniency { trim_around_quotes: true },
    header_rules: csv.HeaderRules { duplicate_names: :first },  // check_header has its own rule.
    max_row_bytes: Size.largest(),
  })
}

fn add_line(edit reader: csv.LineReader, line: Str) -> csv.LineResult {
  // The reader skips an empty line, and still counts it.
  reader.add_line(if line.is_blank() and not reader.is_mid_row() { "" } else { line })
}

// This is what `trim_cells` removes.
const padding = ascii_set(" \t")

fn count_columns(headings: [Text], name: Str) -> Int {
  headings.count(heading => heading.trim_chars(padding) == name)
}

// Other columns may share a name, since they aren't read.
fn check_header(headings: [Text]) {
  for name in column_names {
    count = count_columns(headings, name)
    if count == 0 { fail Problem.missing_column(name) }
    if count > 1 { fail Problem.repeated_column(name) }
  }
}
