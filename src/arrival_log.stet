// Reads a log of arrivals from CSV.
import csv
import ./orientation { Orientation }
import ./replay { Arrival, Sensor, is_log_of }
import ./ticks { Time }
import ./track { Sample }

data Row { arrival_us: Time, sensor: Text, event_us: Time, w: F64, x: F64, y: F64, z: F64 }
Row is csv.Csv

pub type Problem =
  | missing_column(Text)
  | unknown_sensor(line: Int, name: Text)
  | not_a_rotation(line: Int)

pub Problem is Shown {
  fn text(self) -> LogLine {
    match self {
      :missing_column(name) => "the log has no column named {name}"
      :unknown_sensor(line, name) => "the sensor {name} has no --lateness, on line {line}"
      :not_a_rotation(line) => "a quaternion can't be zero, infinite or NaN, on line {line}"
    }
  }
}

// Returns the arrivals in order of arrival time. Those that tie stay in the order of their lines.
pub fn read(text: Str, sensors: [Sensor]) -> List<Arrival> {
  claim if succeeds { is_log_of(result, sensors) }

  var positions = Map<Text, Size>()
  for position, sensor in sensors {
    invariant every _, known in positions { known < sensors.size }

    positions[sensor.name] = position
  }

  var reader = csv.named_reader(text, ','), arrivals = List<Arrival>()
  reader.rename_columns(name => name.trim())
  for name in csv.column_names<Row>() {
    if not reader.names.has(name) { fail Problem.missing_column(name) }
  }

  while reader.next() {
    invariant every arrival in arrivals { arrival.sensor < sensors.size }

    row = reader.decode<Row>(csv.RecordOptions { trim_cells: true })
    sensor = positions.get(row.sensor) else fail Problem.unknown_sensor(reader.line, row.sensor)
    orientation =
      Orientation.of(row.w, row.x, row.y, row.z) else fail Problem.not_a_rotation(reader.line)
    arrivals.push(Arrival {
      at: row.arrival_us,
      sensor,
      sample: Sample { time: row.event_us, orientation },
    })
  }

  arrivals.sort_by_int(arrival => arrival.at)
  arrivals
}
