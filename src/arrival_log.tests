import random
import ./helpers { columns, log_header, pick, turned, untidy_line }

fn read_for_a_leg(text: Str) -> List<Arrival> {
  read(text, [Sensor { name: "hip", lateness: 1ms }, Sensor { name: "knee", lateness: 2ms }])
}

fn complaint(text: Str) -> Text {
  _ = read_for_a_leg(text) catch e { return "{e}" }
  "none"
}

test "columns are found by name, and spaces and other columns are ignored" {
  [arrival] = read_for_a_leg(
    "x, y, z, w, battery, sensor, event_us, arrival_us\r\n0, 0, 2, 2, 80%, knee, -5, 7\r\n"
  ) else panic("there's one row")
  expect (arrival.at, arrival.sensor, arrival.sample.time) == (7, 1, -5)
  expect arrival.sample.orientation.pose() == turned(90.0).pose()
}

test "a line of spaces, spaces around quotes and other columns with one name are ignored too" {
  log = each(
    "{log_header}7,knee,5,1,0,0,0\n \n",
    "{log_header}7, \"knee\" ,5,1,0,0,0\n",
    "flag,flag,{log_header}a,b,7,knee,5,1,0,0,0\n",
  )
  expect read_for_a_leg(log) == read_for_a_leg("{log_header}7,knee,5,1,0,0,0\n")
}

test "rows are put in order of arrival, and ties keep their order" {
  arrivals = read_for_a_leg("{log_header}9,hip,1,1,0,0,0\n5,knee,3,1,0,0,0\n5,hip,2,1,0,0,0\n")
  expect arrivals.map(arrival => arrival.sample.time) == [3, 2, 1]
}

test "a bad row is refused, with its line" {
  expect complaint("{log_header}1,hip,1,1,0,0,0\n\n1,toe,1,1,0,0,0\n")
    == "the sensor toe has no --lateness, on line 4"
  expect complaint("{log_header}1,hip,1,{each("0", "nan", "inf")},0,0,0\n")
    == "a quaternion can't be zero, infinite or NaN, on line 2"
  expect complaint("{log_header}1,hip,1.5,1,0,0,0\n")
    == "event_us: must be a whole number, on line 2"
  expect complaint("{log_header}1000000000000000001,hip,1,1,0,0,0\n")
    == "arrival_us: has to be within 10^18 microseconds of 0, on line 2"
  expect complaint("{log_header}1,hip,1,1,0\n")
    == "a row has a different number of cells than the header, on line 2"
  expect complaint("sensor,event_us,w,x,y,z\nhip,1,1,0,0,0\n")
    == "the log has no column named arrival_us"
}

test "a log needs every column, however many rows it has" {
  // Each bit keeps a column.
  bits = each(0..128)
  var present = List<Text>()
  for position, name in columns {
    if (bits >> position) % 2 == 1 { present.push(name) }
  }

  row = present.map(name => if name == "sensor" { "hip" } else { "1" }).join(",")
  log = "{present.join(",")}\n" + "{row}\n".repeat(each(0, 1, 2))
  expect (complaint(log) == "none") == (present == columns)
}

test "a log gives the same arrivals however it's laid out, and a bad row's line" (seed: u32) {
  var rng = random.new(seed)
  names = ["hip", "left, \"upper\" arm", "a\n \nb"]
  sensors = names.map(name => Sensor { name, lateness: 1ms })
  var headings = columns + List.filled_by(rng.below(4), _ => pick(edit rng, ["", "flag", "note"]))
  rng.shuffle(edit headings)

  var log = pick(edit rng, ["", "\u{feff}"]) + untidy_line(edit rng, headings)
  var expected = List<Arrival>()
  for at in 0..rng.below(5) {
    (sensor, time) = (rng.below(3), rng.below(9) - 4)
    values: List<Text> = ["{at}", names[sensor], "{time}", "1", "2", "-3", "4"]
    cells = headings.map(heading => match columns.find(heading) {
      some(position) => values[position]
      none => pick(edit rng, ["", "7", "5\" disk", "a,\nb"])
    })

    log.add(untidy_line(edit rng, cells))
    orientation = Orientation.of(1.0, 2.0, -3.0, 4.0) else panic("it isn't zero")
    expected.push(Arrival { at, sensor, sample: Sample { time, orientation } })
  }

  log.add(pick(edit rng, ["", " \n"]))
  expect read(log + pick(edit rng, ["", " "]), sensors) == expected
  expect read("{log}1\n", sensors) fails csv.ParseError {
    line: log.count("\n") + 1,
    kind: :wrong_cell_count,
  }
}

test "a column that's needed can't be there twice" {
  column = each(columns)
  expect complaint("{each("", " ")}{column},{log_header}{each("", "1,1,hip,1,1,0,0,0\n")}")
    != "none"
}

test "a damaged log is read or refused, and never panics" (position: u8, new_byte: u8?) {
  var log = copy "{log_header}10,hip,0,1,0,0,0\n25,\"knee\",20,0.5,-0.5,5e-1,.5\n".bytes
  index = Int(position) % log.size
  if new_byte is some(byte) { log[index] = byte } else { log.truncate(index) }
  _ = complaint(log.utf8_lossy())
}

const second = 1_000_000

data Stamps { sensor: Size, arrival: Int, event: Int }

fn log_of(rows: [Stamps]) -> Text {
  lines = rows.map(row => "{row.arrival},{["hip", "knee"][row.sensor]},{row.event},1,0,0,0\n")
  log_header + lines.join("")
}

// Returns the line at which the log is refused for its clock, or none if it's read.
fn restart_line(rows: [Stamps]) -> Int? {
  message = complaint(log_of(rows))
  if message == "none" { return none }
  expect message.starts_with("the clock seems to have restarted")
  message.words().last()?.to_int() else panic("it ends with the line")
}

test "two stretches of a recording are never read as one, whatever set the clock back" (seed: u32) {
  var rng = random.new(seed)
  (origin, period) = (rng.below(9 * second) - 3 * second, 1 + rng.below(second / 10))

  // The clock is set back between two samples, or wraps, which can split a sample's two times.
  step_back = 2 * second + rng.below(5000 * second)
  (moment, is_wrap) = (origin + 20 * period + rng.below(20 * period), rng.below(2) == 0)
  var rows = List<Stamps>(), first_after: Int? = none
  for step in 0..100 {
    event = origin + step * period
    arrival = event + rng.below(3 * period)
    if event >= moment and first_after is none { first_after = step }
    rows.push(Stamps {
      sensor: step % 2,
      arrival: if (if is_wrap { arrival } else { event }) >= moment {
        arrival - step_back
      } else {
        arrival
      },
      event: if event >= moment { event - step_back } else { event },
    })
  }

  expect restart_line(rows) == first_after.map(step => step + 2)
}

// The times are near whole seconds, so that many rows go back by about a second.
fn scattered_rows(edit rng: random.Rng) -> List<Stamps> {
  origin = rng.choice([-ticks.max_time + 1, -2 * second, 0, ticks.max_time - 4 * second])
    else panic("there are origins")
  List.filled_by(rng.below(12), _ => Stamps {
    sensor: rng.below(2),
    arrival: origin + rng.below(4) * second + rng.below(3) - 1,
    event: origin + rng.below(4) * second + rng.below(3) - 1,
  })
}

test "the first row with both times over a second behind its sensor's is the one named" (
  seed: u32,
) {
  var rng = random.new(seed)
  rows = scattered_rows(edit rng)
  for position, row in rows {
    earlier = rows[..position].filter(other => other.sensor == row.sensor)
    if earlier.any(other => other.arrival - row.arrival > second)
        and earlier.any(other => other.event - row.event > second) {
      expect restart_line(rows) == position + 2
      return
    }
  }

  expect restart_line(rows) is none
}

test "a log is read if each sensor's lines are in order of arrival, or of event time" (seed: u32) {
  var rng = random.new(seed)
  rows = scattered_rows(edit rng)
  expect restart_line(rows.sorted_by(row => row.arrival)) is none
  expect restart_line(rows.sorted_by(row => row.event)) is none
  expect restart_line(rows.sorted_by(row => (row.sensor, [row.arrival, row.event][row.sensor])))
    is none
}

const hour = 3_600_000_000

// The sensors take turns.
fn wild_pair(times: [Int], max_gap: MaxGap?) -> (Int, Int)? {
  rows =
    List.filled_by(times.size, line => "{line},{["hip", "knee"][line % 2]},{times[line]},1,0,0,0\n")
  arrivals = read_for_a_leg(log_header + rows.join(""))
  check_event_times(arrivals, max_gap, 2) catch :wild_times(earlier, later, _) {
    return (earlier, later)
  }

  none
}

test "event times are wild only if they're more than both an hour and the longest gap apart" {
  expect wild_pair([], 0s) is none and wild_pair([5], 0s) is none
  expect wild_pair([0, hour], 0s) is none and wild_pair([0, hour + 1], 0s) == (0, hour + 1)
  expect wild_pair([0, 2 * hour], 2h) is none
  expect wild_pair([0, 2 * hour + 1], 2h) == (0, 2 * hour + 1)
  expect wild_pair([ticks.max_time, -ticks.max_time], 1s) == (-ticks.max_time, ticks.max_time)
}

test "wild times are neighbours in event order, whichever sensors sent them" {
  expect wild_pair([0, hour, 2 * hour], 0s) is none
  expect wild_pair([0, 2 * hour, hour], 0s) is none
  expect wild_pair([9 * hour, 5 * hour, 0, 7, 7], 0s) == (7, 5 * hour)
}

test "with no longest gap, times are wild only if every sensor is on both sides of them" {
  expect wild_pair([], none) is none and wild_pair([0, 0, hour, hour], none) is none
  expect wild_pair([0, 0, hour + 1, hour + 1], none) == (0, hour + 1)
  expect wild_pair([0, 0, 2 * hour], none) is none
  expect wild_pair([0, 2 * hour, 2 * hour], none) is none
  expect wild_pair([0, 2 * hour], none) is none

  // The first gap is before the knee begins.
  expect wild_pair([0, 2 * hour, 9 * hour, 4 * hour, 9 * hour, 9 * hour], none)
    == (2 * hour, 4 * hour)
}
