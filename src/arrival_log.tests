import random
import ./helpers { columns, complaint, log_header, pick, read_for_a_leg, turned, untidy_line }

test "columns are found by name, and spaces and other columns are ignored" {
  [arrival] = read_for_a_leg(
    "x, y, z, w, battery, sensor, event_us, arrival_us\r\n0, 0, 2, 2, 80%, knee, -5, 7\r\n"
  ) else panic("there's one row")
  expect (arrival.at, arrival.sensor, arrival.sample.time) == (7, 1, -5)
  expect arrival.sample.orientation.pose() == turned(90.0).pose()
}

test "a line of spaces, spaces around quotes and other columns with one name are ignored too" {
  log = each(
    "{log_header}7,knee,5,1,0,0,0\n \n",
    "{log_header}7, \"knee\" ,5,1,0,0,0\n",
    "flag,flag,{log_header}a,b,7,knee,5,1,0,0,0\n",
  )
  expect read_for_a_leg(log) == read_for_a_leg("{log_header}7,knee,5,1,0,0,0\n")
}

test "rows are put in order of arrival, and ties keep their order" {
  arrivals = read_for_a_leg("{log_header}9,hip,1,1,0,0,0\n5,knee,3,1,0,0,0\n5,hip,2,1,0,0,0\n")
  expect arrivals.map(arrival => arrival.sample.time) == [3, 2, 1]
}

test "a bad row is refused, with its line" {
  expect complaint("{log_header}1,hip,1,1,0,0,0\n\n1,toe,1,1,0,0,0\n")
    == "the sensor toe has no --lateness, on line 4"
  expect complaint("{log_header}1,hip,1,{each("0", "nan", "inf")},0,0,0\n")
    == "a quaternion can't be zero, infinite or NaN, on line 2"
  expect complaint("{log_header}1,hip,1.5,1,0,0,0\n")
    == "event_us: must be a whole number, on line 2"
  expect complaint("{log_header}1000000000000000001,hip,1,1,0,0,0\n")
    == "arrival_us: has to be within 10^18 microseconds of 0, on line 2"
  expect complaint("{log_header}1,hip,1,1,0\n")
    == "a row has a different number of cells than the header, on line 2"
  expect complaint("sensor,event_us,w,x,y,z\nhip,1,1,0,0,0\n")
    == "the log has no column named arrival_us"
}

test "a log needs every column, however many rows it has" {
  // Each bit keeps a column.
  bits = each(0..128)
  var present = List<Text>()
  for position, name in columns {
    if (bits >> position) % 2 == 1 { present.push(name) }
  }

  row = present.map(name => if name == "sensor" { "hip" } else { "1" }).join(",")
  log = "{present.join(",")}\n" + "{row}\n".repeat(each(0, 1, 2))
  expect (complaint(log) == "none") == (present == columns)
}

test "a log gives the same arrivals however it's laid out, and a bad row's line" (seed: u32) {
  var rng = random.new(seed)
  names = ["hip", "left, \"upper\" arm", "a\n \nb"]
  sensors = names.map(name => Sensor { name, lateness: 1ms })
  var headings = columns + List.filled_by(rng.below(4), _ => pick(edit rng, ["", "flag", "note"]))
  rng.shuffle(edit headings)

  var log = pick(edit rng, ["", "\u{feff}"]) + untidy_line(edit rng, headings)
  var expected = List<Arrival>()
  for at in 0..rng.below(5) {
    (sensor, time) = (rng.below(3), rng.below(9) - 4)
    values: List<Text> = ["{at}", names[sensor], "{time}", "1", "2", "-3", "4"]
    cells = headings.map(heading => match columns.find(heading) {
      some(position) => values[position]
      none => pick(edit rng, ["", "7", "5\" disk", "a,\nb"])
    })

    log.add(untidy_line(edit rng, cells))
    orientation = Orientation.of(1.0, 2.0, -3.0, 4.0) else panic("it isn't zero")
    expected.push(Arrival { at, sensor, sample: Sample { time, orientation } })
  }

  log.add(pick(edit rng, ["", " \n"]))
  expect read(log + pick(edit rng, ["", " "]), sensors) == expected
  expect read("{log}1\n", sensors) fails csv.ParseError {
    line: log.count("\n") + 1,
    kind: :wrong_cell_count,
  }
}

test "a column that's needed can't be there twice" {
  column = each(columns)
  expect complaint("{each("", " ")}{column},{log_header}{each("", "1,1,hip,1,1,0,0,0\n")}")
    != "none"
}

test "a damaged log is read or refused, and never panics" (position: u8, new_byte: u8?) {
  var log = copy "{log_header}10,hip,0,1,0,0,0\n25,\"knee\",20,0.5,-0.5,5e-1,.5\n".bytes
  index = Int(position) % log.size
  if new_byte is some(byte) { log[index] = byte } else { log.truncate(index) }
  _ = complaint(log.utf8_lossy())
}
