// Tells the user what the stream covers, and how well each sensor kept its promise.
import ./missing { Missing }
import ./replay { Arrival, Event, Sensor }

pub type Summary {
  has_max_gap: Bool,
  ticks: Int = 0,
  revisions: Int = 0,
  first_time: Int = 0,
  last_time: Int = 0,
}

pub fn Summary.new(has_max_gap: Bool) -> Summary { Summary { has_max_gap } }

pub fn Summary.add(edit self, event: Event) {
  match event {
    :emitted(frame) => {
      if @ticks == 0 { @first_time = frame.time }
      @last_time = frame.time
      @ticks += 1
    }
    :revised(_) => @revisions += 1
  }
}

pub fn Summary.headline(self) -> Text {
  if @ticks == 0 and @has_max_gap { return "No tick has a sample on both sides" }
  if @ticks == 0 { return "No tick has a sample of every sensor on both sides" }
  ticks = @ticks.with_noun("tick", "ticks")
  revisions = @revisions.with_noun("revision", "revisions")
  "{ticks} from {@first_time} to {@last_time} us, and {revisions}"
}

// Has a line for each sensor after the headline. Their spans show which one cut the stream short.
pub fn Summary.lines(
  self,
  sensors: [Sensor],
  arrivals: [Arrival],
  missing: Missing,
  may_be_cut: Bool,
) -> List<Text> {
  var lines: List<Text> = [@headline()]
  for position, own in by_sensor(sensors, arrivals) {
    var line = describe(sensors[position], own)
    if @has_max_gap {
      count = missing.runs_of(position).sum(run => run.size())
      line.add(", missing at {count.with_noun("tick", "ticks")}")
    }

    lines.push(line)
  }

  if may_be_cut {
    lines.push("warning: the last row has no line ending, and may be cut short")
  }

  lines
}

pub fn by_sensor(sensors: [Sensor], arrivals: [Arrival]) -> List<List<Arrival>> {
  var groups = List.filled(sensors.size, List<Arrival>())
  for arrival in arrivals { groups[arrival.sensor].push(arrival) }
  groups
}

fn describe(sensor: Sensor, arrivals: [Arrival]) -> Text {
  times = arrivals.map(arrival => arrival.sample.time)
  delays = arrivals.map(arrival => arrival.at - arrival.sample.time)
  (some(first), some(last), some(slowest)) =
    (times.min(), times.max(), delays.max()) else return "{sensor.name}: no samples"

  samples = arrivals.size.with_noun("sample", "samples")
  late = arrivals.count(arrival => arrival.is_late(sensor))
  promise = "promised {milliseconds(sensor.lateness.micros())}, slowest {milliseconds(slowest)}"
  "{sensor.name}: {samples} from {first} to {last} us, {late} late ({promise})"
}

type Milliseconds = Decimal(3)

pub fn milliseconds(micros: Int) -> Text {
  "{Milliseconds.units(micros).text().without_trailing_zeros()} ms"
}

expect [20_000, 1, 0, -1500].map(micros => milliseconds(micros))
  == ["20 ms", "0.001 ms", "0 ms", "-1.5 ms"]
