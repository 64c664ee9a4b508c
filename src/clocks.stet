// Refuses a log from a clock that has restarted, or that hadn't been set.
part proofs/clocks

import ./replay { Arrival }
import ./span { Span, widened }
import ./stream { has_no_long_silence, has_sample, is_near_samples, is_spanned }
import ./ticks { Time }
import ./track { MaxGap }

pub type BadClock =
  | restart(line: Int, name: Text)
  | long_silence(earlier: Int, later: Int, has_max_gap: Bool)

pub BadClock is Shown {
  fn text(self) -> LogLine {
    match self {
      :restart(line, name) => "the clock seems to have restarted, since both of {name}'s times go back by more than a second, on line {line}"
      :long_silence(earlier, later, false) =>
        "the event times {earlier} and {later} are more than an hour apart, with none between them"
      :long_silence(earlier, later, true) => "the event times {earlier} and {later} are more than an hour and more than --max-gap apart, with none between them"
    }
  }
}

// The highest times on one sensor's lines so far.
type Highest { arrival: Time = -ticks.max_time, event: Time = -ticks.max_time }

// A late sample takes only the event time back, and a log in event order only the arrival time.
fn Highest.shows_restart(self, next: Arrival) -> Bool {
  @arrival - next.at > 1s.micros() and @event - next.sample.time > 1s.micros()
}

// Takes a log's arrivals in the order of their lines, and fails at the first that shows a restart.
pub type RestartCheck { by_sensor: List<Highest> }

pub fn RestartCheck.new(sensor_count: Size) -> RestartCheck {
  RestartCheck { by_sensor: List.filled(sensor_count, Highest {}) }
}

pub fn RestartCheck.add(edit self, arrival: Arrival, sensor_name: Str, line: Int) {
  edit highest = @by_sensor[arrival.sensor]
  if highest.shows_restart(arrival) { fail BadClock.restart(line, sensor_name) }
  highest.arrival = max(highest.arrival, arrival.at)
  highest.event = max(highest.event, arrival.sample.time)
}

// A long silence is over an hour of event time with no sample, and is longer than any longest gap.
// A tracker that stamps its samples 0 until its clock is set leaves one, and the stream would have
// a row for every tick from then until now. With no longest gap, the stream covers only what every
// sensor does, so a silence outside that does no harm.
pub fn refuse_long_silence(arrivals: [Arrival], max_gap: MaxGap?, sensor_count: Size) {
  proved require every arrival in arrivals { arrival.sensor < sensor_count }
  claim succeeds == has_no_long_silence(arrivals, max_gap, sensor_count)

  spans = spans_by_sensor(arrivals, sensor_count)
  longest = max(1h, max_gap else 1h).micros()
  times = sorted_times(arrivals)
  for position in 1..times.size {
    invariant times.size == 0
      or has_no_long_silence_by(arrivals, max_gap, sensor_count, times[position - 1])

    (earlier, later) = (times[position - 1], times[position])
    proof between_neighbours(arrivals, max_gap, sensor_count, earlier, later)
    if later - earlier <= longest { continue }
    if max_gap is not none {
      fail BadClock.long_silence(earlier, later, has_max_gap: true)
    }

    if spans.all(own => own is some(span) and span.first <= earlier and later <= span.last) {
      fail BadClock.long_silence(earlier, later, has_max_gap: false)
    }
  }
}

fn sorted_times(arrivals: [Arrival]) -> List<Time> {
  claim are_sorted_times_of(result, arrivals)

  var times = arrivals.map(arrival => arrival.sample.time)
  times.sort_by_int(time => time)
  times
}

// Returns the span of each sensor's event times, or none for a sensor that has no samples.
fn spans_by_sensor(arrivals: [Arrival], sensor_count: Size) -> List<Span?> {
  proved require every arrival in arrivals { arrival.sensor < sensor_count }
  claim are_spans_of(result, arrivals, sensor_count)

  var spans: List<Span?> = List.filled(sensor_count, none)
  for Arrival { sensor, sample, .. } in arrivals {
    spans[sensor] = widened(spans[sensor], sample.time)
  }

  spans
}
