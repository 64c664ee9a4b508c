// Says why looking at neighbouring event times finds every long silence, and nothing else.
part of clocks

spec fn are_sorted_times_of(times: [Time], log: [Arrival]) -> Bool {
  (every arrival in log { times.has(arrival.sample.time) })
    and (every time in times { is_event_time(log, time) })
    and every later in 0..times.size {
      every earlier in 0..later { times[earlier] <= times[later] }
    }
}

spec fn is_event_time(log: [Arrival], time: Int) -> Bool {
  any arrival in log { arrival.sample.time == time }
}

spec fn are_spans_of(spans: [Span?], log: [Arrival], sensor_count: Int) -> Bool {
  spans.size == sensor_count and every sensor in 0..sensor_count {
    every time: Time {
      (spans[sensor] is some(span) and span.first <= time)
          == has_sample(log, sensor, -ticks.max_time, time)
        and (spans[sensor] is some(span) and span.last >= time)
          == has_sample(log, sensor, time, ticks.max_time)
    }
  }
}

spec fn has_no_long_silence_by(
  log: [Arrival],
  max_gap: MaxGap?,
  sensor_count: Int,
  last: Int,
) -> Bool {
  every time: Int {
    if time <= last and is_spanned(log, max_gap, sensor_count, time) {
      is_near_samples(log, max_gap, time)
    }
  }
}

spec fn are_neighbours(log: [Arrival], earlier: Int, later: Int) -> Bool {
  earlier <= later
    and is_event_time(log, earlier)
    and is_event_time(log, later)
    and every arrival in log {
      arrival.sample.time <= earlier or arrival.sample.time >= later
    }
}

proof fn between_neighbours(
  log: [Arrival],
  max_gap: MaxGap?,
  sensor_count: Int,
  earlier: Int,
  later: Int,
) {
  require are_neighbours(log, earlier, later)

  spec is_short = later - earlier <= max(1h, max_gap else 1h).micros()
  spec is_reached = max_gap is not none or every sensor in 0..sensor_count {
    has_sample(log, sensor, -ticks.max_time, earlier)
      and has_sample(log, sensor, later, ticks.max_time)
  }

  claim if is_reached and not is_short { not has_no_long_silence(log, max_gap, sensor_count) } by {
    // The stream could reach the first microsecond of the gap, which is too far from the samples.
    prove is_spanned(log, max_gap, sensor_count, earlier + 1)
  }

  claim if (is_short or not is_reached)
      and has_no_long_silence_by(log, max_gap, sensor_count, earlier) {
    has_no_long_silence_by(log, max_gap, sensor_count, later)
  }
}
