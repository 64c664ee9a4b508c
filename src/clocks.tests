import random
import ./helpers { complaint, log_header, read_for_a_leg }

const second = 1_000_000

data Stamps { sensor: Size, arrival: Int, event: Int }

fn log_of(rows: [Stamps]) -> Text {
  lines = rows.map(row => "{row.arrival},{["hip", "knee"][row.sensor]},{row.event},1,0,0,0\n")
  log_header + lines.join("")
}

// Returns the line at which the log is refused for its clock, or none if it's read.
fn restart_line(rows: [Stamps]) -> Int? {
  message = complaint(log_of(rows))
  if message == "none" { return none }
  expect message.starts_with("the clock seems to have restarted")
  message.words().last()?.to_int() else panic("it ends with the line")
}

test "two stretches of a recording are never read as one, whatever set the clock back" (seed: u32) {
  var rng = random.new(seed)
  (origin, period) = (rng.below(9 * second) - 3 * second, 1 + rng.below(second / 10))

  // The clock is set back between two samples, or wraps, which can split a sample's two times.
  step_back = 2 * second + rng.below(5000 * second)
  (moment, is_wrap) = (origin + 20 * period + rng.below(20 * period), rng.below(2) == 0)
  var rows = List<Stamps>(), first_after: Int? = none
  for step in 0..100 {
    event = origin + step * period
    arrival = event + rng.below(3 * period)
    if event >= moment and first_after is none { first_after = step }
    rows.push(Stamps {
      sensor: step % 2,
      arrival: if (if is_wrap { arrival } else { event }) >= moment {
        arrival - step_back
      } else {
        arrival
      },
      event: if event >= moment { event - step_back } else { event },
    })
  }

  expect restart_line(rows) == first_after.map(step => step + 2)
}

// The times are near whole seconds, so that many rows go back by about a second.
fn scattered_rows(edit rng: random.Rng) -> List<Stamps> {
  origin = rng.choice([-ticks.max_time + 1, -2 * second, 0, ticks.max_time - 4 * second])
    else panic("there are origins")
  List.filled_by(rng.below(12), _ => Stamps {
    sensor: rng.below(2),
    arrival: origin + rng.below(4) * second + rng.below(3) - 1,
    event: origin + rng.below(4) * second + rng.below(3) - 1,
  })
}

test "the first row with both times over a second behind its sensor's is the one named" (
  seed: u32,
) {
  var rng = random.new(seed)
  rows = scattered_rows(edit rng)
  for position, row in rows {
    earlier = rows[..position].filter(other => other.sensor == row.sensor)
    if earlier.any(other => other.arrival - row.arrival > second)
        and earlier.any(other => other.event - row.event > second) {
      expect restart_line(rows) == position + 2
      return
    }
  }

  expect restart_line(rows) is none
}

test "a log is read if each sensor's lines are in order of arrival, or of event time" (seed: u32) {
  var rng = random.new(seed)
  rows = scattered_rows(edit rng)
  expect restart_line(rows.sorted_by(row => row.arrival)) is none
  expect restart_line(rows.sorted_by(row => row.event)) is none
  expect restart_line(rows.sorted_by(row => (row.sensor, [row.arrival, row.event][row.sensor])))
    is none
}

const hour = 3_600_000_000

// Returns the event times at its ends. The sensors take turns.
fn long_silence_in(times: [Int], max_gap: MaxGap?) -> (Int, Int)? {
  rows =
    List.filled_by(times.size, line => "{line},{["hip", "knee"][line % 2]},{times[line]},1,0,0,0\n")
  arrivals = read_for_a_leg(log_header + rows.join(""))
  refuse_long_silence(arrivals, max_gap, 2) catch :long_silence(earlier, later, _) {
    return (earlier, later)
  }

  none
}

test "a silence is long only if it's over both an hour and the longest gap" {
  expect long_silence_in([], 0s) is none and long_silence_in([5], 0s) is none
  expect long_silence_in([0, hour], 0s) is none
    and long_silence_in([0, hour + 1], 0s) == (0, hour + 1)
  expect long_silence_in([0, 2 * hour], 2h) is none
  expect long_silence_in([0, 2 * hour + 1], 2h) == (0, 2 * hour + 1)
  expect long_silence_in([ticks.max_time, -ticks.max_time], 1s) == (-ticks.max_time, ticks.max_time)
}

test "a long silence is between neighbours in event order, whichever sensors sent them" {
  expect long_silence_in([0, hour, 2 * hour], 0s) is none
  expect long_silence_in([0, 2 * hour, hour], 0s) is none
  expect long_silence_in([9 * hour, 5 * hour, 0, 7, 7], 0s) == (7, 5 * hour)
}

test "with no longest gap, a long silence counts only if every sensor is on both sides of it" {
  expect long_silence_in([], none) is none and long_silence_in([0, 0, hour, hour], none) is none
  expect long_silence_in([0, 0, hour + 1, hour + 1], none) == (0, hour + 1)
  expect long_silence_in([0, 0, 2 * hour], none) is none
  expect long_silence_in([0, 2 * hour, 2 * hour], none) is none
  expect long_silence_in([0, 2 * hour], none) is none

  // The first gap is before the knee begins.
  expect long_silence_in([0, 2 * hour, 9 * hour, 4 * hour, 9 * hour, 9 * hour], none)
    == (2 * hour, 4 * hour)
}
