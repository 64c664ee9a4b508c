// Records the ticks whose last row for a sensor is empty, for the summary and the timeline.
import sorted
import ./replay { Event }

pub data Run { first_tick: Int, last_tick: Int }

pub fn Run.size(self) -> Int { @last_tick - @first_tick + 1 }

// Each sensor has a map from the first tick of each run to its last, so a long dropout takes no
// more room than a short one.
pub type Missing { runs: List<sorted.SortedMap<Int, Int>> }

pub fn Missing.new(sensor_count: Size) -> Missing {
  Missing { runs: List.filled_by(sensor_count, _ => sorted.SortedMap.new<Int, Int>()) }
}

// The events have to come in the stream's order.
pub fn Missing.add(edit self, event: Event) {
  match event {
    :emitted(frame) => for sensor, pose in frame.poses {
      if pose is none { @mark(sensor, frame.tick) }
    }
    :revised(revision) => @unmark(revision.sensor, revision.tick)
  }
}

pub fn Missing.runs_of(self, sensor: Size) -> List<Run> {
  @runs[sensor].iter().map((first_tick, last_tick) => Run { first_tick, last_tick })
}

fn Missing.run_at(self, sensor: Size, tick: Int) -> Run? {
  var earlier = @runs[sensor].iter().at_most(tick).descending()
  entry = try earlier.next()
  if tick <= entry.value { Run { first_tick: entry.key, last_tick: entry.value } } else { none }
}

fn Missing.mark(edit self, sensor: Size, tick: Int) {
  first_tick = @run_at(sensor, tick - 1)?.first_tick else tick
  _ = @runs[sensor].put(first_tick, tick)
}

fn Missing.unmark(edit self, sensor: Size, tick: Int) {
  Run { first_tick, last_tick } = @run_at(sensor, tick) else return
  edit runs = @runs[sensor]
  _ = if first_tick < tick { runs.put(first_tick, tick - 1) } else { runs.remove(first_tick) }
  if tick < last_tick { _ = runs.put(tick + 1, last_tick) }
}
