import ./fuser { Frame, Revision }
import ./helpers { turned }

type Step = emit(wait: u8, sensor: u8) | revise(which: u8, wait: u8)

test "a column has the worst case of its ticks" (first_tick: i8, steps: List<Step>) {
  var finality = Finality.new(4), frames = List<Frame>(), revisions = List<Revision>()
  for step in steps {
    match step {
      :emit(wait, sensor) => {
        tick = Int(first_tick) + frames.size
        frame = Frame {
          tick,
          time: tick * 10,
          emitted_at: tick * 10 + wait,
          waited_for: sensor,
          poses: [],
        }

        finality.add(:emitted(frame))
        frames.push(frame)
      }
      :revise(which, wait) => if not frames.is_empty() {
        Frame { tick, time, .. } = frames[which % frames.size]
        pose = turned(0.0).pose()
        revision = Revision { tick, time, emitted_at: time + wait, number: 1, sensor: 0, pose }
        finality.add(:revised(revision))
        revisions.push(revision)
      }
    }
  }

  expect min(frames.size, 3) <= finality.columns.size <= 4
  expect finality.columns
    == frames.chunks(finality.ticks_per_column).map(own => column_of(own, revisions))
}

fn column_of(frames: [Frame], revisions: [Revision]) -> Column {
  first_tick = frames[0].tick
  last_tick = frames[frames.size - 1].tick
  slowest = frames.sorted_by(frame => frame.time - frame.emitted_at)[0]
  own = revisions.filter(revision => first_tick <= revision.tick <= last_tick)
  Column {
    first_tick,
    last_tick,
    wait: slowest.emitted_at - slowest.time,
    waited_for: slowest.waited_for,
    revisions: own.size,
    revision_wait: own.map(revision => revision.emitted_at - revision.time).max() else 0,
  }
}
