import ./fuser { Frame, Revision }
import ./helpers { turned }

type Step = emit(is_empty: [Bool; 2]) | revise(which: u8, sensor: u8)

test "the runs have just the ticks whose last row is empty" (first_tick: i8, steps: List<Step>) {
  pose = turned(0.0).pose()
  var missing = Missing.new(2), rows = List<[Bool; 2]>()
  for step in steps {
    match step {
      :emit(is_empty) => {
        poses = is_empty.map(empty => if empty { none } else { some(pose) })
        tick = Int(first_tick) + rows.size
        missing.add(:emitted(Frame { tick, time: 0, emitted_at: 0, waited_for: 0, poses }))
        rows.push(is_empty)
      }
      :revise(which, sensor) => if not rows.is_empty() {
        position = which % rows.size
        tick = Int(first_tick) + position
        missing.add(:revised(Revision {
          tick,
          time: 0,
          emitted_at: 0,
          number: 1,
          sensor: sensor % 2,
          pose,
        }))

        rows[position][sensor % 2] = false
      }
    }
  }

  for sensor in 0..2 {
    var runs = List<Run>(), tick = Int(first_tick)
    for alike in rows.chunks_by(row => row[sensor]) {
      if alike[0][sensor] {
        runs.push(Run { first_tick: tick, last_tick: tick + alike.size - 1 })
      }

      tick += alike.size
    }

    expect missing.runs_of(sensor) == runs
  }
}
