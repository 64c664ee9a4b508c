// Writes the pose stream as CSV, with a row for each pose.
import csv
import ./fuser { Frame, Revision }
import ./orientation { Pose }
import ./replay { Event, Sensor }

pub const header = "emitted_us,tick,tick_us,revision,sensor,w,x,y,z\n"

// A new tick has a row for every sensor. A revision has one, for the sensor whose pose changed. A
// missing sensor's row has empty parts.
pub fn rows(event: Event, sensors: [Sensor]) -> Text {
  var writer = csv.Writer.for_programs(',', line_ending: :lf)
  match event {
    :emitted(Frame { emitted_at, tick, time, poses, .. }) => for sensor, pose in poses {
      write_row(edit writer, [emitted_at, tick, time, 0], sensors[sensor], pose)
    }
    :revised(Revision { emitted_at, tick, time, number, sensor, pose }) => {
      write_row(edit writer, [emitted_at, tick, time, number], sensors[sensor], pose)
    }
  }

  writer.take_text()
}

fn write_row(edit writer: csv.Writer, numbers: [Int; 4], sensor: Sensor, row: Pose?) {
  for number in numbers { writer.write_cell("{number}") }
  writer.write_cell(sensor.name)
  if row is some(pose) {
    for part in [pose.w, pose.x, pose.y, pose.z] { writer.write_cell(part.text()) }
  } else {
    for _ in 0..4 { writer.write_cell("") }
  }

  writer.end_row()
}
