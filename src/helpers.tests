import random
import server/scenarios { run_command }
import ./orientation { Orientation, Pose }
import ./pose_stream

// Returns a rotation about the z axis.
pub fn turned(degrees: F64) -> Orientation {
  half = degrees.to_radians() / 2.0
  Orientation.of(half.cos(), 0.0, 0.0, half.sin()) else panic("an angle is finite")
}

// Returns the angle of the shortest turn from one pose to the other.
pub fn degrees_between(a: Pose, b: Pose) -> F64 {
  pairs = [(a.w, b.w), (a.x, b.x), (a.y, b.y), (a.z, b.z)]
  difference = pairs.sum(((p, q)) => F64((p - q).units).powi(2)).sqrt()
  sum = pairs.sum(((p, q)) => F64((p + q).units).powi(2)).sqrt()
  4.0 * min(difference, sum).atan2(max(difference, sum)).to_degrees()
}

pub fn tooltips(svg: Str) -> List<Text> {
  svg.lines().filter_map(line => "{(try line.cut_text("<title>").1).cut('<').0}")
}

// Runs the command on these rows of a log, and returns the summary.
pub fn expect_stream(options: Str, log: Str, stream: Str) -> Text {
  result = run_command("- {options}", input: "arrival_us,sensor,event_us,w,x,y,z\n{log}\n")
  expect result.exit_code == 0 and result.stdout == "{pose_stream.header}{stream}\n"
  result.stderr
}

pub fn pick(edit rng: random.Rng, choices: [Str]) -> Text {
  rng.choice(choices) else panic("there are choices")
}

// Writes a row with spaces around its cells, quotes around some, and blank lines before it.
pub fn untidy_line(edit rng: random.Rng, cells: [Text]) -> Text {
  var line = pick(edit rng, ["", "", "\n", " \n", "\t \r\n\n"])
  for position, cell in cells {
    if position > 0 { line.push(',') }
    needs_quotes = cell.has(',') or cell.has('\n') or cell.has('"')
    line.add(pick(edit rng, ["", " ", " \t"]))
    line.add(if needs_quotes or rng.below(2) == 0 { "\"{cell.replace(`"`, `""`)}\"" } else { cell })
    line.add(pick(edit rng, ["", " ", "\t"]))
  }

  line + pick(edit rng, ["\n", "\r\n"])
}
