// What the other test files share.
import random
import server/scenarios { CommandResult, run_command }
import ./arrival_log
import ./main
import ./orientation { Orientation, Pose }
import ./pose_stream
import ./replay { Arrival, Sensor }

// These are spelled apart from the reader's own, so that a slip there shows.
pub const columns: List<Text> = ["arrival_us", "sensor", "event_us", "w", "x", "y", "z"]
pub const log_header: Text = columns.join(",") + "\n"

pub const small_log: Str = embed "../examples/small.csv"
pub const small_options = "--rate 100 --lateness hip=5ms --lateness knee=15ms"

pub const small_stream = """
  emitted_us,tick,tick_us,revision,sensor,w,x,y,z
  15000,0,0,0,hip,1.000000000,0.000000000,0.000000000,0.000000000
  15000,0,0,0,knee,1.000000000,0.000000000,0.000000000,0.000000000
  35000,1,10000,0,hip,0.948683298,0.000000000,0.000000000,0.316227766
  35000,1,10000,0,knee,0.894427191,0.447213595,0.000000000,0.000000000
  35000,2,20000,0,hip,0.800000000,0.000000000,0.000000000,0.600000000
  35000,2,20000,0,knee,0.600000000,0.800000000,0.000000000,0.000000000
  60000,1,10000,1,hip,1.000000000,0.000000000,0.000000000,0.000000000

  """

pub const small_summary = """
  3 ticks from 0 to 20000 us, and 1 revision
  hip: 3 samples from 0 to 20000 us, 1 late (promised 5 ms, slowest 50 ms)
  knee: 2 samples from 0 to 20000 us, 0 late (promised 15 ms, slowest 11 ms)

  """

// Returns a rotation about the z axis.
pub fn turned(degrees: F64) -> Orientation {
  half = degrees.to_radians() / 2.0
  Orientation.of(half.cos(), 0.0, 0.0, half.sin()) else panic("an angle is finite")
}

// Returns the angle of the shortest turn from one pose to the other.
pub fn degrees_between(a: Pose, b: Pose) -> F64 {
  pairs = [(a.w, b.w), (a.x, b.x), (a.y, b.y), (a.z, b.z)]
  difference = pairs.sum(((p, q)) => F64((p - q).units).powi(2)).sqrt()
  sum = pairs.sum(((p, q)) => F64((p + q).units).powi(2)).sqrt()
  4.0 * min(difference, sum).atan2(max(difference, sum)).to_degrees()
}

pub fn tooltips(svg: Str) -> List<Text> {
  svg.lines().filter_map(line => "{(try line.cut_text("<title>").1).cut('<').0}")
}

// Runs `scene` on a simulated machine that has the real main, and `small_log` in the file "log".
pub fn with_tool(scene: fn()) {
  scenarios.run(main.main, autostart: false, files: [("log", small_log)], scene)
}

pub fn refusal(exit_code: u8, message: Str) -> CommandResult {
  CommandResult { exit_code, stderr: "posefuse: {message}\n" }
}

// Runs the command on these rows of a log, on a machine of its own.
pub fn run_on_rows(options: Str, rows: Str) -> CommandResult {
  var result = CommandResult {}
  with_tool(() => result = run_command("- {options}", input: "{log_header}{rows}\n"))
  result
}

// Checks that these rows of a log give these rows of a stream, and returns the summary.
pub fn expect_stream(options: Str, log: Str, stream: Str) -> Text {
  result = run_on_rows(options, log)
  expect result.exit_code == 0 and result.stdout == "{pose_stream.header}{stream}\n"
  result.stderr
}

pub fn pick(edit rng: random.Rng, choices: [Str]) -> Text {
  rng.choice(choices) else panic("there are choices")
}

// Writes a row with spaces around its cells, quotes around some, and blank lines before it.
pub fn untidy_line(edit rng: random.Rng, cells: [Text]) -> Text {
  var line = pick(edit rng, ["", "", "\n", " \n", "\t \r\n\n"])
  for position, cell in cells {
    if position > 0 { line.push(',') }
    needs_quotes = cell.has(',') or cell.has('\n') or cell.has('"')
    line.add(pick(edit rng, ["", " ", " \t"]))
    line.add(if needs_quotes or rng.below(2) == 0 { "\"{cell.replace(`"`, `""`)}\"" } else { cell })
    line.add(pick(edit rng, ["", " ", "\t"]))
  }

  line + pick(edit rng, ["\n", "\r\n"])
}

pub fn read_for_a_leg(text: Str) -> List<Arrival> {
  arrival_log.read(text, [
    Sensor { name: "hip", lateness: 1ms },
    Sensor { name: "knee", lateness: 2ms },
  ])
}

// Returns why the log is refused, or "none" if it's read.
pub fn complaint(text: Str) -> Text {
  _ = read_for_a_leg(text) catch e { return "{e}" }
  "none"
}
