// The command line and the files. The rest of the program uses no ports.
import cli
import io
import system
import ./arrival_log
import ./clocks
import ./finality { Finality }
import ./fuser { Lateness }
import ./missing { Missing }
import ./pose_stream
import ./replay { Arrival, Sensor, is_log_of }
import ./settings { Settings }
import ./stream { has_no_long_silence }
import ./summary { Summary }
import ./ticks { Rate }
import ./timeline
import ./track { MaxGap }

// No output is saved until its file has been found not to hold a log.
claim before io.save_or_print(out, _) {
  if out is some(path) { holds_log(path) returned false }
}

claim never uses files except [files.read, io.save_or_print]

// Replays a log of orientation samples, and emits each sensor's pose at fixed event-time ticks.
// The log is CSV, with the columns arrival_us, sensor, event_us, w, x, y and z.
data Options {
  log: cli.FileOrDash,  // the log of arrivals, or - for standard input
  rate: Rate,           // ticks per second, such as 60 or 29.97
  lateness: Promises,   // a sensor and its promised maximum lateness, such as hip=20ms
  max_gap: MaxGap?,     // the longest gap to interpolate across, past which a sensor is missing
  continuous: Bool,     // keep each sensor's w, x, y and z from jumping to their negatives
  out: cli.File?,       // where to save the pose stream, which is otherwise printed
  timeline: cli.File?,  // where to save an SVG timeline of when each tick became final
}

type Promises = List<(Text, Lateness)>
  where it.size > 0, "is needed for each sensor", has_distinct_names(it), "names a sensor twice"

fn has_distinct_names(promises: [(Text, Lateness)]) -> Bool {
  Set.of(promises.map(promise => promise.0)).size == promises.size
}

Options is cli.Cli {
  log as "LOG",
  rate as "-r --rate HZ",
  lateness as "-l --lateness SENSOR=TIME",
  max_gap as "-g --max-gap TIME",
  continuous as "-c --continuous",
  out as "-o --out FILE",
  timeline as "-t --timeline FILE"
}

table Failure | exit_code: u8 {
  bad_log     | 1
  cannot_run  | 2
  lost_output | 3
}

data Stop { failure: Failure, message: Text }

data Recording { arrivals: List<Arrival>, may_be_cut: Bool }

fn read_log(log: cli.FileOrDash, sensors: [Sensor], max_gap: MaxGap?) -> Recording {
  claim if succeeds { is_log_of(result.arrivals, sensors) }
  claim if succeeds { has_no_long_silence(result.arrivals, max_gap, sensors.size) }

  bytes = io.reader_or_stdin(log.path()).read_all() catch e {
    fail Stop { failure: :cannot_run, message: "{e}" }
  }

  text = bytes.utf8() else fail Stop { failure: :bad_log, message: "the log isn't UTF-8" }
  arrivals = arrival_log.read(text, sensors) catch e {
    fail Stop { failure: :bad_log, message: "{e}" }
  }

  clocks.refuse_long_silence(arrivals, max_gap, sensors.size) catch e {
    fail Stop { failure: :bad_log, message: "{e}" }
  }

  may_be_cut = arrival_log.may_be_cut(text, arrivals)
  Recording { arrivals, may_be_cut }
}

// Returns the file that's named, or else the one that the standard stream is redirected to.
fn file_at(named: cli.File?, standard_stream: Path) -> io.Stat? {
  if named is some(file) { return io.stat(file.path()) }
  stat = try io.stat(standard_stream)

  // A terminal can be both the input and the output.
  if stat.kind is :file { stat } else { none }
}

fn refuse_same_file(first: io.Stat?, second: io.Stat?, message: Str) {
  (some(one), some(other)) = (first, second) else return
  if one.is_same_file(other) { fail Stop { failure: :cannot_run, message } }
}

const usual_header_bytes = 100_000

// A pipe or a device keeps nothing, and isn't opened, since a read could wait or take its input.
fn holds_log(path: Path) -> Bool {
  if io.stat(path)?.kind != :file { return false }
  file = io.open(path) catch io.Error { reason: :denied, .. } { return false }
  var start = file.reader(max_bytes: usual_header_bytes)
  has_header = arrival_log.begins_with_header(() => start.read_line())
  if start.position() < usual_header_bytes { return has_header }

  // A header may be any length, but a huge file with no line breaks needn't be held in memory.
  var whole = file.reader()
  file_contains(file, "arrival_us") and arrival_log.begins_with_header(() => whole.read_line())
}

fn file_contains(file: io.File, word: Str) -> Bool {
  var reader = file.reader()
  while reader.fill(word.size) >= word.size {
    if reader.buffered().contains(word) { return true }
    reader.skip(reader.buffered().size - word.size + 1)
  }

  false
}

fn refuse_log_at(output: cli.File?, option: Str) {
  file = output else return
  is_log = holds_log(file.path()) catch e { fail Stop { failure: :cannot_run, message: "{e}" } }
  if is_log {
    fail Stop { failure: :cannot_run, message: "{option} would overwrite a log" }
  }
}

fn refuse_overwriting(options: Options) {
  (log, stream, picture) = (
    file_at(options.log.file(), "/dev/stdin"),
    file_at(options.out, "/dev/stdout"),
    if options.timeline is some(file) { io.stat(file.path()) } else { none },
  ) catch e {
    fail Stop { failure: :cannot_run, message: "{e}" }
  }

  out = if options.out is none { "standard output" } else { "--out" }
  refuse_same_file(log, stream, "{out} would overwrite the log")
  refuse_same_file(log, picture, "--timeline would overwrite the log")
  refuse_same_file(stream, picture, "--timeline would overwrite {out}")
  refuse_log_at(options.out, "--out")
  refuse_log_at(options.timeline, "--timeline")
}

fn run(options: Options) {
  refuse_overwriting(options)
  settings = Settings {
    rate: options.rate,
    max_gap: options.max_gap,
    is_continuous: options.continuous,
  }

  sensors = options.lateness.map(((name, lateness)) => Sensor { name, lateness })

  // The whole log is checked first, so that a bad row can't leave half a stream behind.
  Recording { arrivals, may_be_cut } = read_log(options.log, sensors, settings.max_gap)

  // A log that's piped in as it's recorded may not have been in its file until now.
  refuse_overwriting(options)
  var summary = Summary.new(has_max_gap: settings.max_gap is not none)
  var finality = Finality.new(timeline.max_columns), missing = Missing.new(sensors.size)
  io.save_or_print(options.out?.path(), add => {
    add(pose_stream.header)
    _ = replay.replay(settings, sensors, arrivals, event => {
      summary.add(event)
      finality.add(event)
      missing.add(event)
      add(pose_stream.rows(event, sensors))
    })
  }) catch e {
    fail Stop { failure: :lost_output, message: "can't write the pose stream: {e}" }
  }

  if options.timeline is some(file) {
    // Two names for a new file can only be found to be the same once it exists.
    refuse_overwriting(options)
    svg = timeline.draw(summary.headline(), settings.rate, sensors, arrivals, finality, missing)
    io.save_or_print(file.path(), add => add(svg)) catch e {
      fail Stop { failure: :lost_output, message: "can't write the timeline: {e}" }
    }
  }

  io.print_error(summary.lines(sensors, arrivals, missing).join("\n"))
  if may_be_cut {
    io.print_error("warning: the last row has no line ending, and may be cut short")
  }
}

fn main() -> u8 {
  options = cli.read<Options>("posefuse") catch e { return cli.report(e) }
  run(options) catch stop {
    return io.report(stop.failure.exit_code, "posefuse: {system.unquoted_line(stop.message)}")
  }

  0
}
