// The command: its options, its steps and its exit codes. Only this and overwrite.stet use ports.
import cli
import csv
import io
import system
import ./arrival_log
import ./clocks
import ./feed { Lateness }
import ./finality { Finality }
import ./missing { Missing }
import ./overwrite { Files, WouldOverwrite, holds_log, refuse_overwriting }
import ./pose_stream
import ./replay { Arrival, Sensor, is_log_of }
import ./settings { Settings }
import ./stream { has_no_long_silence }
import ./summary { Summary }
import ./ticks { Rate }
import ./timeline
import ./track { MaxGap }

// No output is saved until its file has been found not to hold a log.
claim before io.save_or_print(out, _) {
  if out is some(path) { holds_log(path) returned false }
}

claim never uses files except [files.read, io.save_or_print]

// Replays a log of orientation samples, and emits each sensor's pose at fixed event-time ticks.
// The log is CSV, with the columns arrival_us, sensor, event_us, w, x, y and z.
data Options {
  log: cli.FileOrDash,  // the log of arrivals, or - for standard input
  rate: Rate,           // ticks per second, such as 60 or 29.97
  lateness: Promises,   // a sensor and its promised maximum lateness, such as hip=20ms
  max_gap: MaxGap?,     // the longest gap to interpolate across, past which a sensor is missing
  continuous: Bool,     // keep each sensor's w, x, y and z from jumping to their negatives
  out: cli.File?,       // where to save the pose stream, which is otherwise printed
  timeline: cli.File?,  // where to save an SVG timeline of when each tick became final
}

type Promises = List<(Text, Lateness)>
  where it.size > 0, "is needed for each sensor", has_distinct_names(it), "names a sensor twice"

fn has_distinct_names(promises: [(Text, Lateness)]) -> Bool {
  Set.of(promises.map(promise => promise.0)).size == promises.size
}

Options is cli.Cli {
  log as "LOG",
  rate as "-r --rate HZ",
  lateness as "-l --lateness SENSOR=TIME",
  max_gap as "-g --max-gap TIME",
  continuous as "-c --continuous",
  out as "-o --out FILE",
  timeline as "-t --timeline FILE"
}

data LostOutput { output: Text, cause: io.Error }

LostOutput is Shown {
  fn text(self) -> Text { "can't write {@output}: {@cause}" }
}

data Recording { arrivals: List<Arrival>, may_be_cut: Bool }

fn read_log(log: cli.FileOrDash, sensors: [Sensor], max_gap: MaxGap?) -> Recording {
  claim if succeeds { is_log_of(result.arrivals, sensors) }
  claim if succeeds { has_no_long_silence(result.arrivals, max_gap, sensors.size) }

  bytes = io.reader_or_stdin(log.path()).read_all()
  text = bytes.utf8() else fail arrival_log.Problem.not_utf8
  arrivals = arrival_log.read(text, sensors)
  clocks.refuse_long_silence(arrivals, max_gap, sensors.size)
  may_be_cut = arrival_log.may_be_cut(text, arrivals)
  Recording { arrivals, may_be_cut }
}

fn run(options: Options) {
  files = Files { log: options.log.file(), out: options.out, timeline: options.timeline }
  refuse_overwriting(files)
  settings = Settings {
    rate: options.rate,
    max_gap: options.max_gap,
    is_continuous: options.continuous,
  }

  sensors = options.lateness.map(((name, lateness)) => Sensor { name, lateness })

  // The whole log is checked first, so that a bad row can't leave half a stream behind.
  Recording { arrivals, may_be_cut } = read_log(options.log, sensors, settings.max_gap)

  // A log that's piped in as it's recorded may not have been in its file until now.
  refuse_overwriting(files)
  var summary = Summary.new(has_max_gap: settings.max_gap is not none)
  var finality = Finality.new(timeline.max_columns), missing = Missing.new(sensors.size)
  io.save_or_print(options.out?.path(), add => {
    add(pose_stream.header)
    _ = replay.replay(settings, sensors, arrivals, event => {
      summary.add(event)
      finality.add(event)
      missing.add(event)
      add(pose_stream.rows(event, sensors))
    })
  }) catch e {
    fail LostOutput { output: "the pose stream", cause: e }
  }

  if options.timeline is some(file) {
    // Two names for a new file can only be found to be the same once it exists.
    refuse_overwriting(files)
    svg = timeline.draw(summary.headline(), settings.rate, sensors, arrivals, finality, missing)
    io.save_or_print(file.path(), add => add(svg)) catch e {
      fail LostOutput { output: "the timeline", cause: e }
    }
  }

  io.print_error(summary.lines(sensors, arrivals, missing, may_be_cut).join("\n"))
}

fn main() -> u8 {
  options = cli.read<Options>("posefuse") catch e { return cli.report(e) }
  run(options) catch e {
    exit_code: u8 = match e {
      csv.ParseError(_) | csv.RecordError(_) | arrival_log.Problem(_) | clocks.BadClock(_) => 1
      io.Error(_) | WouldOverwrite(_) => 2
      LostOutput(_) => 3
    }

    message = "{e}"
    return io.report(exit_code, "posefuse: {system.unquoted_line(message)}")
  }

  0
}
