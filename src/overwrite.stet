// Keeps an output from replacing a log, or the other output.
import cli
import io
import ./arrival_log

// The files that the command line names. A log or a stream with no name uses a standard stream.
pub data Files { log: cli.File?, out: cli.File?, timeline: cli.File? }

pub data WouldOverwrite { output: Text, victim: Text }

pub WouldOverwrite is Shown {
  fn text(self) -> Text { "{@output} would overwrite {@victim}" }
}

pub fn refuse_overwriting(files: Files) {
  log = file_at(files.log, "/dev/stdin")
  stream = file_at(files.out, "/dev/stdout")
  picture = if files.timeline is some(file) { io.stat(file.path()) } else { none }

  out = if files.out is none { "standard output" } else { "--out" }
  if are_same(stream, log) { fail WouldOverwrite { output: out, victim: "the log" } }
  if are_same(picture, log) {
    fail WouldOverwrite { output: "--timeline", victim: "the log" }
  }

  if are_same(picture, stream) { fail WouldOverwrite { output: "--timeline", victim: out } }
  refuse_log_at(files.out, "--out")
  refuse_log_at(files.timeline, "--timeline")
}

// Returns the file that's named, or else the one that the standard stream is redirected to.
fn file_at(named: cli.File?, standard_stream: Path) -> io.Stat? {
  if named is some(file) { return io.stat(file.path()) }
  stat = try io.stat(standard_stream)

  // A terminal can be both the input and the output.
  if stat.kind is :file { stat } else { none }
}

fn are_same(first: io.Stat?, second: io.Stat?) -> Bool {
  (first, second) is (some(one), some(other)) and one.is_same_file(other)
}

fn refuse_log_at(named: cli.File?, option: Str) {
  file = named else return
  if holds_log(file.path()) { fail WouldOverwrite { output: option, victim: "a log" } }
}

const usual_header_bytes = 100_000

// A pipe or a device keeps nothing, and isn't opened, since a read could wait or take its input.
pub fn holds_log(path: Path) -> Bool {
  if io.stat(path)?.kind != :file { return false }
  file = io.open(path) catch io.Error { reason: :denied, .. } { return false }
  var reader = file.reader(), limit = usual_header_bytes
  arrival_log.begins_with_header(() => {
    reader.read_line(max(limit - reader.position(), 0)) catch io.Error { reason: :too_large, .. } {
      // A header may be any length, but a huge file with no line breaks needn't be held in memory.
      // So the rest is taken only once a search has shown that it could be a header.
      if not file_contains(file, arrival_log.column_names[0]) { return none }
      limit = Size.largest()
      reader.read_line()
    }
  })
}

fn file_contains(file: io.File, word: Str) -> Bool {
  var reader = file.reader()
  while reader.fill(word.size) >= word.size {
    if reader.buffered().contains(word) { return true }
    reader.skip(reader.buffered().size - word.size + 1)
  }

  false
}
