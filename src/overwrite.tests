// Most of these run the real main. test/overwrite.sh tries links, pipes and redirected streams.
import file_details
import random
import system { FakeDisk }
import server/scenarios { CommandResult, read_file, read_file_bytes, run_command, write_file }
import ./helpers {
  columns, log_header, pick, refusal, small_log, small_options, small_stream, small_summary,
  untidy_line, with_tool,
}
import ./pose_stream

test "the log is never overwritten" with scenarios {
  with_tool(() => {
    expect run_command("log {small_options} --out ./log")
      == refusal(2, "--out would overwrite the log")
    expect run_command("log {small_options} --timeline ./log")
      == refusal(2, "--timeline would overwrite the log")
    expect read_file("log") == small_log
  })
}

test "a log that's piped in is never overwritten, and can still be read afterward" with scenarios {
  with_tool(() => {
    log = "{log_header}2000,hip,0,1,0,0,0\n22000,hip,20000,0.8,0,0,0.6\n"
    write_file("log.csv", log)
    expect run_command("- --rate 100 -l hip=5ms --out log.csv", input: log)
      == refusal(2, "--out would overwrite a log")

    stream = """
      5000,0,0,0,hip,1.000000000,0.000000000,0.000000000,0.000000000
      25000,1,10000,0,hip,0.948683298,0.000000000,0.000000000,0.316227766
      25000,2,20000,0,hip,0.800000000,0.000000000,0.000000000,0.600000000
      """
    result = run_command("log.csv --rate 100 -l hip=5ms")
    expect result.exit_code == 0 and result.stdout == "{pose_stream.header}{stream}\n"
  })
}

test "the timeline doesn't replace an untidy header that has no good row after it" with scenarios {
  with_tool(() => {
    write_file("take1.csv", "note,\"z\", y, x, w,event_us,sensor,arrival_us\r\nnot a row")
    log = "{log_header}1000,hip,0,1,0,0,0\n"
    expect run_command("- -r 100 -l hip=5ms --timeline take1.csv", input: log)
      == refusal(2, "--timeline would overwrite a log")
  })
}

// Has these columns among others, in any order and any layout that a log may have.
fn untidy_header(edit rng: random.Rng, names: [Text]) -> Text {
  others = List.filled_by(rng.below(4), _ => pick(edit rng, ["", "a,\n\nb", "n".repeat(70_000)]))
  var headings = names + others
  rng.shuffle(edit headings)
  pick(edit rng, ["", "\u{feff}"]) + untidy_line(edit rng, headings)
}

// The other output goes to the file "new".
fn run_with_output(option: Str, name: Str) -> CommandResult {
  other = if option == "--out" { "--timeline" } else { "--out" }
  log = each("log", "-")
  run_command("{log} {small_options} {option} {name} {other} new", input: small_log)
}

test "no log is replaced, whichever is read and whatever follows its header" (seed: u32)
    with scenarios {
  var rng = random.new(seed)
  header = untidy_header(edit rng, columns + List.filled(rng.below(2), "w"))
  take_one = match rng.below(3) {
    0 => concat([header.trim_end()])
    1 => concat([header, "1,2,3,4,5,6,7\n"])
    else => concat([header, "\"", [u8(0xff)]])
  }

  with_tool(() => {
    option = each("--out", "--timeline")
    write_file("take1", take_one)
    expect run_with_output(option, "take1") == refusal(2, "{option} would overwrite a log")
    expect read_file_bytes("take1") == take_one and read_file("new") is none
  })
}

test "an output that doesn't hold a log is replaced" (seed: u32) with scenarios {
  var rng = random.new(seed)
  lacking = rng.below(columns.size)
  other = match rng.below(5) {
    0 => concat([untidy_header(edit rng, columns[..lacking] + columns[lacking + 1..])])
    1 => concat([pick(edit rng, ["notes\n", "\"", "\"a\"b\n"]), small_log])
    2 => concat([pick(edit rng, ["", " \n\n", "{pose_stream.header}0,0,0,0,toe,,,,\n"])])
    else => List.filled_by(rng.below(300), _ => u8(rng.below(256)))
  }

  with_tool(() => {
    option = each("--out", "--timeline")
    write_file("other", other)
    expect run_with_output(option, "other") == CommandResult { stderr: small_summary }
    expect read_file(if option == "--out" { "other" } else { "new" }) == small_stream
    expect read_file_bytes("other") != other
  })
}

test "a failing disk never makes a log pass for another file" with scenarios {
  with_tool(() => {
    scenarios.main_host().edit_disk(disk => disk.failing_calls = [each(0..40)])
    expect run_command("- {small_options} --out log", input: small_log).exit_code == 2
    expect read_file("log") == small_log
  })
}

test "a file that may not be read isn't taken for a log"
    with Fs, Disk, FileInfo, FileControl = FakeDisk.new() {
  io.save("log", small_log)
  expect holds_log("log")
  file_details.chmod("log", 0o200)
  expect not holds_log("log")
}

test "a header is found however long it is, and wherever the reads split it"
    with Fs, Disk, FileInfo, FileControl = FakeDisk.new() {
  for edge in [4096, 12_288, usual_header_bytes, 126_976, 131_072] {
    for size in edge - 40..edge + 2 {
      padding = " ".repeat(size)
      io.save("log", "{padding}{log_header}{padding}{padding}")
      io.save("other", padding + log_header.replace("z", "zone"))
      expect holds_log("log") and not holds_log("other")
    }
  }

  io.save("other", "1,".repeat(usual_header_bytes))
  expect not holds_log("other")
}

test "the timeline never overwrites the stream" with scenarios {
  with_tool(() => {
    expect run_command("log {small_options} --out new --timeline ./new")
      == refusal(2, "--timeline would overwrite --out")
    expect read_file("new") == small_stream
  })
}
