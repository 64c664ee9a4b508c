// These tests run the real main on a simulated machine.
import server/scenarios { CommandResult, read_file, run_command, write_file }
import ./helpers {
  expect_stream, log_header, refusal, run_on_rows, small_log, small_options, small_stream,
  small_summary, tooltips, with_tool,
}

test "a log from a file or standard input gives a stream that's printed or saved" with scenarios {
  with_tool(() => {
    printed = CommandResult { stdout: small_stream, stderr: small_summary }
    expect run_command("log {small_options}") == printed
    expect run_command("- {small_options}", input: "\u{feff}{small_log}") == printed
    expect run_command("log {small_options} --out poses") == CommandResult { ..printed, stdout: "" }
    expect read_file("poses") == small_stream
  })
}

test "a log may have a byte order mark, CRLF, quotes and other columns, in any order"
    with scenarios {
  with_tool(() => {
    lines = [
      "\u{feff}x, y, z, w, battery, sensor, event_us, arrival_us",
      `0, 0, -6, -8, 79%, "arm, left", 20000, 22000`,
      "",
      `0,0,0,2,80%,"arm, left",0,2000`,
    ]
    stream = """
      5000,0,0,0,"arm, left",1.000000000,0.000000000,0.000000000,0.000000000
      25000,1,10000,0,"arm, left",0.948683298,0.000000000,0.000000000,0.316227766
      25000,2,20000,0,"arm, left",0.800000000,0.000000000,0.000000000,0.600000000
      """
    write_file("take.csv", lines.join("\r\n") + "\r\n")
    result = run_command("take.csv -r 100 -l 'arm, left=5ms'")
    expect result.exit_code == 0 and result.stdout == "{pose_stream.header}{stream}\n"
    expect result.stderr.starts_with("3 ticks from 0 to 20000 us, and 0 revisions\n")
  })
}

test "ticks at a video rate are rounded down on both sides of 0" with scenarios {
  log = """
    -69000,hip,-70000,1,0,0,0
    41000,hip,40000,-0.5,-0.5,0.5,-0.5
    """
  stream = """
    45000,-2,-66734,0,hip,0.999516675,0.017948225,-0.017948225,0.017948225
    45000,-1,-33367,0,hip,0.939802192,0.197291527,-0.197291527,0.197291527
    45000,0,0,0,hip,0.786053095,0.356894257,-0.356894257,0.356894257
    45000,1,33366,0,hip,0.553661120,0.480783862,-0.480783862,0.480783862
    """
  summary = expect_stream("-r 29.97 -l hip=5ms", log, stream)
  expect summary.contains("4 ticks from -66734 to 33366 us")
}

test "a later sample corrects one with its event time, and the stream's start doesn't move"
    with scenarios {
  log = """
    11000,hip,10000,1,0,0,0
    25000,hip,20000,0.6,0,0,0.8
    25000,hip,20000,0.8,0,0,0.6
    30000,hip,0,0.6,0.8,0,0
    31000,hip,20000,-0.8,0,0,-0.6
    32000,hip,10000,0.6,0,0.8,0
    """
  stream = """
    15000,1,10000,0,hip,1.000000000,0.000000000,0.000000000,0.000000000
    25000,2,20000,0,hip,0.800000000,0.000000000,0.000000000,0.600000000
    32000,1,10000,1,hip,0.600000000,0.000000000,0.800000000,0.000000000
    """
  summary = expect_stream("-r 100 -l hip=5ms", log, stream)
  expect summary.contains("6 samples from 0 to 20000 us, 3 late (promised 5 ms, slowest 30 ms)")
}

const cut_warning = "warning: the last row has no line ending, and may be cut short\n"

test "a log that's cut inside its last number is used, with a warning" with scenarios {
  with_tool(() => {
    log = "{log_header}1000,hip,0,1,0,0,0\n11000,hip,10000,0.8,0,0,0."
    stream = """
      5000,0,0,0,hip,1.000000000,0.000000000,0.000000000,0.000000000
      15000,1,10000,0,hip,1.000000000,0.000000000,0.000000000,0.000000000
      """
    summary = """
      2 ticks from 0 to 10000 us, and 0 revisions
      hip: 2 samples from 0 to 10000 us, 0 late (promised 5 ms, slowest 1 ms)
      """
    expect run_command("- --rate 100 -l hip=5ms", input: log) == CommandResult {
      stdout: "{pose_stream.header}{stream}\n",
      stderr: "{summary}\n{cut_warning}",
    }
  })
}

test "wherever a log is cut, it's refused or warned of, unless its rows are all whole"
    with scenarios {
  ending = each("\n", "\r\n")
  lines = [log_header.trim_end(), "0,hip,0,1,0,0,0", " ", "9,hip,9,0.8,0,0,0.625 ", "\t"]
  with_tool(() => {
    var whole_lines = ""
    for position, line in lines {
      for size in 0..line.size + ending.size {
        piece = "{line}{ending}".first_bytes(size)
        result = run_command("- -r 1000000 -l hip=5ms", input: whole_lines + piece)
        if result.exit_code != 0 {
          expect result.exit_code == 1 and result.stdout == "" and size != line.size
          continue
        }

        // But for the warning, it's read as if the line had ended there.
        ended = run_command("- -r 1000000 -l hip=5ms", input: "{whole_lines}{piece}\n")
        is_in_row = position > 0 and not piece.is_blank()
        expect result == CommandResult {
          ..ended,
          stderr: ended.stderr + if is_in_row { cut_warning } else { "" },
        }
      }

      whole_lines += "{line}{ending}"
    }
  })
}

test "a sensor with no samples holds up every tick, and the summary shows it" with scenarios {
  with_tool(() => {
    result = run_command("log {small_options} --lateness toe=1ms")
    expect result.exit_code == 0 and result.stdout == pose_stream.header
    expect result.stderr.starts_with("No tick has a sample of every sensor on both sides\n")
    expect result.stderr.ends_with("\ntoe: no samples\n")
  })

  lone =
    run_on_rows("-r 100 -l hip=5ms -l toe=5ms", "1000,hip,0,1,0,0,0\n11000,hip,10000,0.8,0,0,0.6")
  expect lone.exit_code == 0 and lone.stdout == pose_stream.header
  expect lone.stderr.starts_with("No tick has a sample of every sensor on both sides\n")
}

fn timeline_of(arguments: Str) -> Text {
  expect run_command("{arguments} --timeline t.svg").exit_code == 0
  read_file("t.svg") else panic("the timeline was saved")
}

test "the timeline has a bar for each tick, and another for each that's revised" with scenarios {
  with_tool(() => {
    svg = timeline_of("log {small_options}")
    revised = "Tick 1: emitted after 25 ms, waiting for knee; final after 50 ms and 1 revision"
    expect tooltips(svg) == [
      "Tick 0: final after 15 ms, waiting for knee",
      revised,
      "Tick 2: final after 15 ms, waiting for knee",
      revised,
    ]

    // The scale goes to 25 ms, and is 170 high.
    expect svg.contains(`height="102.0"><title>Tick 0`)
      and svg.contains(`height="170.0"><title>Tick 1`)
  })
}

test "the timeline has a lane for each sensor, with its late samples in red" with scenarios {
  with_tool(() => {
    svg = timeline_of("log {small_options}")
    expect svg.contains(">hip, within 5 ms<") and svg.contains(">knee, within 15 ms<")
    [hip, late_hip, knee, late_knee] =
      svg.lines().filter(line => line.starts_with("<path")) else panic("each lane has two paths")
    expect [hip, late_hip, knee, late_knee].map(path => path.count("M")) == [3, 1, 2, 0]
    expect late_hip.contains(`d="M525 `)  // It's under the middle tick.
  })
}

test "there's a timeline for no ticks, one tick, or ticks at the ends of time" with scenarios {
  with_tool(() => {
    expect tooltips(timeline_of("log {small_options} -l toe=1ms")) == []

    time = each(-ticks.max_time, 0, ticks.max_time)
    write_file("log", "{log_header}{each(-ticks.max_time, ticks.max_time)},<a>,{time},1,0,0,0\n")
    svg = timeline_of("log -r {each("0.000001", "1000000")} -l <a>={each("0s", "300000000h")}")
    expect tooltips(svg).size == 1
      and svg.contains("waiting for &lt;a&gt;")
      and not svg.contains("NaN")
  })
}

test "a sensor's name is quoted if it needs to be" with scenarios {
  with_tool(() => {
    write_file("log", "{log_header}0,\"a,b\",0,0,-1,0,0\n")
    expect run_command("log -r 1 -l a,b=0s").stdout
      == pose_stream.header + "0,0,0,0,\"a,b\",0.000000000,1.000000000,0.000000000,0.000000000\n"
  })
}

test "a bad log leaves no part of a stream" with scenarios {
  with_tool(() => {
    write_file("log", "{small_log}70000,toe,0,1,0,0,0\n")
    expect run_command("log {small_options}")
      == refusal(1, "the sensor toe has no --lateness, on line 7")
    write_file("log", [u8(0xff)])
    expect run_command("log {small_options}") == refusal(1, "the log isn't UTF-8")
  })
}

test "an empty log is refused, and doesn't replace a saved stream" with scenarios {
  with_tool(() => {
    write_file("poses", small_stream)
    expect run_command("- {small_options} --out poses", input: "")
      == refusal(1, "the log has no column named arrival_us")
    expect read_file("poses") == small_stream
  })
}

test "bad options are refused" with scenarios {
  with_tool(() => {
    for rate in ["0", "-1", "1000000.000001"] {
      expect run_command("log -r {rate} -l hip=1ms")
        == refusal(2, "--rate: has to be above 0, and at most 1000000 (see --help)")
    }

    expect run_command("log -r 60")
      == refusal(2, "--lateness: is needed for each sensor (see --help)")
    expect run_command("log -r 60 -l hip=1ms -l hip=2ms")
      == refusal(2, "--lateness: names a sensor twice (see --help)")
    expect run_command("log -r 60 -l hip=-1ms").exit_code == 2
  })
}

test "a longest gap is written like a lateness" with scenarios {
  with_tool(() => {
    expect run_command("log {small_options} --max-gap=-1us") == refusal(
      2,
      "--max-gap has to be a length of time, such as 250ms, 30s or 1h30m (see --help)",
    )
    expect run_command("log {small_options} -g {each("-1ms", "5", "soon", "")}").exit_code == 2
    expect run_command("log {small_options} -g {each("20ms", "0.02s", "1h")}").stdout
      == small_stream
  })
}

test "a file that can't be read or written is reported" with scenarios {
  with_tool(() => {
    expect run_command("gone {small_options}") == refusal(2, "\"gone\": no such file or folder")
    expect run_command("log {small_options} --out gone/poses")
      == refusal(3, "can't write the pose stream: \"gone/poses\": no such file or folder")
    expect run_command(
      "- -r 100 -l hip=5ms --out gone/poses.csv",
      input: "{log_header}1000,hip,0,1,0,0,0\n",
    ) == refusal(3, "can't write the pose stream: \"gone/poses.csv\": no such file or folder")
  })
}

test "a disk that fills partway through the stream is reported, and keeps the old file"
    with scenarios {
  with_tool(() => {
    write_file("poses", "old")
    scenarios.main_host().edit_disk(disk => disk.free_bytes = 100_000)
    result = run_command("log -r 1000000 -l hip=5ms -l knee=15ms --out poses")
    expect result.exit_code == 3
      and result.stderr.starts_with("posefuse: can't write the pose stream: ")
    expect read_file("poses") == "old"
  })
}
