// Runs the real main with --max-gap.
import server/scenarios { run_command }
import ./helpers { expect_stream, log_header, with_tool }
import ./pose_stream
import ./ticks

test "the stream carries on after a sensor dies" with scenarios {
  log = """
    2000,hip,0,1,0,0,0
    9000,knee,0,1,0,0,0
    20000,knee,12000,0.6,0.8,0,0
    22000,hip,20000,0.8,0,0,0.6
    42000,hip,40000,0.6,0,0,0.8
    57000,hip,55000,0.6,0,0,0.8
    """
  stream = """
    15000,0,0,0,hip,1.000000000,0.000000000,0.000000000,0.000000000
    15000,0,0,0,knee,1.000000000,0.000000000,0.000000000,0.000000000
    27000,1,10000,0,hip,0.948683298,0.000000000,0.000000000,0.316227766
    27000,1,10000,0,knee,0.715996367,0.698104005,0.000000000,0.000000000
    57000,2,20000,0,hip,0.800000000,0.000000000,0.000000000,0.600000000
    57000,2,20000,0,knee,,,,
    57000,3,30000,0,hip,0.707106781,0.000000000,0.000000000,0.707106781
    57000,3,30000,0,knee,,,,
    57000,4,40000,0,hip,0.600000000,0.000000000,0.000000000,0.800000000
    57000,4,40000,0,knee,,,,
    65000,5,50000,0,hip,0.600000000,0.000000000,0.000000000,0.800000000
    65000,5,50000,0,knee,,,,
    """
  summary = expect_stream("--rate 100 -l hip=5ms -l knee=15ms --max-gap 30ms", log, stream)
  expect summary.ends_with(", missing at 4 ticks\n")
}

test "a gap is bridged up to the limit, and not a microsecond more" with scenarios {
  log = """
    1000,hip,0,1,0,0,0
    25000,hip,20000,0.8,0,0,0.6
    41000,hip,40001,0.6,0,0,0.8
    51000,hip,50000,0,0,0,1
    """
  stream = """
    5000,0,0,0,hip,1.000000000,0.000000000,0.000000000,0.000000000
    25000,1,10000,0,hip,0.948683298,0.000000000,0.000000000,0.316227766
    25000,2,20000,0,hip,0.800000000,0.000000000,0.000000000,0.600000000
    45000,3,30000,0,hip,,,,
    45000,4,40000,0,hip,,,,
    55000,5,50000,0,hip,0.000000000,0.000000000,0.000000000,1.000000000
    """
  summary = expect_stream("--rate 100 -l hip=5ms -g 20ms", log, stream)
  expect summary.ends_with(", missing at 2 ticks\n")
}

test "a sensor that starts late, or never, is missing" with scenarios {
  log = """
    4000,hip,3000,1,0,0,0
    21000,hip,20000,1,0,0,0
    26000,knee,25000,0.6,0.8,0,0
    33000,hip,32000,1,0,0,0
    36000,knee,35000,0.6,0.8,0,0
    """
  stream = """
    25000,1,10000,0,hip,1.000000000,0.000000000,0.000000000,0.000000000
    25000,1,10000,0,knee,,,,
    25000,1,10000,0,toe,,,,
    35000,2,20000,0,hip,1.000000000,0.000000000,0.000000000,0.000000000
    35000,2,20000,0,knee,,,,
    35000,2,20000,0,toe,,,,
    50000,3,30000,0,hip,1.000000000,0.000000000,0.000000000,0.000000000
    50000,3,30000,0,knee,0.600000000,0.800000000,0.000000000,0.000000000
    50000,3,30000,0,toe,,,,
    """
  summary =
    expect_stream("--rate 100 -l hip=5ms -l knee=15ms -l toe=1ms --max-gap 20ms", log, stream)
  expect summary.ends_with("toe: no samples, missing at 3 ticks\n")
}

test "a backlog fills the empty rows as it closes the gap" with scenarios {
  log = """
    1000,hip,0,1,0,0,0
    51000,hip,50000,0,0,0,1
    60000,hip,12000,1,0,0,0
    61000,hip,24000,0.8,0,0,0.6
    62000,hip,36000,0.6,0,0,0.8
    """
  stream = """
    5000,0,0,0,hip,1.000000000,0.000000000,0.000000000,0.000000000
    51000,1,10000,0,hip,,,,
    51000,2,20000,0,hip,,,,
    51000,3,30000,0,hip,,,,
    51000,4,40000,0,hip,,,,
    55000,5,50000,0,hip,0.000000000,0.000000000,0.000000000,1.000000000
    60000,1,10000,1,hip,1.000000000,0.000000000,0.000000000,0.000000000
    61000,2,20000,1,hip,0.909381858,0.000000000,0.000000000,0.415962301
    62000,3,30000,1,hip,0.707106781,0.000000000,0.000000000,0.707106781
    62000,4,40000,1,hip,0.443628770,0.000000000,0.000000000,0.896210642
    """
  summary = expect_stream("--rate 100 -l hip=5ms --max-gap 15ms", log, stream)
  expect summary.ends_with(", missing at 0 ticks\n")
}

test "after a late sample, one that's on time can revise a tick" with scenarios {
  log = """
    1000,hip,0,1,0,0,0
    1000,knee,0,1,0,0,0
    11000,hip,10000,1,0,0,0
    21000,hip,20000,1,0,0,0
    31000,hip,30000,1,0,0,0
    37000,knee,25000,1,0,0,0
    41000,hip,40000,1,0,0,0
    42000,knee,42000,0.6,0.8,0,0
    43000,knee,40000,0.8,0,0,0.6
    """
  stream = """
    5000,0,0,0,hip,1.000000000,0.000000000,0.000000000,0.000000000
    5000,0,0,0,knee,1.000000000,0.000000000,0.000000000,0.000000000
    25000,1,10000,0,hip,1.000000000,0.000000000,0.000000000,0.000000000
    25000,1,10000,0,knee,,,,
    25000,2,20000,0,hip,1.000000000,0.000000000,0.000000000,0.000000000
    25000,2,20000,0,knee,,,,
    35000,3,30000,0,hip,1.000000000,0.000000000,0.000000000,0.000000000
    35000,3,30000,0,knee,,,,
    42000,3,30000,1,knee,0.963038082,0.269365278,0.000000000,0.000000000
    43000,3,30000,2,knee,0.977082867,0.000000000,0.000000000,0.212859275
    45000,4,40000,0,hip,1.000000000,0.000000000,0.000000000,0.000000000
    45000,4,40000,0,knee,0.800000000,0.000000000,0.000000000,0.600000000
    """
  summary = expect_stream("--rate 100 -l hip=5ms -l knee=5ms --max-gap 20ms", log, stream)
  expect summary.ends_with(", missing at 2 ticks\n")
}

test "with a gap of zero, only a sample on the tick gives a pose" with scenarios {
  log = """
    1000,hip,0,1,0,0,0
    2000,knee,0,0.6,0.8,0,0
    41000,hip,40000,0.8,0,0,0.6
    42000,knee,40001,0.6,0.8,0,0
    """
  stream = """
    15000,0,0,0,hip,1.000000000,0.000000000,0.000000000,0.000000000
    15000,0,0,0,knee,0.600000000,0.800000000,0.000000000,0.000000000
    41000,1,10000,0,hip,,,,
    41000,1,10000,0,knee,,,,
    41000,2,20000,0,hip,,,,
    41000,2,20000,0,knee,,,,
    45000,3,30000,0,hip,,,,
    45000,3,30000,0,knee,,,,
    55000,4,40000,0,hip,0.800000000,0.000000000,0.000000000,0.600000000
    55000,4,40000,0,knee,,,,
    """
  _ = expect_stream("--rate 100 -l hip=5ms -l knee=15ms --max-gap 0ms", log, stream)
}

test "a rig that's silent for exactly an hour catches up" with scenarios {
  log = """
    1000,hip,0,1,0,0,0
    3600001000,hip,3600000000,0.8,0,0,0.6
    """
  stream = """
    5000,0,0,0,hip,1.000000000,0.000000000,0.000000000,0.000000000
    3600001000,1,1000000000,0,hip,,,,
    3600001000,2,2000000000,0,hip,,,,
    3600001000,3,3000000000,0,hip,,,,
    """
  summary = expect_stream("--rate 0.001 -l hip=5ms --max-gap 1ms", log, stream)
  expect summary.ends_with(", missing at 3 ticks\n")
}

test "a stream with no ticks has nobody missing" with scenarios {
  with_tool(() => {
    log = "{log_header}{each("", "1,hip,1,1,0,0,0\n")}"
    result = run_command("- -r 60 -l hip=5ms -l toe=5ms -g 1s --timeline t.svg", input: log)
    expect result.exit_code == 0 and result.stdout == pose_stream.header
    expect result.stderr.starts_with("No tick has a sample on both sides\n")
    expect result.stderr.ends_with(", missing at 0 ticks\ntoe: no samples, missing at 0 ticks\n")
  })
}

test "the longest gap and lateness add up without overflow, at the ends of time" with scenarios {
  with_tool(() => {
    (time, at) = (each(-ticks.max_time, ticks.max_time - 1), each(-ticks.max_time, ticks.max_time))
    log = "{log_header}{at},a,{time},1,0,0,0\n{at},b,{time + 1},1,0,0,0\n"
    options = "-r 1000000 -l a=320000000h -l b=0s -g 320000000h --timeline t.svg"
    result = run_command("- {options}", input: log)
    expect result.exit_code == 0 and result.stderr.count(", missing at 1 tick\n") == 2
    expect result.stdout.lines()[3]
      == "{time + 2 * 320_000_000 * 1h.micros()},{time + 1},{time + 1},0,a,,,,"
  })
}

test "a sensor at rest fills its empty rows, and is revised only when it moves" with scenarios {
  log = """
    1000,base,0,0.8,0,0,0.6
    41000,base,40000,0.8,0,0,0.6
    50000,base,20000,0.8,0,0,0.6
    51000,base,10000,0.8,0,0,0.6
    52000,base,25000,0.6,0,0,0.8
    53000,base,25000,0.8,0,0,0.6
    """
  stream = """
    5000,0,0,0,base,0.800000000,0.000000000,0.000000000,0.600000000
    41000,1,10000,0,base,,,,
    41000,2,20000,0,base,,,,
    41000,3,30000,0,base,,,,
    45000,4,40000,0,base,0.800000000,0.000000000,0.000000000,0.600000000
    50000,1,10000,1,base,0.800000000,0.000000000,0.000000000,0.600000000
    50000,2,20000,1,base,0.800000000,0.000000000,0.000000000,0.600000000
    50000,3,30000,1,base,0.800000000,0.000000000,0.000000000,0.600000000
    52000,3,30000,2,base,0.672882973,0.000000000,0.000000000,0.739748947
    53000,3,30000,3,base,0.800000000,0.000000000,0.000000000,0.600000000
    """
  _ = expect_stream("--rate 100 -l base=5ms --max-gap 20ms", log, stream)
}
