// Runs the real main on logs from clocks that restart, wrap or haven't been set.
import server/scenarios { read_file, run_command }
import ./helpers { expect_stream, log_header, refusal, run_on_rows, with_tool }

// Runs the command on these rows of a log, and checks that it writes nothing.
fn expect_bad_log(options: Str, log: Str, message: Str) {
  with_tool(() => {
    for outputs in ["", " --out poses --timeline t.svg"] {
      expect run_command("- {options}{outputs}", input: "{log_header}{log}\n")
        == refusal(1, message)
    }

    expect read_file("poses") is none and read_file("t.svg") is none
  })
}

test "a clock that wraps refuses the log, at the first row with both times wrapped" with scenarios {
  log = """
    4294955000,hip,4294940000,1,0,0,0
    4294965000,hip,4294950000,0.8,0,0,0.6
    7704,hip,4294960000,0.6,0,0,0.8
    17704,hip,2704,1,0,0,0
    27704,hip,12704,0.8,0,0,0.6
    """
  expect_bad_log(
    "--rate 100 -l hip=20ms --max-gap 2h",
    log,
    "the clock seems to have restarted, since both of hip's times go back by more than a second, on line 5",
  )
}

test "rows may go back by a second, or in one time alone, or for another sensor" with scenarios {
  log = """
    1000,hip,0,1,0,0,0
    2001000,hip,2000000,0.6,0,0,0.8
    1001000,hip,900000,0.8,0,0,0.6
    3001000,hip,3000000,1,0,0,0
    2000,knee,0,1,0,0,0
    5000000,knee,1000000,0.6,0.8,0,0
    2002000,knee,2000000,1,0,0,0
    3002000,knee,3000000,0.6,0.8,0,0
    """
  stream = """
    5000,0,0,0,hip,1.000000000,0.000000000,0.000000000,0.000000000
    5000,0,0,0,knee,1.000000000,0.000000000,0.000000000,0.000000000
    2005000,1,1000000,0,hip,0.784255808,0.000000000,0.000000000,0.620437609
    2005000,1,1000000,0,knee,1.000000000,0.000000000,0.000000000,0.000000000
    2005000,2,2000000,0,hip,0.600000000,0.000000000,0.000000000,0.800000000
    2005000,2,2000000,0,knee,1.000000000,0.000000000,0.000000000,0.000000000
    3005000,3,3000000,0,hip,1.000000000,0.000000000,0.000000000,0.000000000
    3005000,3,3000000,0,knee,0.600000000,0.800000000,0.000000000,0.000000000
    5000000,1,1000000,1,knee,0.600000000,0.800000000,0.000000000,0.000000000
    """
  _ = expect_stream("--rate 1 -l hip=5ms -l knee=5ms", log, stream)
}

test "with no longest gap, a silence of over an hour that every sensor spans refuses the log"
    with scenarios {
  log = """
    1000,hip,0,1,0,0,0
    9000,knee,7000,1,0,0,0
    3600008000,hip,3600007001,0.8,0,0,0.6
    3600019000,knee,3600017000,0.6,0.8,0,0
    """
  expect_bad_log(
    "--rate 0.001 -l hip=5ms -l knee=15ms",
    log,
    "the event times 7000 and 3600007001 are more than an hour apart, with none between them",
  )
}

test "a stray time that the sensors don't all reach is accepted" with scenarios {
  log = """
    1799999999991000,knee,0,1,0,0,0
    1800000000002000,hip,1800000000000000,1,0,0,0
    1800000000009000,knee,1800000000000000,1,0,0,0
    1800000000012000,hip,1800000000010000,0.8,0,0,0.6
    1800000000019000,knee,1800000000010000,0.6,0.8,0,0
    """
  stream = """
    1800000000015000,180000000000,1800000000000000,0,hip,1.000000000,0.000000000,0.000000000,0.000000000
    1800000000015000,180000000000,1800000000000000,0,knee,1.000000000,0.000000000,0.000000000,0.000000000
    1800000000025000,180000000001,1800000000010000,0,hip,0.800000000,0.000000000,0.000000000,0.600000000
    1800000000025000,180000000001,1800000000010000,0,knee,0.600000000,0.800000000,0.000000000,0.000000000
    """
  _ = expect_stream("--rate 100 -l hip=5ms -l knee=15ms", log, stream)
}

test "a sensor with no samples is on neither side of a silence" with scenarios {
  log = "0,hip,0,1,0,0,0\n1800000000000000,hip,1800000000000000,1,0,0,0"
  expect_bad_log(
    "-r 60 -l hip=5ms",
    log,
    "the event times 0 and 1800000000000000 are more than an hour apart, with none between them",
  )

  result = run_on_rows("-r 60 -l hip=5ms -l toe=5ms", log)
  expect result.exit_code == 0 and result.stdout.lines().size == 1
}

test "with a longest gap, a sample from before a tracker's clock was set refuses the log"
    with scenarios {
  log = """
    1800000000001000,knee,0,1,0,0,0
    1800000000002000,hip,1800000000000000,1,0,0,0
    1800000000022000,hip,1800000000020000,0.8,0,0,0.6
    1800000000023000,knee,1800000000020000,0.6,0.8,0,0
    """
  options = "--rate 60 -l hip=5ms -l knee=15ms"
  expect_bad_log(
    "{options} --max-gap 100ms",
    log,
    "the event times 0 and 1800000000000000 are more than an hour and more than --max-gap apart, with none between them",
  )

  // Without the option, the stream doesn't reach a time that only the knee has.
  expect run_on_rows(options, log).exit_code == 0
}

test "a log with a long silence and a bad row is refused for the row" with scenarios {
  log = """
    1000,hip,0,1,0,0,0
    7200001000,hip,7200000000,1,0,0,0

    7200011000,hip,7200010000,0,0,0,0
    """
  expect_bad_log("-r 100 -l hip=5ms", log, "a quaternion can't be zero, infinite or NaN, on line 5")
}
