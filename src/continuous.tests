// Runs the real main with --continuous.
import server/scenarios { run_command }
import ./helpers { expect_stream, with_tool }

test "a sensor that keeps turning keeps its sign" with scenarios {
  log = """
    1000,hip,0,1,0,0,0
    11000,hip,10000,0.6,0,0,0.8
    21000,hip,20000,0.28,0,0,-0.96
    31000,hip,30000,-0.8,0,0,0.6
    41000,hip,40000,1,0,0,0
    51000,hip,50000,0.6,0,0,0.8
    """
  stream = """
    5000,0,0,0,hip,1.000000000,0.000000000,0.000000000,0.000000000
    15000,1,10000,0,hip,0.600000000,0.000000000,0.000000000,0.800000000
    25000,2,20000,0,hip,-0.280000000,0.000000000,0.000000000,0.960000000
    35000,3,30000,0,hip,-0.800000000,0.000000000,0.000000000,0.600000000
    45000,4,40000,0,hip,-1.000000000,0.000000000,0.000000000,0.000000000
    55000,5,50000,0,hip,-0.600000000,0.000000000,0.000000000,-0.800000000
    """
  _ = expect_stream("--rate 100 -l hip=5ms --continuous", log, stream)
}

test "each sensor has its own signs, whichever the log has" with scenarios {
  log = """
    2000,hip,0,-0.6,0,0,-0.8
    9000,knee,0,0.8,0.6,0,0
    22000,hip,20000,-0.6,0,0,0.8
    31000,knee,20000,-0.6,-0.8,0,0
    42000,hip,40000,1,0,0,0
    49000,knee,40000,0,-1,0,0
    """
  stream = """
    15000,0,0,0,hip,0.600000000,0.000000000,0.000000000,0.800000000
    15000,0,0,0,knee,0.800000000,0.600000000,0.000000000,0.000000000
    35000,1,10000,0,hip,0.000000000,0.000000000,0.000000000,1.000000000
    35000,1,10000,0,knee,0.707106781,0.707106781,0.000000000,0.000000000
    35000,2,20000,0,hip,-0.600000000,0.000000000,0.000000000,0.800000000
    35000,2,20000,0,knee,0.600000000,0.800000000,0.000000000,0.000000000
    55000,3,30000,0,hip,-0.894427191,0.000000000,0.000000000,0.447213595
    55000,3,30000,0,knee,0.316227766,0.948683298,0.000000000,0.000000000
    55000,4,40000,0,hip,-1.000000000,0.000000000,0.000000000,0.000000000
    55000,4,40000,0,knee,0.000000000,1.000000000,0.000000000,0.000000000
    """
  _ = expect_stream("--rate 100 -l hip=5ms -l knee=15ms -c", log, stream)
}

test "a pose that's half a turn from the one before has its first nonzero part positive"
    with scenarios {
  log = """
    1000,hip,0,0.6,0,0,0.8
    11000,hip,10000,0.6,0,0,-0.8
    21000,hip,20000,-0.8,0,0,-0.6
    31000,hip,30000,0,-0.6,0.8,0
    41000,hip,40000,0,0.6,0.8,0
    """
  stream = """
    5000,0,0,0,hip,0.600000000,0.000000000,0.000000000,0.800000000
    15000,1,10000,0,hip,-0.600000000,0.000000000,0.000000000,0.800000000
    25000,2,20000,0,hip,0.800000000,0.000000000,0.000000000,0.600000000
    35000,3,30000,0,hip,0.000000000,0.600000000,-0.800000000,0.000000000
    45000,4,40000,0,hip,0.000000000,-0.600000000,-0.800000000,0.000000000
    """
  _ = expect_stream("--rate 100 -l hip=5ms -c", log, stream)
}

test "a pose after empty rows follows the last one before them" with scenarios {
  log = """
    1000,hip,0,0.6,0,0,0.8
    11000,hip,10000,0.6,0,0,-0.8
    21000,knee,20000,-0.6,0,0.8,0
    31000,knee,30000,0.6,0,0.8,0
    41000,hip,40000,0.8,0,0,-0.6
    """
  stream = """
    5000,0,0,0,hip,0.600000000,0.000000000,0.000000000,0.800000000
    5000,0,0,0,knee,,,,
    15000,1,10000,0,hip,-0.600000000,0.000000000,0.000000000,0.800000000
    15000,1,10000,0,knee,,,,
    25000,2,20000,0,hip,,,,
    25000,2,20000,0,knee,0.600000000,0.000000000,-0.800000000,0.000000000
    35000,3,30000,0,hip,,,,
    35000,3,30000,0,knee,-0.600000000,0.000000000,-0.800000000,0.000000000
    45000,4,40000,0,hip,-0.800000000,0.000000000,0.000000000,0.600000000
    45000,4,40000,0,knee,,,,
    """
  _ = expect_stream("--rate 100 -l hip=5ms -l knee=5ms --max-gap 10ms -c", log, stream)
}

test "a revised pose follows the tick before" with scenarios {
  log = """
    1000,hip,0,0.6,0,0,0.8
    11000,hip,10000,-0.28,0,0,0.96
    31000,hip,30000,0.8,0,0,-0.6
    38000,hip,20000,0.6,0,0,-0.8
    41000,hip,40000,1,0,0,0
    """
  stream = """
    5000,0,0,0,hip,0.600000000,0.000000000,0.000000000,0.800000000
    15000,1,10000,0,hip,-0.280000000,0.000000000,0.000000000,0.960000000
    35000,2,20000,0,hip,-0.569209979,0.000000000,0.000000000,0.822192192
    35000,3,30000,0,hip,-0.800000000,0.000000000,0.000000000,0.600000000
    38000,2,20000,1,hip,-0.600000000,0.000000000,0.000000000,0.800000000
    45000,4,40000,0,hip,-1.000000000,0.000000000,0.000000000,0.000000000
    """
  _ = expect_stream("--rate 100 -l hip=5ms -c", log, stream)
}

test "a revision that flips no later pose has just its own row" with scenarios {
  log = """
    1000,hip,0,1,0,0,0
    11000,hip,10000,0.8,0,0,0.6
    21000,hip,20000,0,0,0,1
    31000,hip,30000,0.8,0,0,-0.6
    38000,hip,10000,0.6,0,0,0.8
    41000,hip,40000,1,0,0,0
    """
  stream = """
    5000,0,0,0,hip,1.000000000,0.000000000,0.000000000,0.000000000
    15000,1,10000,0,hip,0.800000000,0.000000000,0.000000000,0.600000000
    25000,2,20000,0,hip,0.000000000,0.000000000,0.000000000,1.000000000
    35000,3,30000,0,hip,-0.800000000,0.000000000,0.000000000,0.600000000
    38000,1,10000,1,hip,0.600000000,0.000000000,0.000000000,0.800000000
    45000,4,40000,0,hip,-1.000000000,0.000000000,0.000000000,0.000000000
    """
  _ = expect_stream("--rate 100 -l hip=5ms -c", log, stream)
}

test "a tick follows the last row of the tick before, even if its first was empty" with scenarios {
  log = """
    1000,hip,0,1,0,0,0
    1000,knee,0,1,0,0,0
    11000,knee,10000,1,0,0,0
    21000,knee,20000,1,0,0,0
    27000,hip,10000,0.6,0,0,0.8
    28000,hip,20000,0.6,0,0,-0.8
    31000,hip,30000,1,0,0,0
    31000,knee,30000,1,0,0,0
    """
  stream = """
    5000,0,0,0,hip,1.000000000,0.000000000,0.000000000,0.000000000
    5000,0,0,0,knee,1.000000000,0.000000000,0.000000000,0.000000000
    15000,1,10000,0,hip,,,,
    15000,1,10000,0,knee,1.000000000,0.000000000,0.000000000,0.000000000
    25000,2,20000,0,hip,,,,
    25000,2,20000,0,knee,1.000000000,0.000000000,0.000000000,0.000000000
    27000,1,10000,1,hip,0.600000000,0.000000000,0.000000000,0.800000000
    28000,2,20000,1,hip,-0.600000000,0.000000000,0.000000000,0.800000000
    35000,3,30000,0,hip,-1.000000000,0.000000000,0.000000000,0.000000000
    35000,3,30000,0,knee,1.000000000,0.000000000,0.000000000,0.000000000
    """
  _ = expect_stream("--rate 100 -l hip=5ms -l knee=5ms --max-gap 10ms -c", log, stream)
}

test "without the flag, each pose has its first nonzero part positive" with scenarios {
  log = """
    1000,hip,0,1,0,0,0
    11000,hip,10000,0.6,0,0,0.8
    21000,hip,20000,0.28,0,0,-0.96
    31000,hip,30000,-0.8,0,0,0.6
    41000,hip,40000,1,0,0,0
    51000,hip,50000,0.6,0,0,0.8
    """
  stream = """
    5000,0,0,0,hip,1.000000000,0.000000000,0.000000000,0.000000000
    15000,1,10000,0,hip,0.600000000,0.000000000,0.000000000,0.800000000
    25000,2,20000,0,hip,0.280000000,0.000000000,0.000000000,-0.960000000
    35000,3,30000,0,hip,0.800000000,0.000000000,0.000000000,-0.600000000
    45000,4,40000,0,hip,1.000000000,0.000000000,0.000000000,0.000000000
    55000,5,50000,0,hip,0.600000000,0.000000000,0.000000000,0.800000000
    """
  _ = expect_stream("--rate 100 -l hip=5ms", log, stream)
}

test "a late sample that sends a sensor the other way around flips its later poses" with scenarios {
  log = """
    1000,hip,0,1,0,0,0
    1000,knee,0,1,0,0,0
    21000,hip,20000,0.6,0,0,0.8
    31000,hip,30000,0.8,0,0,0.6
    31000,knee,30000,1,0,0,0
    37000,hip,10000,0.6,0,0,-0.8
    38000,knee,30000,1,0,0,0
    39000,hip,10000,1,0,0,0
    """
  stream = """
    5000,0,0,0,hip,1.000000000,0.000000000,0.000000000,0.000000000
    5000,0,0,0,knee,1.000000000,0.000000000,0.000000000,0.000000000
    35000,1,10000,0,hip,0.894427191,0.000000000,0.000000000,0.447213595
    35000,1,10000,0,knee,1.000000000,0.000000000,0.000000000,0.000000000
    35000,2,20000,0,hip,0.600000000,0.000000000,0.000000000,0.800000000
    35000,2,20000,0,knee,1.000000000,0.000000000,0.000000000,0.000000000
    35000,3,30000,0,hip,0.800000000,0.000000000,0.000000000,0.600000000
    35000,3,30000,0,knee,1.000000000,0.000000000,0.000000000,0.000000000
    37000,1,10000,1,hip,0.600000000,0.000000000,0.000000000,-0.800000000
    37000,2,20000,1,hip,-0.600000000,0.000000000,0.000000000,-0.800000000
    37000,3,30000,1,hip,-0.800000000,0.000000000,0.000000000,-0.600000000
    39000,1,10000,2,hip,1.000000000,0.000000000,0.000000000,0.000000000
    39000,2,20000,2,hip,0.600000000,0.000000000,0.000000000,0.800000000
    39000,3,30000,2,hip,0.800000000,0.000000000,0.000000000,0.600000000
    """
  summary = expect_stream("--rate 100 -l hip=5ms -l knee=5ms -c", log, stream)
  expect summary.starts_with("4 ticks from 0 to 30000 us, and 6 revisions\n")
}

test "filling an empty row can flip the poses after the gap, and the rest of it stays empty"
    with scenarios {
  log = """
    1000,hip,0,1,0,0,0
    31000,hip,30000,0.6,0,0,0.8
    37000,hip,10000,0.6,0,0,-0.8
    """
  stream = """
    5000,0,0,0,hip,1.000000000,0.000000000,0.000000000,0.000000000
    31000,1,10000,0,hip,,,,
    31000,2,20000,0,hip,,,,
    35000,3,30000,0,hip,0.600000000,0.000000000,0.000000000,0.800000000
    37000,1,10000,1,hip,0.600000000,0.000000000,0.000000000,-0.800000000
    37000,3,30000,1,hip,-0.600000000,0.000000000,0.000000000,-0.800000000
    """
  summary = expect_stream("--rate 100 -l hip=5ms -g 10ms -c", log, stream)
  expect summary.ends_with(", missing at 1 tick\n")
}

test "a flip crosses the empty rows, and the ticks that come after follow it" with scenarios {
  log = """
    1000,hip,0,1,0,0,0
    31000,hip,30000,0.6,0,0,0.8
    41000,hip,40000,0.8,0,0,0.6
    47000,hip,10000,0.6,0,0,-0.8
    51000,hip,50000,1,0,0,0
    """
  stream = """
    5000,0,0,0,hip,1.000000000,0.000000000,0.000000000,0.000000000
    31000,1,10000,0,hip,,,,
    31000,2,20000,0,hip,,,,
    35000,3,30000,0,hip,0.600000000,0.000000000,0.000000000,0.800000000
    45000,4,40000,0,hip,0.800000000,0.000000000,0.000000000,0.600000000
    47000,1,10000,1,hip,0.600000000,0.000000000,0.000000000,-0.800000000
    47000,3,30000,1,hip,-0.600000000,0.000000000,0.000000000,-0.800000000
    47000,4,40000,1,hip,-0.800000000,0.000000000,0.000000000,-0.600000000
    55000,5,50000,0,hip,-1.000000000,0.000000000,0.000000000,0.000000000
    """
  summary = expect_stream("-r 100 -l hip=5ms -g 10ms -c", log, stream)
  expect summary.contains("and 3 revisions")
}

test "the help describes the flag" with scenarios {
  with_tool(() => {
    line =
      run_command("--help").stdout.lines().first_where(line => line.contains("-c, --continuous"))
    expect line is some(found) and found.ends_with("from jumping to their negatives")
  })
}
