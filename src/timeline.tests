import server/scenarios { read_file, run_command }
import ./helpers { log_header, tooltips, with_tool }

expect [0, 10, 11, 21, 51, 1_450_000].map(span => round_step(span, 10)) == [1, 1, 2, 5, 10, 200_000]

test "the tooltip of merged ticks gives their worst case" {
  column = Column {
    first_tick: 8,
    last_tick: 15,
    wait: 1500,
    waited_for: 0,
    revisions: 2,
    revision_wait: 9000,
  }

  expect tooltip(column, [Sensor { name: "hip", lateness: 1ms }])
    == "Ticks 8 to 15: emitted within 1.5 ms, waiting for hip; final within 9 ms and 2 revisions"
}

fn attribute(element: Str, name: Str) -> Text {
  (_, some(rest)) = element.cut_text(" {name}=\"") else panic("it has that attribute")
  rest.cut('"').0
}

fn number(element: Str, name: Str) -> F64 {
  attribute(element, name).to_float() else panic("it's a number")
}

fn micros_of(label: Str) -> F64 {
  (_, some(rest)) = label.cut('>') else panic("it's an element")
  (amount, some(unit)) = rest.cut('<').0.cut(' ') else panic("it has a unit")
  (amount.to_float() else panic("it's a number")) * if unit == "s" { 1e6 } else { 1e3 }
}

// Expects every label of one of the panel's scales to put `micros` at this position.
fn expect_on_scale(panel: Str, coordinate: Str, position: F64, micros: Int) {
  anchor = if coordinate == "x" { "middle" } else { "end" }
  labels = panel.lines().filter(line => line.starts_with("<text text-anchor=\"{anchor}\""))
  expect labels.size >= 2 and micros_of(labels[0]) == 0.0
  zero = number(labels[0], coordinate)
  for label in labels[1..] {
    expected = zero + (number(label, coordinate) - zero) * F64(micros) / micros_of(label)
    expect (position - expected).abs() < 1.0
  }
}

// `bars` has each one's time from the first tick, its wait and its color.
fn expect_bars(panel: Str, unit: Int, bars: [(Int, Int, Text)]) {
  rects = panel.lines().filter(line => line.starts_with("<rect"))
  expect rects.map(rect => attribute(rect, "fill")) == bars.map(bar => bar.2)
  for position, (time, wait, _) in bars {
    rect = rects[position]
    expect_on_scale(panel, "x", number(rect, "x") + number(rect, "width") / 2.0, time * unit)
    expect_on_scale(panel, "y", number(rect, "y"), wait * unit)
    expect_on_scale(panel, "y", number(rect, "y") + number(rect, "height"), 0)
  }
}

test "a bar that's read against the scales and the key gives its tick's wait" with scenarios {
  // There's a tick every 10 units, and a unit is a millisecond or a second.
  (unit, rate) = each((1000, "100"), (1_000_000, "0.1"))
  var log = log_header
  for (at, sensor, time, x) in [
    (100, "hip", 100, 0),
    (100, "knee", 100, 0),
    (120, "knee", 120, 0),
    (150, "hip", 120, 0),
    (190, "knee", 110, 1),
  ] {
    log.add("{at * unit},{sensor},{time * unit},1,{x},0,0\n")
  }

  with_tool(() => {
    options = "-r {rate} -l hip={5 * unit}us -l knee={15 * unit}us --timeline t.svg"
    expect run_command("- {options}", input: log).exit_code == 0
    svg = read_file("t.svg") else panic("the timeline was saved")
    [_, emitted, revised, samples] =
      svg.split_text(`class="heading"`).list() else panic("there are three panels")
    [hip, knee] = samples.lines()
        .filter(line => line.starts_with("<circle"))
        .map(circle => attribute(circle, "fill"))
      else panic("the key has both sensors")

    expect hip != knee
    expect_bars(emitted, unit, [(0, 15, knee), (10, 40, hip), (20, 30, hip)])
    expect_bars(revised, unit, [(10, 80, late_color)])
  })
}

// Returns the panel of samples for a hip and a knee at 100 Hz. The knee skips the given ticks.
fn lanes_with_dropouts(tick_count: Int, skipped: [Int]) -> Text {
  var log = log_header
  for tick in 0..tick_count {
    for sensor in ["knee", "hip"] {
      if sensor == "hip" or not skipped.has(tick) {
        log.add("{tick * 10_000},{sensor},{tick * 10_000},1,0,0,0\n")
      }
    }
  }

  options = "-r 100 -l knee=1ms -l hip=1ms -g 10ms --timeline t.svg"
  expect run_command("- {options}", input: log).exit_code == 0
  svg = read_file("t.svg") else panic("the timeline was saved")
  svg.cut_text(">Samples<").1 else panic("there are lanes")
}

test "missing ticks are marked under their sensor's lane, at their times and as the key shows"
    with scenarios {
  with_tool(() => {
    lanes = lanes_with_dropouts(11, [2, 3, 4, 8])
    expect tooltips(lanes) == ["knee: missing at 3 ticks from 2 to 4", "knee: missing at tick 8"]
    [key, long, short] = lanes.lines().filter(line => line.starts_with("<rect"))
      else panic("there's a key and two marks")
    [knee, hip] =
      lanes.lines().filter(line => line.starts_with("<circle")) else panic("there are two lanes")
    late_marks_end = number(knee, "cy") + 26.0
    for (mark, from, to) in [(long, 15_000, 45_000), (short, 75_000, 85_000)] {
      expect attribute(mark, "fill") == attribute(key, "fill")
        and attribute(mark, "fill") != late_color
      expect late_marks_end < number(mark, "y") < number(hip, "cy")
      expect_on_scale(lanes, "x", number(mark, "x"), from)
      expect_on_scale(lanes, "x", number(mark, "x") + number(mark, "width"), to)
    }
  })
}

test "one missing tick in a long take can be seen, and marks that would touch are merged"
    with scenarios {
  with_tool(() => {
    lanes = lanes_with_dropouts(3000, [700, 2000, 2002, 2005, 2006])
    expect tooltips(lanes)
      == ["knee: missing at tick 700", "knee: missing at 4 ticks from 2000 to 2006"]
    [_, single, merged] = lanes.lines().filter(line => line.starts_with("<rect"))
      else panic("there's a key and two marks")
    expect number(single, "width") == 4.0 and number(merged, "width") > 5.0
    expect_on_scale(lanes, "x", number(single, "x") + 2.0, 7_000_000)
  })
}
