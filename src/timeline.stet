// Draws when each tick became final. Every panel shares one axis of event time.
import markup
import printf
import ./finality { Column, Finality }
import ./missing { Missing, Run }
import ./replay { Arrival, Sensor }
import ./summary { milliseconds }
import ./ticks { Rate }

const picture_width = 1000
const plot_left = 90.0
const plot_width = 870.0
const panel_height = 170

// This leaves each column at least two pixels.
pub const max_columns = 400

const style: Html = """
  <style>
    text \{ font: 12px sans-serif; fill: #556 }
    .title \{ font-size: 20px; font-weight: bold; fill: #223 }
    .heading \{ font-size: 14px; font-weight: bold; fill: #223 }
    .grid \{ stroke: #e3e4ea }
  </style>
  """

const late_color = "#d62839"
const missing_color = "#111111"

// In a long take, one tick is far less than a pixel.
const min_stretch_width = 4.0

// None of these is red, which is kept for what came late.
const sensor_colors: List<Text> = [
  "#3f7cc4", "#f0a830", "#3aa68b", "#8d6cc4", "#62c0e0", "#9a7150", "#9bbb45", "#66717f",
]

fn color_of(sensor: Size) -> Text {
  if sensor < sensor_colors.size { return sensor_colors[sensor] }
  "hsl({40 + sensor * 107 % 281}, 55%, {if sensor % 2 == 0 { 36 } else { 68 }}%)"
}

// Times are measured from the first tick, since a log's own may count from 1970.
type TimeAxis { rate: Rate, origin: Int, span: Int, period: Int }

fn TimeAxis.new(rate: Rate, columns: [Column]) -> TimeAxis {
  origin = ticks.time_of(rate, columns[0].first_tick)
  span = ticks.time_of(rate, columns[columns.size - 1].last_tick) - origin
  TimeAxis { rate, origin, span, period: ticks.time_of(rate, 1) }
}

// There's half a period to spare at each end, so that a bar can be centered on its tick.
fn TimeAxis.x(self, time: Int) -> F64 { plot_left + @width(time - @origin) + @width(@period) / 2.0 }

fn TimeAxis.width(self, micros: Int) -> F64 { plot_width * F64(micros) / F64(@span + @period) }

// Returns 1, 2 or 5 times a power of 10, which divides `span` into at most `parts`.
fn round_step(span: Int, parts: Int) -> Int {
  var power = 1
  loop {
    for factor in [1, 2, 5] {
      if factor * power >= span.ceil_div(parts) { return factor * power }
    }

    power *= 10
  }
}

fn axis_label(micros: Int, step: Int) -> Text {
  if step >= 1_000_000 { "{micros / 1_000_000} s" } else { milliseconds(micros) }
}

// A picture grows downward, and `bottom` is where the next part goes.
type Picture { parts: List<Html> = [], bottom: Int = 0 }

fn Picture.add_heading(edit self, heading: Str, note: Str) {
  @parts.push("""
    <text class="heading" x="24" y="{@bottom + 34}">{heading}</text>
    <text x="24" y="{@bottom + 51}">{note}</text>

    """)
  @bottom += 68
}

fn Picture.add_time_labels(edit self, axis: TimeAxis) {
  step = round_step(axis.span, 10)
  for offset in 0..=axis.span by step {
    x = axis.x(axis.origin + offset).to_fixed(1)
    @parts.push("""
      <line stroke="#99a" x1="{x}" x2="{x}" y1="{@bottom}" y2="{@bottom + 5}"/>
      <text text-anchor="middle" x="{x}" y="{@bottom + 18}">{axis_label(offset, step)}</text>

      """)
  }

  @bottom += 22
}

data Bar { column: Column, wait: Int, color: Text }

fn Picture.add_bars(edit self, axis: TimeAxis, sensors: [Sensor], bars: [Bar]) {
  // The scale goes to at least a millisecond, so that it's still there if nothing had to wait.
  longest = max(bars.map(bar => bar.wait).max() else panic("there's a bar"), 1000)
  step = round_step(longest, 5)
  top = longest.round_up(step)
  @bottom += panel_height
  for wait in 0..=top by step {
    y = (F64(@bottom) - bar_height(wait, top)).to_fixed(1)
    @parts.push("""
      <line class="grid" x1="{plot_left}" x2="{plot_left + plot_width}" y1="{y}" y2="{y}"/>
      <text text-anchor="end" x="{plot_left - 8.0}" y="{y}" dy="4">{axis_label(wait, step)}</text>

      """)
  }

  for Bar { column, wait, color } in bars {
    first = ticks.time_of(axis.rate, column.first_tick)
    last = ticks.time_of(axis.rate, column.last_tick)
    room = axis.width(last - first + axis.period)
    width = if room < 5.0 { room } else { min(room * 0.8, 48.0) }
    x = (axis.x(first) + axis.x(last) - width) / 2.0
    height = max(bar_height(wait, top), 1.0)  // A tick that didn't wait can still be seen.
    @parts.push("""
      <rect fill="{color}" x="{x.to_fixed(2)}" y="{(F64(@bottom) - height).to_fixed(1)}" width="{width.to_fixed(2)}" height="{height.to_fixed(1)}"><title>{tooltip(column, sensors)}</title></rect>

      """)
  }

  @add_time_labels(axis)
}

fn bar_height(wait: Int, top: Int) -> F64 { F64(panel_height) * F64(wait) / F64(top) }

fn tooltip(column: Column, sensors: [Sensor]) -> Text {
  (subject, after) = if column.first_tick == column.last_tick {
    ("Tick {column.first_tick}", "after")
  } else {
    ("Ticks {column.first_tick} to {column.last_tick}", "within")
  }

  emitted = "{after} {milliseconds(column.wait)}, waiting for {name_of(sensors[column.waited_for])}"
  if column.revisions == 0 { return "{subject}: final {emitted}" }
  revisions = column.revisions.with_noun("revision", "revisions")
  final = "final {after} {milliseconds(max(column.wait, column.revision_wait))} and {revisions}"
  "{subject}: emitted {emitted}; {final}"
}

// XML has no way to write most control characters.
fn name_of(sensor: Sensor) -> Text { printf.replace_control_chars(sensor.name) }

fn Picture.add_panels(edit self, axis: TimeAxis, sensors: [Sensor], finality: Finality) {
  merging = if finality.ticks_per_column == 1 {
    ""
  } else {
    " A bar is the slowest of {finality.ticks_per_column.with_commas()} ticks."
  }

  @add_heading(
    "Emitted",
    "How long after its event time each tick came out, in the color of the sensor that it waited for. It's final then, unless it's revised.{merging}",
  )
  @add_bars(axis, sensors, finality.columns.map(column => Bar {
    column,
    wait: column.wait,
    color: color_of(column.waited_for),
  }))

  revised = finality.columns.filter(column => column.revisions > 0)
  if revised.is_empty() { return }
  @add_heading(
    "Revised",
    "How long after its event time each revised tick became final, with its last revision.",
  )
  @add_bars(axis, sensors, revised.map(column => Bar {
    column,
    wait: column.revision_wait,
    color: late_color,
  }))
}

// The lanes are also the key to the sensors' colors.
fn Picture.add_lanes(
  edit self,
  axis: TimeAxis,
  sensors: [Sensor],
  arrivals: [Arrival],
  missing: Missing,
) {
  @add_heading(
    "Samples",
    "Each sensor's samples, at their event times. The tall red ones arrived later than it promised.",
  )
  stretches = List.filled_by(sensors.size, sensor => stretches_of(axis, missing.runs_of(sensor)))
  if stretches.any(own => not own.is_empty()) { @add_missing_key() }
  for position, own in summary.by_sensor(sensors, arrivals) {
    sensor = sensors[position]
    late = own.filter(arrival => arrival.is_late(sensor))
    color = color_of(position)
    @parts.push("""
      <circle fill="{color}" cx="{plot_left + 5.0}" cy="{@bottom + 4}" r="5"/>
      <text x="{plot_left + 15.0}" y="{@bottom + 8}">{name_of(sensor)}, within {milliseconds(sensor.lateness.micros())}</text>
      <path stroke="{color}" stroke-width="2" d="{marks(axis, own, @bottom + 18, 8)}"/>
      <path stroke="{late_color}" stroke-width="2" d="{marks(axis, late, @bottom + 14, 16)}"/>

      """)
    @bottom += 38
    if not stretches[position].is_empty() { @add_stretches(sensor, stretches[position]) }
  }

  @add_time_labels(axis)
}

// A mark for `count` missing ticks, which may have others between them.
data Stretch { left: F64, right: F64, first_tick: Int, last_tick: Int, count: Int }

// Runs whose marks would touch are merged, so that a flickering sensor can't swell the picture.
fn stretches_of(axis: TimeAxis, runs: [Run]) -> List<Stretch> {
  var stretches = List<Stretch>()
  for run in runs {
    first = ticks.time_of(axis.rate, run.first_tick)
    last = ticks.time_of(axis.rate, run.last_tick)
    width = max(axis.width(last - first + axis.period), min_stretch_width)
    left = (axis.x(first) + axis.x(last) - width) / 2.0
    if edit stretches.last() is some(previous) and left <= previous.right {
      previous.right = left + width
      previous.last_tick = run.last_tick
      previous.count += run.size()
    } else {
      Run { first_tick, last_tick } = run
      stretches.push(Stretch {
        left,
        right: left + width,
        first_tick,
        last_tick,
        count: run.size(),
      })
    }
  }

  stretches
}

fn Picture.add_missing_key(edit self) {
  @parts.push("""
    <rect fill="{missing_color}" x="24" y="{@bottom - 6}" width="24" height="4"/>
    <text x="54" y="{@bottom}">Missing: a black bar under a lane marks the ticks whose last row for that sensor is empty.</text>

    """)
  @bottom += 18
}

// They lie flat under the lane, where no sample is drawn.
fn Picture.add_stretches(edit self, sensor: Sensor, stretches: [Stretch]) {
  for Stretch { left, right, first_tick, last_tick, count } in stretches {
    which = if count == 1 {
      "tick {first_tick}"
    } else {
      "{count.with_commas()} ticks from {first_tick} to {last_tick}"
    }

    @parts.push("""
      <rect fill="{missing_color}" x="{left.to_fixed(2)}" y="{@bottom - 7}" width="{(right - left).to_fixed(2)}" height="4"><title>{name_of(sensor)}: missing at {which}</title></rect>

      """)
  }

  @bottom += 8
}

// Returns a path with a stroke at each pixel of the plot that has a sample.
fn marks(axis: TimeAxis, arrivals: [Arrival], top: Int, height: Int) -> Text {
  var pixels = Set<Int>()
  for arrival in arrivals {
    x = axis.x(arrival.sample.time)
    if plot_left <= x <= plot_left + plot_width {
      pixels.add(x.round().to_int() else panic("it's inside the plot"))
    }
  }

  pixels.map(x => "M{x} {top}v{height}").join("")
}

pub fn draw(
  headline: Str,
  rate: Rate,
  sensors: [Sensor],
  arrivals: [Arrival],
  finality: Finality,
  missing: Missing,
) -> Text {
  var picture = Picture { bottom: 56 }
  if not finality.columns.is_empty() {
    axis = TimeAxis.new(rate, finality.columns)
    picture.add_panels(axis, sensors, finality)
    picture.add_lanes(axis, sensors, arrivals, missing)
  }

  height = picture.bottom + 24
  svg: Html = """
    <svg xmlns="http://www.w3.org/2000/svg" width="{picture_width}" height="{height}" viewBox="0 0 {picture_width} {height}">
    {style}
    <rect width="100%" height="100%" fill="white"/>
    <text class="title" x="24" y="36">When each tick became final</text>
    <text x="24" y="56">{headline}. Event time runs across, from the first tick, at {rate.text().without_trailing_zeros()} Hz.</text>
    {picture.parts}</svg>

    """
  svg.xml()
}
