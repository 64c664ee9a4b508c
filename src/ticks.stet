// Times, and the fixed grid of ticks. Every time is a whole number of microseconds.
must only panic explicitly

// About 31,000 years, which leaves room to add a lateness or a period without overflow.
pub const max_time = 1_000_000_000_000_000_000

// A time that a log may give.
pub type Time = Int where -max_time <= it <= max_time, "has to be within 10^18 microseconds of 0"

pub type Hertz = Decimal(6)

// Ticks per second. Above a million, two ticks would share a microsecond.
pub type Rate = Hertz where 0 < it <= 1_000_000, "has to be above 0, and at most 1000000"

// The period in microseconds is this, divided by the rate in millionths of a hertz.
const period_scale = 1_000_000_000_000

pub spec fn tick_time(rate: Rate, tick: Int) -> Int { (tick * period_scale).floor_div(rate.units) }

// True if the tick is near enough to the times that a log may give for its own to fit an Int.
pub fn is_in_range(rate: Rate, tick: Int) -> Bool {
  claim if tick_time(rate, tick) >= -max_time and tick_time(rate, tick - 1) <= max_time { result }

  (i128(tick) * period_scale).abs() <= i128(2 * max_time) * rate.units
}

// Each time is worked out from the tick's number, so that rounding errors don't add up.
pub fn time_of(rate: Rate, tick: Int) -> Int {
  require is_in_range(rate, tick)
  claim result == tick_time(rate, tick)

  // It's tick / rate seconds, rounded down to a microsecond.
  claim result * rate.units <= tick * 1_000_000 * 1_000_000 < (result + 1) * rate.units

  Int((i128(tick) * period_scale).floor_div(rate.units))
}

// Returns the first tick whose time is `time` or later.
pub fn first_tick_from(rate: Rate, time: Int) -> Int {
  claim every tick: Int { (tick >= result) == (tick_time(rate, tick) >= time) }

  Int(-(-i128(time) * rate.units).floor_div(period_scale))
}

pub proof fn times_never_repeat(rate: Rate, earlier: Int, later: Int) {
  require earlier < later
  claim tick_time(rate, earlier) < tick_time(rate, later)
}

// The ticks in first..next.
pub data TickRange { rate: Rate, first: Int, next: Int }

// True if each of its ticks is at a time that a log may give.
pub spec fn TickRange.is_valid(self) -> Bool {
  @first <= @next and every tick in @first..@next {
    is_in_range(@rate, tick) and -max_time <= tick_time(@rate, tick) <= max_time
  }
}
