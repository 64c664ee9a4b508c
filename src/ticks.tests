test "a period that isn't a whole microsecond doesn't drift" {
  expect [0, 1, 2, 3].map(tick => time_of(60, tick)) == [0, 16_666, 33_333, 50_000]
  expect time_of(60, 60 * 86_400) == 86_400_000_000
  expect time_of(29.97, 2997) == 100_000_000
}

test "ticks before 0 are rounded down too" {
  expect time_of(60, -1) == -16_667
  expect first_tick_from(60, -16_667) == -1 and first_tick_from(60, -16_666) == 0
}

test "the grid reaches both ends of time at any rate" {
  rate: Rate = each(0.000001, 29.97, 1_000_000)
  time = each(-max_time, max_time)
  tick = first_tick_from(rate, time)
  expect time_of(rate, tick - 1) < time <= time_of(rate, tick)
}
