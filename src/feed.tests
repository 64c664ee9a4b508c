import ./helpers { turned }

test "a sample of a backlog doesn't go over the ticks that stay empty" {
  settings = Settings { rate: 10_000, max_gap: 250us }
  var feed = Feed.new(settings, 10us)
  for time in [0, 5000] {
    sample = Sample { time, orientation: turned(0.0) }
    expect feed.receive(sample, TickRange { rate: settings.rate, first: 0, next: 0 }) == []
  }

  emitted = TickRange { rate: settings.rate, first: 0, next: 51 }
  reaches = [250, 2500, 4750].map(
    time => feed.ticks_in_reach(Sample { time, orientation: turned(0.0) }, emitted)
  )
  expect reaches == [(1, 3), (25, 26), (48, 50)]
}
