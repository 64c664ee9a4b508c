expect [0, 10, 11, 21, 51, 1_450_000].map(span => round_step(span, 10)) == [1, 1, 2, 5, 10, 200_000]

test "the tooltip of merged ticks gives their worst case" {
  column = Column {
    first_tick: 8,
    last_tick: 15,
    wait: 1500,
    waited_for: 0,
    revisions: 2,
    revision_wait: 9000,
  }

  expect tooltip(column, [Sensor { name: "hip", lateness: 1ms }])
    == "Ticks 8 to 15: emitted within 1.5 ms, waiting for hip; final within 9 ms and 2 revisions"
}
