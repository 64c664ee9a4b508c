import ./helpers { turned }

fn track_of(samples: [(Time, F64)], max_gap: MaxGap? = none) -> Track {
  var track = Track.new(max_gap)
  for (time, degrees) in samples { track.add(Sample { time, orientation: turned(degrees) }) }
  track
}

test "a pose comes from the nearest samples, in whatever order they were added" {
  track = track_of([(300, 100.0), (0, 0.0), (200, 50.0), (100, 10.0)])
  expect track.pose_at(125) == turned(20.0).pose()
  expect track.pose_at(0) == turned(0.0).pose() and track.pose_at(300) == turned(100.0).pose()
}

test "nothing is extrapolated" {
  track = track_of([(0, 0.0), (100, 10.0)])
  expect track.pose_at(each(-1, 101)) is none
}

test "a second sample with the same time replaces the first" {
  expect track_of([(0, 0.0), (100, 10.0), (100, 40.0)]).pose_at(50) == turned(20.0).pose()
}

test "times too large for a float to tell apart are still interpolated" {
  track = track_of([(ticks.max_time - 4, 0.0), (ticks.max_time, 40.0)])
  expect track.pose_at(ticks.max_time - 3) == turned(10.0).pose()
}

test "a gap of exactly the limit is interpolated across, and a longer one isn't" {
  track = track_of([(0, 0.0), (100, 10.0), (201, 50.0)], 100us)
  expect track.pose_at(50) == turned(5.0).pose()
  expect track.pose_at(each(101, 150, 200)) is none
}

test "a sample gives a pose at its own time, whatever the gaps around it" {
  track = track_of([(0, 0.0), (2, 10.0), (4, 50.0)], 0us)
  expect track.pose_at(2) == turned(10.0).pose()
  expect track.pose_at(each(1, 3)) is none
}
