import ./helpers { turned }
import ./ticks { Time }
import ./track { MaxGap }

// Has a tick every 100 microseconds.
fn fuser_with(promises: [Lateness], max_gap: MaxGap? = none) -> Fuser {
  Fuser.new(Settings { rate: 10_000, max_gap }, promises)
}

// Returns the tick and the number of each revision that the sample causes.
fn Fuser.revised_by(
  edit self,
  at: Int,
  sensor: Size,
  time: Time,
  degrees: F64,
) -> List<(Int, Int)> {
  @wait_until(at)
  revisions = @receive(sensor, Sample { time, orientation: turned(degrees) })
  revisions.map(revision => (revision.tick, revision.number))
}

fn Fuser.deliver(edit self, at: Int, sensor: Size, time: Time, degrees: F64) {
  expect @revised_by(at, sensor, time, degrees) == []
}

// Returns each tick that comes out before `time`, and when it does.
fn Fuser.ticks_before(edit self, time: Int) -> List<(Int, Int)> {
  @wait_until(time)
  var emitted = List<(Int, Int)>()
  while @emit() is some(frame) { emitted.push((frame.tick, frame.emitted_at)) }
  emitted
}

test "a tick waits until nothing can arrive between it and the sample after it" {
  var fuser = fuser_with([50us])
  fuser.deliver(60, 0, 50, 0.0)
  fuser.deliver(190, 0, 180, 13.0)
  expect fuser.ticks_before(230) == []

  // This arrives at the last moment that its promise allows.
  fuser.deliver(230, 0, 180, 26.0)
  fuser.wait_until(231)
  expect fuser.emit()
    == Frame { tick: 1, time: 100, emitted_at: 230, waited_for: 0, poses: [turned(10.0).pose()] }
}

test "a tick waits for the slowest sensor" {
  var fuser = fuser_with([10us, 500us, 20us])
  for sensor in 0..3 { fuser.deliver(0, sensor, 0, 0.0) }
  expect fuser.ticks_before(500) == []
  fuser.wait_until(501)
  expect fuser.emit()?.waited_for == 1
}

test "a tick that a late sample held up waited for that sample's sensor" {
  var fuser = fuser_with([10us, 500us, 10us])
  for sensor in 0..3 { fuser.deliver(0, sensor, 0, 0.0) }
  for sensor in 1..3 { fuser.deliver(200, sensor, 200, 0.0) }
  expect fuser.ticks_before(9000) == [(0, 500)]

  // These are all late, but only the first sensor's was needed.
  for sensor in each([0, 1, 2], [2, 1, 0]) { fuser.deliver(9000, sensor, 250, 0.0) }
  fuser.wait_until(9001)
  expect fuser.emit()?.waited_for == 0 and fuser.emit()?.waited_for == 0
}

test "a silent sensor holds up the ticks, and then they all come out in order" {
  var fuser = fuser_with([0us])
  fuser.deliver(0, 0, 0, 0.0)
  expect fuser.ticks_before(9000) == [(0, 0)]
  fuser.deliver(9000, 0, 350, 0.0)
  expect fuser.ticks_before(99_000) == [(1, 9000), (2, 9000), (3, 9000)]
}

test "the stream starts at the first tick that every sensor covers" {
  var fuser = fuser_with([400us, 400us])
  fuser.deliver(310, 0, 310, 0.0)
  fuser.deliver(320, 1, 320, 0.0)
  fuser.deliver(330, 0, 20, 0.0)
  fuser.deliver(340, 1, 120, 0.0)
  expect fuser.ticks_before(9000) == [(2, 720), (3, 720)]
}

// Has emitted ticks 0 to 4, for two sensors that each turn 10 degrees a tick.
fn fuser_after_five_ticks() -> Fuser {
  var fuser = fuser_with([10us, 10us])
  for sensor in 0..2 { fuser.deliver(0, sensor, 0, 0.0) }
  for sensor in 0..2 { fuser.deliver(400, sensor, 400, 40.0) }
  expect fuser.ticks_before(1000).size == 5
  fuser
}

test "a late sample revises the ticks between its neighbours, and each tick counts its own" {
  var fuser = fuser_after_five_ticks()
  expect fuser.revised_by(1000, 0, 200, 90.0) == [(1, 1), (2, 1), (3, 1)]
  expect fuser.revised_by(1001, 0, 250, 0.0) == [(3, 2)]
  expect fuser.revised_by(1002, 1, 400, 0.0) == [(1, 2), (2, 2), (3, 3), (4, 1)]
}

test "a late sample that changes no pose revises nothing" {
  var fuser = fuser_after_five_ticks()
  expect fuser.revised_by(1000, 0, 400, 40.0) == []   // It's sent twice.
  expect fuser.revised_by(1000, 0, 150, 15.0) == []   // It's just what was interpolated.
  expect fuser.revised_by(1000, 0, -500, 99.0) == []  // It's before the stream's start.
  expect fuser.revised_by(1000, 0, 650, 99.0) == []   // Its ticks haven't been emitted yet.
  expect fuser.ticks_before(9000) == []
}

test "with a longest gap, a silent sensor holds up a tick only while it could still get a pose" {
  var fuser = fuser_with([10us, 20us], 250us)
  for sensor in 0..2 { fuser.deliver(0, sensor, 0, 0.0) }
  fuser.deliver(0, 0, 400, 0.0)
  expect fuser.ticks_before(9000) == [(0, 20), (1, 270), (2, 270), (3, 320), (4, 420)]
}

test "an empty row is revised when it gets a pose, and not before" {
  var fuser = fuser_with([10us], 150us)
  fuser.deliver(0, 0, 0, 0.0)
  fuser.deliver(0, 0, 400, 0.0)
  expect fuser.ticks_before(1000).size == 5
  expect fuser.revised_by(1000, 0, 240, 0.0) == []
  expect fuser.revised_by(1001, 0, 90, 0.0) == [(1, 1), (2, 1)]
  expect fuser.revised_by(1002, 0, 300, 0.0) == [(3, 1)]
}

test "a tick that waited for a silent rig names the sensor whose sample ended the wait" {
  var fuser = fuser_with([10us, 500us, 10us], 50us)
  for sensor in 0..3 { fuser.deliver(0, sensor, 0, 0.0) }

  // The second is when the slowest sensor's promise runs out too.
  at: Time = each(9000, 600)
  expect fuser.ticks_before(at) == [(0, 500)]

  // The first of these is late, but it's too old to end the wait.
  fuser.deliver(at, 0, 60, 0.0)
  fuser.deliver(at, 2, at, 0.0)
  fuser.wait_until(at + 1)
  expect fuser.emit()?.waited_for == 2
}

test "a sample at rest revises nothing, unless a neighbour or the sample it replaces differs" {
  var fuser = fuser_with([10us])
  for time in [0, 400] { fuser.deliver(0, 0, time, 30.0) }
  expect fuser.ticks_before(1000).size == 5
  expect fuser.revised_by(1000, 0, 200, 30.0) == []
  expect fuser.revised_by(1000, 0, 200, 390.0) == []  // It has the other sign.
  expect fuser.revised_by(1001, 0, 200, 50.0) == [(1, 1), (2, 1), (3, 1)]
  expect fuser.revised_by(1002, 0, 200, 30.0) == [(1, 2), (2, 2), (3, 2)]
  expect fuser.revised_by(1003, 0, 400, 50.0) == [(3, 3), (4, 1)]
  expect fuser.revised_by(1004, 0, 350, 30.0) == [(3, 4)]
}

test "with a longest gap, every tick of a long dropout comes out" {
  var fuser = fuser_with([10us], 250us)
  fuser.deliver(0, 0, 0, 0.0)
  fuser.deliver(0, 0, 5000, 0.0)
  expect fuser.ticks_before(9000).size == 51
}
