import ./helpers { turned }

// Returns a turn about the z axis, whose sign flips with each whole turn.
fn wound(degrees: Int) -> Pose {
  pose = turned(F64(degrees)).pose()
  if (degrees + 179).floor_div(360) % 2 == 0 { pose } else { pose.negated() }
}

// Takes each tick and its angle.
fn points(angles: [(Int, Int)]) -> List<Point> {
  angles.map(((tick, degrees)) => Point { tick, pose: wound(degrees) })
}

fn curve_of(angles: [(Int, Int)]) -> Curve {
  var curve = Curve.new()
  for Point { tick, pose } in points(angles) { expect curve.append(tick, pose.standard()) == pose }
  curve
}

fn Curve.turn(edit self, first_tick: Int, angles: [Int]) -> List<Point> {
  @revise(first_tick, angles.map(degrees => wound(degrees).standard()))
}

test "a curve keeps turning the same way, even across ticks that have no pose" {
  _ = curve_of([(-1, 0), (0, 150), (1, 300), (9, 450), (10, 600), (99, 750)])
}

test "a revision that leaves the later signs alone changes only its own ticks" {
  var curve = curve_of([(0, 100), (1, 200), (2, 300), (3, 400), (4, 500)])
  expect curve.turn(1, [210, 300, 410]) == points([(1, 210), (3, 410)])
  expect curve.turn(1, [210]) == [] and curve.turn(1, []) == []
}

test "a revision that goes the other way around flips every later pose" {
  var curve = curve_of([(0, 0), (1, 60), (2, 120), (3, 130), (7, 140)])
  expect curve.turn(1, [240]) == points([(1, -120), (2, -240), (3, -230), (7, -220)])
  expect curve.append(8, wound(150)) == wound(-210)
}

test "a pose for a tick that had none can flip the later ones, even if it's the first" {
  var curve = curve_of([(5, -170), (6, -160)])
  expect curve.turn(1, [170]) == points([(1, 170), (5, 190), (6, 200)])
}

test "the flips stop at a half turn, where the sign starts afresh" {
  var curve = curve_of([(0, 0), (1, 60), (2, 120), (3, -60), (4, -50)])
  expect curve.turn(1, [240]) == points([(1, -120), (2, -240)])
}

type Tick = Int where 0 <= it < 12

// Its angles are in eighths of a turn, so many are exactly half a turn apart.
data Batch { first_tick: Tick, eighths: List<u8> }

test "a revision changes just what working out every sign again would" (batches: List<Batch>) {
  var curve = Curve.new(), rotations = Map<Int, Pose>(), rows = List<Point>()
  for Batch { first_tick, eighths } in batches {
    poses = eighths.map(count => wound(Int(count % 8) * 45).standard())
    for offset, pose in poses { rotations[first_tick + offset] = pose }
    var fresh = List<Point>()
    for tick in rotations.keys().sorted() {
      fresh.push(Point { tick, pose: rotations[tick].following(fresh.last()?.pose) })
    }

    expect curve.revise(first_tick, poses) == fresh.filter(point => not rows.has(point))
    rows = fresh
  }
}
