import random
import ./helpers { degrees_between, turned }

fn pose_of(w: F64, x: F64, y: F64, z: F64) -> Pose? { Orientation.of(w, x, y, z)?.pose() }

test "a quaternion of any length or sign gives the same pose" {
  scale = each(1.0, -1.0, 16_384.0, 1e300, -1e-300)
  expect pose_of(3.0 * scale, 0.0, -4.0 * scale, 0.0) == Pose { w: 0.6, x: 0, y: -0.8, z: 0 }
  expect pose_of(0.0, 0.0, -3.0 * scale, 4.0 * scale) == Pose { w: 0, x: 0, y: 0.6, z: -0.8 }
}

test "a quaternion that's zero or isn't finite is refused" {
  expect pose_of(0.0, 0.0, 0.0, 0.0) is none
  expect pose_of(1.0, each(F64.infinity(), F64.infinity() * 0.0), 0.0, 0.0) is none
}

test "any other quaternion has a pose" (w: F64, x: F64, y: F64, z: F64) {
  parts = [w, x, y, z]
  is_rotation = parts.all(part => part.is_finite()) and parts.any(part => part != 0.0)
  expect (pose_of(w, x, y, z) is not none) == is_rotation
}

test "the way from 350 to 30 degrees goes through 0, and from 170 to 210 through 180" {
  expect turned(350.0).toward(turned(30.0), 0.25).pose() == turned(0.0).pose()
  expect turned(170.0).toward(turned(-150.0), 0.25).pose() == turned(180.0).pose()
}

test "a half turn goes the same way whichever signs the log has" {
  from = Orientation.of(each(1.0, -1.0), 0.0, 0.0, 0.0) else panic("it isn't zero")
  to = Orientation.of(0.0, 0.0, 0.0, each(1.0, -1.0)) else panic("it isn't zero")
  expect from.toward(to, 0.5).pose() == turned(90.0).pose()
}

fn expect_shortest_path(from: Orientation, to: Orientation, fraction: F64) {
  between = from.toward(to, fraction).pose()
  whole = degrees_between(from.pose(), to.pose())
  expect (degrees_between(from.pose(), between) - whole * fraction).abs() < 1e-6
  expect (degrees_between(between, to.pose()) - whole * (1.0 - fraction)).abs() < 1e-6
}

test "interpolation takes the shorter way at an even speed" (a: [i8; 4], b: [i8; 4], step: u8) {
  from = Orientation.of(F64(a[0]), F64(a[1]), F64(a[2]), F64(a[3])) else return
  to = Orientation.of(F64(b[0]), F64(b[1]), F64(b[2]), F64(b[3])) else return
  expect_shortest_path(from, to, F64(step) / 255.0)
}

test "interpolation takes the shorter way for a tiny turn, and for nearly half a turn" {
  degrees = each(1e-12, 1e-6, 0.01, 1.0, 3.0, 179.999, 180.001, 359.999999)
  expect_shortest_path(turned(20.0), turned(20.0 + degrees), 0.3)
}

test "the check accepts the shorter way and no part of the longer, whatever the end's sign" {
  degrees = each(0.001, 30.0, 150.0, 179.0)
  start = turned(0.0)
  end = about_z(degrees + each(0.0, 360.0))
  flip = each(0.0, 360.0)
  for step in 1..100 {
    part = F64(step) / 100.0
    expect about_z(degrees * part).is_on_shorter_way(start, end)
    expect not about_z((degrees - 360.0) * part + flip).is_on_shorter_way(start, end)
  }
}

// Unlike `turned`, this keeps the quaternion's sign, which flips with each whole turn.
fn about_z(degrees: F64) -> Orientation {
  half = degrees.to_radians() / 2.0
  Orientation { quaternion: space.Quat { parts: [0.0, 0.0, half.sin(), half.cos()] } }
}

// A wrong alarm from the check would stop the stream, so this tries where rounding is worst.
test "turns about any axis take the shorter way, however near to none or half a turn" (seed: u32) {
  var rng = random.new(seed)
  for digits in 0..20 {
    [w, x, y, z] = List.filled_by(4, _ => rng.float() - 0.5) else panic("there are four")
    from = Orientation.of(w, x, y, z) else panic("it isn't zero")
    for end in [[w, x, y, z], [-w, -x, -y, -z], [-x, w, -z, y]] {
      near = end.map(part => part + (rng.float() - 0.5) / 10.0.powi(digits))
      to = Orientation.of(near[0], near[1], near[2], near[3]) else panic("it isn't zero")
      for fraction in [0.0, 1e-18, rng.float(), 1.0 - 1e-16, 1.0] {
        expect_shortest_path(from, to, fraction)
      }
    }
  }
}

test "a pose follows the one before with whichever sign gives a positive dot product" {
  pose = Pose { w: 0.28, x: 0, y: 0, z: -0.96 }
  either = each(pose, pose.negated())
  expect either.following(Pose { w: 1, x: 0, y: 0, z: 0 }) == pose
  expect either.following(Pose { w: 0.6, x: 0, y: 0, z: 0.8 })
    == Pose { w: -0.28, x: 0, y: 0, z: 0.96 }
}

test "with no pose before, or one that's half a turn away, the first nonzero part is positive" {
  pose = Pose { w: 0, x: 0.6, y: -0.8, z: 0 }
  either = each(pose, pose.negated())
  expect either.following(none) == pose
  expect either.following(Pose { w: 0, x: -0.8, y: -0.6, z: 0 }) == pose
}

test "the least dot product that isn't zero decides the sign" {
  // The products are 10^-18 apart, which is too little for a float to tell at that size.
  pose = Pose { w: 0.707106781, x: 0.707106782, y: 0, z: 0 }
  previous = Pose { w: 0.707106781, x: -0.707106780, y: 0, z: 0 }
  expect pose.following(previous) == pose
  expect pose.following(previous.negated()) == pose.negated()
}
