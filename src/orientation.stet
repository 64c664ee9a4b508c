// Orientations as sensors measure them, and poses as the stream gives them.
import extra/space

// A quaternion of length 1.
pub type Orientation { quaternion: space.Quat<F64> }

pub type NinePlaces = Decimal(9)

// One part of a pose's quaternion, with the places that the stream prints.
pub type Part = NinePlaces where -1 <= it <= 1

// A rounded orientation. Two poses are equal if they print the same, so a pose and its negative
// differ, though they're the same rotation.
pub data Pose { w: Part, x: Part, y: Part, z: Part }

// Scales a quaternion to a length of 1. Returns none if it's zero, or isn't finite.
pub fn Orientation.of(w: F64, x: F64, y: F64, z: F64) -> Orientation? {
  parts = [w, x, y, z]
  if not parts.all(part => part.is_finite()) { return none }
  largest = try parts.max_by(part => part.abs())
  if largest == 0.0 { return none }

  // Dividing by the largest part keeps the squares in range. It also gives a quaternion and its
  // negative the same sign, so that the log's signs can't decide which way a half turn goes.
  scaled = space.Quat { parts: [x / largest, y / largest, z / largest, w / largest] }
  Orientation { quaternion: scaled.normalize() else panic("its length is from 1 to 2") }
}

// Returns the orientation that's `fraction` of the way to `other`, by the shorter way around.
pub fn Orientation.toward(self, other: Orientation, fraction: F64) -> Orientation {
  require 0.0 <= fraction <= 1.0
  claim if @quaternion == other.quaternion {
    identical(result, self)
  } else {
    result.is_on_shorter_way(self, other)
  }

  // A sensor at rest keeps exactly its pose, or a rounding error could pass for a change.
  if @quaternion == other.quaternion { return self }

  // The prover can't follow slerp's sines, so its answer is checked instead.
  between = Orientation { quaternion: @quaternion.slerp(other.quaternion, fraction) }
  if not between.is_on_shorter_way(self, other) { panic("slerp takes the shorter way around") }
  between
}

// This is far more than slerp's rounding errors, and far less than a pose's last place.
const tolerance = 1e-12

// The two ways around lead to the two signs of `to`, and the shorter leads to the nearer sign. Only
// that way stays as close to both of its ends as they are to each other. At half a turn, both do.
fn Orientation.is_on_shorter_way(self, from: Orientation, to: Orientation) -> Bool {
  direct = from.distance(to, 1.0)
  opposite = from.distance(to, -1.0)
  limit = min(direct, opposite) + tolerance
  @distance(from, 1.0) <= limit
    and ((direct <= limit and @distance(to, 1.0) <= limit)
      or (opposite <= limit and @distance(to, -1.0) <= limit))
}

// Returns the straight distance between the quaternions, with `other`'s multiplied by `sign`.
fn Orientation.distance(self, other: Orientation, sign: F64) -> F64 {
  var squares = 0.0
  for index in 0..4 {
    difference = @quaternion.parts[index] - sign * other.quaternion.parts[index]
    squares += difference * difference
  }

  squares.sqrt()
}

pub fn Orientation.pose(self) -> Pose {
  // It's the same rotation: each part is rounded, and either all of them change sign or none does.
  claim any sign in [1, -1] {
    [result.x, result.y, result.z, result.w] == @quaternion.parts.map(part => rounded(part) * sign)
  }

  claim (result.w, result.x, result.y, result.z) >= (0, 0, 0, 0) and result.standard() == result

  parts = @quaternion.parts
  (x, y, z, w) = (rounded(parts[0]), rounded(parts[1]), rounded(parts[2]), rounded(parts[3]))
  Pose { w, x, y, z }.standard()
}

// Equal floats needn't be identical, since zero has two signs.
pub proof fn equal_orientations_print_alike(one: Orientation, other: Orientation) {
  require one == other
  claim if one.pose() returns first and other.pose() returns second { first == second }
}

fn rounded(part: F64) -> Part {
  // The prover can't see that from_float gives the same for both signs of zero.
  if part == 0.0 { return 0 }
  NinePlaces.from_float(part, :half_even) else panic("a unit quaternion's parts are from -1 to 1")
}

pub fn Pose.negated(self) -> Pose { Pose { w: -@w, x: -@x, y: -@y, z: -@z } }

// Returns the same rotation, with its first nonzero part positive.
pub fn Pose.standard(self) -> Pose {
  claim result == self or result == Pose { w: -@w, x: -@x, y: -@y, z: -@z }
  claim (result.w, result.x, result.y, result.z) >= (0, 0, 0, 0)

  is_negative = [@w, @x, @y, @z].first_where(part => part != 0) is some(leading) and leading < 0
  if is_negative { @negated() } else { self }
}

// True if the dot product with `previous` is positive. If it's zero, or there's no previous pose,
// the first nonzero part has to be positive instead.
pub spec fn Pose.follows(self, previous: Pose?) -> Bool {
  opaque
  product = if previous is some(Pose { w, x, y, z }) {
    @w.units * w.units + @x.units * x.units + @y.units * y.units + @z.units * z.units
  } else {
    0
  }

  product > 0 or (product == 0 and (@w, @x, @y, @z) >= (0, 0, 0, 0))
}

// Returns the same rotation, with the sign that carries on from `previous` without a jump.
pub fn Pose.following(self, previous: Pose?) -> Pose {
  claim result.standard() == @standard() and result.follows(previous)

  product = if previous is some(other) { @dot(other) } else { 0 }
  if product > 0 { self } else if product < 0 { @negated() } else { @standard() }
}

// This is exact, since a float could take a tiny product for zero, or zero for a tiny product.
fn Pose.dot(self, other: Pose) -> Int {
  @w.units * other.w.units
    + @x.units * other.x.units
    + @y.units * other.y.units
    + @z.units * other.z.units
}
