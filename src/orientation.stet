// Orientations as sensors measure them, and poses as the stream gives them.
import extra/space

// A quaternion of length 1.
pub type Orientation { quaternion: space.Quat<F64> }

// One part of a pose's quaternion, with the places that the stream prints.
pub type Part = Decimal(9)

// A rounded orientation. A quaternion and its negative are the same rotation, so a pose is always
// the one whose first nonzero part is positive. Two poses are then equal if they print the same.
pub data Pose { w: Part, x: Part, y: Part, z: Part }

// Scales a quaternion to a length of 1. Returns none if it's zero, or isn't finite.
pub fn Orientation.of(w: F64, x: F64, y: F64, z: F64) -> Orientation? {
  parts = [w, x, y, z]
  if not parts.all(part => part.is_finite()) { return none }
  largest = try parts.max_by(part => part.abs())
  if largest == 0.0 { return none }

  // Dividing by the largest part keeps the squares in range. It also gives a quaternion and its
  // negative the same sign, so that the log's signs can't decide which way a half turn goes.
  scaled = space.Quat { parts: [x / largest, y / largest, z / largest, w / largest] }
  Orientation { quaternion: scaled.normalize() else panic("its length is from 1 to 2") }
}

// Returns the orientation that's `fraction` of the way to `other`, by the shorter way around.
pub fn Orientation.toward(self, other: Orientation, fraction: F64) -> Orientation {
  // A sensor at rest keeps exactly its pose, or a rounding error could pass for a change.
  if @quaternion == other.quaternion { return self }
  Orientation { quaternion: @quaternion.slerp(other.quaternion, fraction) }
}

pub fn Orientation.pose(self) -> Pose {
  parts = @quaternion.parts
  (x, y, z, w) = (rounded(parts[0]), rounded(parts[1]), rounded(parts[2]), rounded(parts[3]))
  is_negative = [w, x, y, z].first_where(part => part != 0) is some(leading) and leading < 0
  if is_negative { Pose { w: -w, x: -x, y: -y, z: -z } } else { Pose { w, x, y, z } }
}

fn rounded(part: F64) -> Part {
  Part.from_float(part, :half_even) else panic("a unit quaternion's parts are from -1 to 1")
}
