// One sensor's last row at each tick that has a pose, with the signs that --continuous gives them.
must only panic explicitly

import sorted
import ./orientation { Pose }

pub data Point { tick: Int, pose: Pose }

// Every pose is kept, since a late sample can change the sign of all that come after it. A tick at
// which the sensor is missing isn't, so a long dropout takes no time to look across.
pub type Curve { poses: Poses }

type Poses = sorted.SortedMap<Int, Pose>

pub fn Curve.new() -> Curve { Curve { poses: sorted.SortedMap.new() } }

// Adds a pose that's later than all the others, and returns it with its sign.
pub fn Curve.append(edit self, tick: Int, pose: Pose) -> Pose {
  signed = pose.following(last_before(@poses, tick)?.pose)
  _ = @poses.put(tick, signed)
  signed
}

// Gives `poses` to the ticks from `first_tick` on, and flips the later poses that would then jump.
// Returns those that have changed, in tick order.
pub fn Curve.revise(edit self, first_tick: Int, poses: [Pose]) -> List<Point> {
  if poses.is_empty() { return [] }
  end = first_tick + poses.size
  var changes = List<Point>(), from = first_tick, previous = last_before(@poses, first_tick)
  loop {
    Point { tick, pose } = if from < end {
      Point { tick: from, pose: poses[from - first_tick] }
    } else {
      first_from(@poses, from) else break
    }

    point = Point { tick, pose: pose.following(previous?.pose) }
    if @poses.put(tick, point.pose) != point.pose {
      changes.push(point)
    } else if tick >= end {
      break  // The rest already follow this one.
    }

    previous = point
    from = tick + 1
  }

  changes
}

fn last_before(poses: Poses, tick: Int) -> Point? {
  var earlier = poses.iter().less_than(tick).descending()
  entry = try earlier.next()
  Point { tick: entry.key, pose: entry.value }
}

fn first_from(poses: Poses, tick: Int) -> Point? {
  var later = poses.iter().at_least(tick)
  entry = try later.next()
  Point { tick: entry.key, pose: entry.value }
}
