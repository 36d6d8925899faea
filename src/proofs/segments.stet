// Why each of is_near_segment's answers is right.
part of geometry

// Each place on a segment is a mean of its ends, so it's as far along an axis as the nearer end.
proof fn mean_is_as_far(at: Int, start: Int, end: Int, share: Share, distance: Int) {
  spec offset = offset_at(at, start, end, share)

  require 0 <= share.part <= share.whole, distance >= 0

  claim square(offset) >= 0
  claim if at <= min(start, end) - distance or at >= max(start, end) + distance {
    square(offset) >= square(share.whole * distance)
  }

  // The offset is at least this far from 0, on one side or the other.
  least = share.whole * distance
  mul_nonnegative(share.whole, distance)
  if at >= max(start, end) + distance { product_grows(least, least, -offset, -offset) }
}

proof fn far_on_an_axis(point: Point, from: Point, to: Point, distance: Length) {
  require point.x <= min(from.x, to.x) - distance
    or point.x >= max(from.x, to.x) + distance
    or point.y <= min(from.y, to.y) - distance
    or point.y >= max(from.y, to.y) + distance
  claim not segment_comes_within(point, from, to, distance)

  prove every share: Share { not is_near_at(point, from, to, share, distance) } by {
    if 0 <= share.part <= share.whole {
      mean_is_as_far(point.x, from.x, to.x, share, distance)
      mean_is_as_far(point.y, from.y, to.y, share, distance)
    }
  }
}

proof fn either_way_round(point: Point, from: Point, to: Point, distance: Length) {
  claim if segment_comes_within(point, from, to, distance) {
    segment_comes_within(point, to, from, distance)
  }

  prove every share: Share {
    if is_near_at(point, from, to, share, distance) {
      segment_comes_within(point, to, from, distance)
    }
  } by {
    rest = Share { part: share.whole - share.part, whole: share.whole }
    prove is_near_at(point, to, from, rest, distance)
  }
}

// If the segment leads away from the point, its start is its nearest place.
proof fn start_is_nearest(point: Point, from: Point, to: Point, distance: Length) {
  require (to.x - from.x) * (point.x - from.x) + (to.y - from.y) * (point.y - from.y) <= 0
  claim segment_comes_within(point, from, to, distance) == not are_apart(point, from, distance)

  if are_apart(point, from, distance) {
    prove every share: Share { not is_near_at(point, from, to, share, distance) } by {
      if 0 <= share.part <= share.whole {
        leads_away(
          from.x - point.x,
          from.y - point.y,
          to.x - from.x,
          to.y - from.y,
          share,
          distance,
        )
      }
    }
  } else {
    prove is_near_at(point, from, to, Share { part: 0, whole: 1 }, distance)
  }
}

proof fn end_is_nearest(point: Point, from: Point, to: Point, distance: Length) {
  require (from.x - to.x) * (point.x - to.x) + (from.y - to.y) * (point.y - to.y) <= 0
  claim segment_comes_within(point, from, to, distance) == not are_apart(point, to, distance)

  // It's the start of the same segment, taken the other way.
  start_is_nearest(point, to, from, distance)
  either_way_round(point, from, to, distance)
}

proof fn leads_away(x: Int, y: Int, dx: Int, dy: Int, share: Share, distance: Int) {
  require 0 <= share.part <= share.whole, x * dx + y * dy >= 0
  require square(x) + square(y) >= square(distance)
  claim square(share.whole * x + share.part * dx) + square(share.whole * y + share.part * dy)
    >= square(share.whole * distance)

  // Multiplied out, the difference between the two sides is a sum of terms that aren't negative.
  mul_nonnegative(square(share.whole), square(x) + square(y) - square(distance))
  mul_nonnegative(share.whole, share.part)
}

// Otherwise the nearest place is the foot of the perpendicular.
proof fn foot_is_nearest(point: Point, from: Point, to: Point, distance: Length) {
  spec dx = to.x - from.x
  spec dy = to.y - from.y
  spec foot = Share {
    part: dx * (point.x - from.x) + dy * (point.y - from.y),
    whole: dx * dx + dy * dy,
  }

  spec across = dx * (point.y - from.y) - dy * (point.x - from.x)

  require 0 < foot.part < foot.whole

  claim segment_comes_within(point, from, to, distance)
    == (square(across) < square(distance) * foot.whole)

  if square(across) < square(distance) * foot.whole {
    foot_is_near(from.x - point.x, from.y - point.y, dx, dy, distance)
    prove is_near_at(point, from, to, foot, distance)
  } else {
    prove every share: Share { not is_near_at(point, from, to, share, distance) } by {
      line_is_far(from.x - point.x, from.y - point.y, dx, dy, share, distance)
    }
  }
}

proof fn foot_is_near(x: Int, y: Int, dx: Int, dy: Int, distance: Int) {
  spec whole = dx * dx + dy * dy
  spec along = -(x * dx + y * dy)

  require whole > 0, square(dy * x - dx * y) < square(distance) * whole

  claim square(whole * x + along * dx) + square(whole * y + along * dy) < square(whole * distance)

  prove square(whole * x + along * dx) + square(whole * y + along * dy)
    == square(dy * x - dx * y) * whole
  scaling_keeps_order(square(dy * x - dx * y), square(distance) * whole, whole)
}

proof fn line_is_far(x: Int, y: Int, dx: Int, dy: Int, share: Share, distance: Int) {
  spec length_squared = dx * dx + dy * dy
  spec east = share.whole * x + share.part * dx
  spec north = share.whole * y + share.part * dy

  require length_squared > 0, square(dy * x - dx * y) >= square(distance) * length_squared

  claim square(east) + square(north) >= square(share.whole * distance)

  // Pythagoras, across the line and along it.
  prove (square(east) + square(north)) * length_squared
    == square(share.whole) * square(dy * x - dx * y) + square(east * dx + north * dy)
  mul_monotonic(square(distance) * length_squared, square(dy * x - dx * y), square(share.whole))
  scaling_keeps_order(square(east) + square(north), square(share.whole * distance), length_squared)
}

pub proof fn far_from_the_bounds(point: Point, points: [Point], distance: Length) {
  require points.size >= 1, Bounds.around(points).is_far_from(point, distance)
  claim every from in points {
    every to in points { not segment_comes_within(point, from, to, distance) }
  } by {
    far_on_an_axis(point, from, to, distance)
  }
}
