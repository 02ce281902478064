// Fits a straight line to points, by weighted least squares.

import ../geometry { Point }

// The normal is one unit long, and may point to either side. The variances are those of the points
// across the line and along it, in square meters.
pub data Line { center: Point, normal: Point, variance_across: F64, variance_along: F64 }

// Weighted sums of the points that have been added, and of their coordinates' products.
pub type LineFit {
  weight: F64 = 0.0,
  sum: Point = Point { x: 0.0, y: 0.0 },
  xx: F64 = 0.0,
  xy: F64 = 0.0,
  yy: F64 = 0.0,
}

pub fn LineFit.new() -> LineFit { LineFit {} }

pub inline fn LineFit.add(edit self, point: Point, weight: F64) {
  weighted = point.times(weight)
  @weight += weight
  @sum = @sum.plus(weighted)
  @xx += weighted.x * point.x
  @xy += weighted.x * point.y
  @yy += weighted.y * point.y
}

// Returns none if the points favor no direction.
pub inline fn LineFit.line(self) -> Line? {
  if @weight == 0.0 { return none }

  center = @sum.times(1.0 / @weight)
  xx = @xx / @weight - center.x * center.x
  xy = @xy / @weight - center.x * center.y
  yy = @yy / @weight - center.y * center.y

  // The variances are the covariance's eigenvalues, and the normal is the lesser one's vector.
  half_difference = (((xx - yy) / 2.0).powi(2) + xy * xy).sqrt()
  if half_difference < 1e-12 { return none }

  variance_along = (xx + yy) / 2.0 + half_difference
  variance_across = (xx + yy) / 2.0 - half_difference
  across = if xx > yy {
    Point { x: -xy, y: variance_along - yy }
  } else {
    Point { x: variance_along - xx, y: -xy }
  }

  Line { center, normal: across.times(1.0 / across.length()), variance_across, variance_along }
}
