// Rounds positions to the grid of the sample's X-ray scan.

must not panic

import math
import vectors { Vec3, vec3 }
import ./setup { Setup }

// This is 2^53. So many steps from zero, the grid is finer than the floats are.
const max_steps = 9007199254740992.0

// Rounding the step, its multiples and the sample's size can put a point that's on the surface a
// few floats outside it. A nudge moves a coordinate by at most one float.
const max_nudges = 16
const nudge = F64.epsilon() / 2.0

// Says whether a coordinate is the float that a whole number of steps comes to, or is so many steps
// from zero that every float is.
spec fn is_multiple(coordinate: F64, step: F64) -> Bool {
  (coordinate / step).abs() >= 9007199254740992.0
    or any steps: F64 { steps == steps.floor() and coordinate == steps * step }
}

// This lets a NaN pass, since the rule that a location is in the sample keeps those out.
spec fn is_nearly_multiple(coordinate: F64, step: F64) -> Bool {
  coordinate.is_nan() or any multiple: F64 {
    is_multiple(multiple, step) and any factor: F64 {
      1.0 - 2e-15 <= factor <= 1.0 and coordinate == multiple * factor
    }
  }
}

pub spec fn has_point(point: Vec3<F64>, step: F64) -> Bool {
  is_nearly_multiple(point.x, step)
    and is_nearly_multiple(point.y, step)
    and is_nearly_multiple(point.z, step)
}

// Returns the nearest point of the setup's grid. One that's outside the sample only by rounding is
// moved just inside, and one that's really outside stays there.
pub fn round_position(setup: Setup, position: Vec3<F64>) -> Vec3<F64> {
  spec nearest = nearest_point(position, setup.grid_step)

  claim has_point(result, setup.grid_step)

  // A grid point that's inside is reported just as it is.
  claim if nearest.is_finite()
      and nearest.z <= setup.height
      and is_within_wall(nearest.x, nearest.y, setup.radius) {
    result == nearest
  }

  Vec3 { x, y, z } = nearest_point(position, setup.grid_step)
  prove if x.is_finite() and y.is_finite() { identical(x * 1.0, x) and identical(y * 1.0, y) }
  prove if z.is_finite() { identical(z * 1.0, z) }
  xy_factor = least_shrinking(factor => is_within_wall(x * factor, y * factor, setup.radius))
  z_factor = least_shrinking(factor => z * factor <= setup.height)
  vec3(x * xy_factor, y * xy_factor, z * z_factor)
}

// Returns the factor nearest to 1 that brings a point inside, or 1 if no rounding explains the gap.
fn least_shrinking(is_inside: pure fn(F64) -> Bool) -> F64 {
  claim 1.0 - 2e-15 <= result <= 1.0
  claim if is_inside(1.0) { result == 1.0 }

  for nudges in 0..=max_nudges {
    factor = 1.0 - F64(nudges) * nudge
    if is_inside(factor) { return factor }
  }

  1.0
}

// This is exact, since the host's hypot may round up where ours rounds down.
fn is_within_wall(x: F64, y: F64, radius: F64) -> Bool {
  math.exact_dot([x, y, radius], [x, y, -radius]) <= 0.0
}

pub fn nearest_point(point: Vec3<F64>, step: F64) -> Vec3<F64> {
  vec3(
    nearest_multiple(point.x, step),
    nearest_multiple(point.y, step),
    nearest_multiple(point.z, step),
  )
}

// Halfway goes away from zero.
fn nearest_multiple(coordinate: F64, step: F64) -> F64 {
  claim result.is_nan() or is_multiple(result, step)
  claim if 1e-9 <= step <= 10.0 and coordinate.abs() <= 10.0 {
    (result - coordinate).abs() <= 0.5001 * step
  }

  steps = coordinate / step
  if steps.abs() >= max_steps { return coordinate }

  prove if 1e-9 <= step <= 10.0 and coordinate.abs() <= 10.0 {
    (steps * step - coordinate).abs() <= 4e-16 * coordinate.abs() + 1e-30
  }

  prove if 1e-9 <= step <= 10.0 and coordinate.abs() <= 10.0 {
    (steps.round() - steps).abs() <= 0.50001
  }

  // Adding zero turns -0 into 0, so that a grid point is the same from either side.
  steps.round() * step + 0.0
}
