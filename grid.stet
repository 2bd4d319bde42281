// Rounds positions to the grid of the sample's X-ray scan.

must not panic

import vectors { Vec3, vec3 }

// This is 2^53. So many steps from zero, the grid is finer than the floats are.
const max_steps = 9007199254740992.0

pub fn nearest_point(point: Vec3<F64>, step: F64) -> Vec3<F64> {
  vec3(
    nearest_multiple(point.x, step),
    nearest_multiple(point.y, step),
    nearest_multiple(point.z, step),
  )
}

// Halfway goes away from zero.
fn nearest_multiple(coordinate: F64, step: F64) -> F64 {
  steps = coordinate / step
  if steps.abs() >= max_steps { return coordinate }

  // Adding zero turns -0 into 0, so that a grid point is the same from either side.
  steps.round() * step + 0.0
}
