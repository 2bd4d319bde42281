// Solves four linear equations in four unknowns.

must not panic

import vectors { Vec4 }

// Returns the x for which each row's dot product with x is that row's target, or none if the rows
// don't determine one. Rows that nearly fail to, as by rounding, give a huge x.
pub fn solve(rows: [Vec4<F64>; 4], targets: [F64; 4]) -> Vec4<F64>? {
  // Makes the rows orthogonal, one at a time, so that moving along one keeps the earlier ones met.
  var axes = copy rows, x = Vec4<F64>.zero()
  for i in 0..4 {
    for j in 0..i { axes[i] -= axes[j].scale(axes[i].dot(axes[j])) }
    length = axes[i].length()
    axes[i] = axes[i].scale(1.0 / length)
    x += axes[i].scale((targets[i] - rows[i].dot(x)) / length)
  }

  if x.is_finite() { x } else { none }
}
