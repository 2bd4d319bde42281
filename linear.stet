// Solves linear equations in two or four unknowns.

must not panic

import vectors { Vec2, Vec4, vec2 }

// Returns the x for which each row's dot product with x is that row's target, or none if the rows
// don't determine one. Rows that nearly fail to, as by rounding, give a huge x.
pub fn solve(rows: [Vec4<F64>; 4], targets: [F64; 4]) -> Vec4<F64>? {
  // Makes the rows orthogonal, one at a time, so that moving along one keeps the earlier ones met.
  var axes = copy rows, x = Vec4<F64>.zero()
  for i in 0..4 {
    for j in 0..i { axes[i] -= axes[j].scale(axes[i].dot(axes[j])) }
    length = axes[i].length()
    axes[i] = axes[i].scale(1.0 / length)
    x += axes[i].scale((targets[i] - rows[i].dot(x)) / length)
  }

  if x.is_finite() { x } else { none }
}

// Returns the x whose dot products with the two rows are the targets. It isn't finite if the rows
// don't determine one.
pub fn solve_two(first: Vec2<F64>, second: Vec2<F64>, targets: Vec2<F64>) -> Vec2<F64> {
  x = targets.x * second.y - targets.y * first.y
  y = targets.y * first.x - targets.x * second.x
  vec2(x, y).scale(1.0 / first.cross(second))
}
