import random
import vectors { vec4 }

fn any_vector(edit rng: random.Rng) -> Vec4<F64> {
  vec4(rng.normal(), rng.normal(), rng.normal(), rng.normal())
}

test "the solution meets all four equations" (seed: u64) {
  var rng = random.new(seed)
  rows = [any_vector(edit rng), any_vector(edit rng), any_vector(edit rng), any_vector(edit rng)]
  targets = [1.0, -2.0, 0.0, 5.0]
  x = solve(rows, targets) else panic("random rows are independent")
  expect every i in 0..4 { rows[i].dot(x).is_near(targets[i], 1e-8 * x.length()) }
}

test "dependent rows have no solution" {
  rows = [
    vec4(1.0, 0.0, 0.0, 0.0),
    vec4(0.0, 1.0, 0.0, 0.0),
    vec4(2.0, 3.0, 0.0, 0.0),
    vec4(0.0, 0.0, 0.0, 1.0),
  ]
  expect solve(rows, [1.0, 1.0, 1.0, 1.0]) is none
}

test "two equations are solved, unless one is a multiple of the other" {
  expect solve_two(vec2(1.0, 2.0), vec2(3.0, 4.0), vec2(-1.0, 3.0)) == vec2(5.0, -3.0)
  expect not solve_two(vec2(1.0, 2.0), vec2(2.0, 4.0), vec2(1.0, each(2.0, 3.0))).is_finite()
}
