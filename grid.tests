import random

test "each coordinate goes to its own nearest multiple" {
  expect nearest_point(vec3(5.39, -10.57, 61.1), 0.5) == vec3(5.5, -10.5, 61.0)
}

test "halfway goes away from zero, and just short of it doesn't" {
  step = each(0.25, 3.0)
  (below, sign) = (F64(each(0..4)), each(1.0, -1.0))
  halfway = sign * (below + 0.5) * step
  expect nearest_multiple(halfway, step) == sign * (below + 1.0) * step
  expect nearest_multiple(halfway.nextafter(0.0), step) == sign * below * step
}

test "a coordinate that rounds to zero has no sign" {
  expect nearest_multiple(each(-4e-4, -0.0, 4e-4), each(1e-3, F64.max_value())).bits() == 0
}

test "a step that's too fine to change a coordinate leaves it as it is" (seed: u64) {
  var rng = random.new(seed)
  size = 0.001 + rng.float()
  for step in [5e-324, 1e-320, 1e-300, 1e-19] {
    expect [size, -size, 0.0].all(coordinate => nearest_multiple(coordinate, step) == coordinate)
  }
}

test "at any scale, a coordinate goes to a multiple that's within half a step" (seed: u64) {
  var rng = random.new(seed)
  (coordinate, step) = (rng.float() - 0.5, (10.0).pow(-20.0 * rng.float()))
  rounded = nearest_multiple(coordinate, step)
  slack = F64.epsilon() * rounded.abs()
  expect (rounded - coordinate).abs() <= step / 2.0 + slack

  // A remainder is exact, unlike the quotient that the code works from.
  remainder = rounded.abs().floor_mod(step)
  expect min(remainder, step - remainder) <= slack / 2.0
}
