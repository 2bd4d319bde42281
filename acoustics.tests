import random
import ./synthetic { point_inside, speeds_apart, true_travel_time }

test "sound has one speed along the axis, and another in every direction across it" {
  speeds = Speeds { along: 5000.0, across: 4000.0 }
  expect speeds.travel_time(vec3(0.0, 0.0, each(0.1, -0.1))).is_near(2e-5, 1e-18)
  expect speeds.travel_time(vec3(0.03, each(0.04, -0.04), 0.0)).is_near(1.25e-5, 1e-18)
}

test "a slanting path's times along and across add as squares" (seed: u64) {
  var rng = random.new(seed)
  (from, to, speeds) = (point_inside(edit rng), point_inside(edit rng), speeds_apart(edit rng))
  expect speeds.travel_time(to - from).is_near(true_travel_time(speeds, from, to), 1e-18)
}

test "a stretch can be undone" (seed: u64) {
  var rng = random.new(seed)
  (point, speeds) = (point_inside(edit rng), speeds_apart(edit rng))
  expect (speeds.unstretch(speeds.stretch(point)) - point).length() < 1e-16
}
