import random
import vectors { vec3 }
import ./synthetic { ring, rings, setup_with }

const sensors = rings(4)

test "a sound setup has no error, however few its sensors" {
  expect setup_with(sensors[..each(0, 4, 12)]).find_error() is none
}

test "each measurement has to be a positive number" {
  good = setup_with(sensors)
  bad = each(0.0, -1.0, F64.nan(), F64.infinity())
  expect Setup { ..good, radius: bad }.find_error() == :radius
  expect Setup { ..good, height: bad }.find_error() == :height
  expect Setup { ..good, speed: bad }.find_error() == :speed
  expect Setup { ..good, sample_interval: bad }.find_error() == :sample_interval
  expect Setup { ..good, max_timing_error: bad }.find_error() == :max_timing_error
}

test "each sensor needs a position of its own" {
  with_extra = sensors + [each(sensors[3], vec3(0.0, F64.nan(), 0.0))]
  expect setup_with(with_extra).find_error() == :sensors
}

test "a place is the same however it was rounded, and differs from one 10 um away" (seed: u64) {
  var rng = random.new(seed)
  (z, turn) = (0.1 * rng.float(), rng.float())
  sensor = ring(1, z, turn)[0]
  again = each(
    ring(1, z, turn - 1.0)[0],
    sensor.scale(1000.0).scale(0.001),
    vec3(F64(F32(sensor.x)), F64(F32(sensor.y)), F64(F32(sensor.z))),
  )

  expect setup_with([sensor, again]).find_error() == :sensors
  step = each(vec3(1e-5, 0.0, 0.0), vec3(0.0, 1e-5, 0.0), vec3(0.0, 0.0, 1e-5))
  expect setup_with([sensor, again + step]).find_error() is none
}

test "a trace has to be long enough for the picker" {
  good = setup_with(sensors)
  expect Setup { ..good, trace_size: each(0, -1, Int.max_value()) }.find_error() == :trace_size
  expect Setup { ..good, trace_size: 159 }.find_error() == :picker
}

test "the sample is a cylinder, and includes its surface" {
  setup = setup_with(sensors)
  expect [vec3(0.0, 0.0, 0.0), vec3(0.025, 0.0, 0.1), vec3(-0.017, 0.017, 0.05)].all(point => {
    setup.contains(point)
  })

  outside = each(
    vec3(0.018, -0.018, 0.05),
    vec3(0.0, 0.0, -1e-9),
    vec3(0.0, 0.0, 0.1001),
    vec3(F64.nan(), 0.0, 0.05),
    vec3(0.0, 0.0, F64.nan()),
  )
  expect not setup.contains(outside)
}
