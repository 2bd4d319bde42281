import random
import ./synthetic { survey_at, three_surveys }

test "speeds are interpolated between surveys, and hold before the first and after the last" {
  (time, along, across) = each(
    (250.0, 5000.0, 4000.0),
    (900.0, 4500.0, 3000.0),
    (0.0, 5300.0, 5200.0),
    (300.0, 4900.0, 3600.0),
    (325.0, 4800.0, 3450.0),
  )

  expect speeds_at(three_surveys, time) == Speeds { along, across }
}

test "each speed is the weighted mean of those on either side, whether it rises or falls" (
  seed: u64,
) {
  var rng = random.new(seed)
  surveys = List.filled_by(20, index => {
    survey_at(
      100.0 * (F64(index - 5) + 0.9 * rng.float()),
      2000.0 + 4000.0 * rng.float(),
      2000.0 + 4000.0 * rng.float(),
    )
  })

  for index in 1..20 {
    (a, b, weight) = (surveys[index - 1], surveys[index], rng.float())
    speeds = speeds_at(surveys, weight * a.time + (1.0 - weight) * b.time)
    expect speeds.along.is_near(weight * a.speeds.along + (1.0 - weight) * b.speeds.along, 1e-8)
    expect speeds.across.is_near(weight * a.speeds.across + (1.0 - weight) * b.speeds.across, 1e-8)
  }
}

test "a speed that doesn't change isn't rounded" (seed: u64) {
  var rng = random.new(seed)
  speed = 2000.0 + 4000.0 * rng.float()
  surveys = [survey_at(0.0, speed, 4000.0), survey_at(0.7, speed, 3000.0)]
  expect speeds_at(surveys, rng.float()).along == speed
}

test "surveys may be as far apart or as close as times can be" {
  time = each(F64.max_value(), F64.from_bits(1))
  surveys = [survey_at(-time, 5000.0, 3000.0), survey_at(time, 4000.0, 4000.0)]
  expect speeds_at(surveys, 0.0) == Speeds { along: 4500.0, across: 3500.0 }
}

test "rounding doesn't take a speed past the next survey's" {
  surveys = [survey_at(-1e30, 1e300, 1.0), survey_at(1.0, 1.0, F64.max_value())]
  expect speeds_at(surveys, 0.0) == surveys[1].speeds
}

test "there have to be surveys, at finite times that strictly increase" {
  expect is_valid(three_surveys) and is_valid(three_surveys[..1])
  expect not is_valid(three_surveys[..0])
  expect not is_valid(three_surveys + [survey_at(each(400.0, 350.0), 5000.0, 4000.0)])
  expect not is_valid([survey_at(each(F64.nan(), F64.infinity(), -F64.infinity()), 5000.0, 4000.0)])
}

test "every survey's speeds have to be finite and positive" {
  bad = each(0.0, -1.0, F64.nan(), F64.infinity())
  expect not is_valid(three_surveys + [survey_at(500.0, bad, 4000.0)])
  expect not is_valid(three_surveys + [survey_at(500.0, 5000.0, bad)])
}
