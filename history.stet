// Follows the rock's speeds through a test, from one survey to the next.

must not panic

import ./acoustics { Speeds }

// The rock's speeds at a time on the test's clock.
pub data Survey { time: F64, speeds: Speeds }

pub spec fn is_history(surveys: [Survey]) -> Bool {
  surveys.size > 0
    and (every survey in surveys { survey.time.is_finite() and survey.speeds.are_possible() })
    and every index in 1..surveys.size { surveys[index - 1].time < surveys[index].time }
}

pub fn is_valid(surveys: [Survey]) -> Bool {
  claim result == is_history(surveys)

  not surveys.is_empty()
    and surveys.all(survey => survey.time.is_finite() and survey.speeds.are_valid())
    and every index in 1..surveys.size { surveys[index].time > surveys[index - 1].time }
}

spec fn is_between(number: F64, a: F64, b: F64) -> Bool { a <= number <= b or b <= number <= a }

pub fn speeds_at(surveys: [Survey], time: F64) -> Speeds {
  proved require is_history(surveys), time.is_finite()
  spec last = surveys[surveys.size - 1]

  claim result.are_possible()
  claim if time <= surveys[0].time { result == surveys[0].speeds }
  claim if time >= last.time { result == last.speeds }
  claim every survey in surveys {
    if time == survey.time { result == survey.speeds }
  }

  // Between two surveys, the speeds come from those two alone, and lie between theirs.
  claim every index in 1..surveys.size {
    (before, after) = (surveys[index - 1], surveys[index])
    if before.time < time < after.time {
      result == interpolate(before, after, time)
        and is_between(result.along, before.speeds.along, after.speeds.along)
        and is_between(result.across, before.speeds.across, after.speeds.across)
    }
  }

  next = surveys.partition_point(survey => survey.time < time)
  if next == surveys.size { return surveys[next - 1].speeds }
  if next == 0 or surveys[next].time == time { return surveys[next].speeds }
  interpolate(surveys[next - 1], surveys[next], time)
}

fn interpolate(before: Survey, after: Survey, time: F64) -> Speeds {
  // Two finite times can be too far apart to subtract, but their halves can't.
  scale = if (after.time - before.time).is_finite() { 1.0 } else { 0.5 }
  fraction = (scale * time - scale * before.time) / (scale * after.time - scale * before.time)
  Speeds {
    along: mix(before.speeds.along, after.speeds.along, fraction),
    across: mix(before.speeds.across, after.speeds.across, fraction),
  }
}

// Rounding can take the sum just past `to`, so it's held within the two ends.
fn mix(from: F64, to: F64, fraction: F64) -> F64 {
  claim if from.is_finite() and to.is_finite() { is_between(result, from, to) }

  mixed = from + (to - from) * fraction
  mixed.max_ignoring_nan(min(from, to)).min_ignoring_nan(max(from, to))
}
