// Judges whether a survey's paths span enough angles to the axis to tell the two speeds apart.
//
// There are two tests, since it takes more to accept speeds than to rule them out. To be measured,
// speeds need `has_firm_span`, which no one stray pick can supply. A fit that runs away to an
// infinite speed is ruled out unless `is_narrow` excuses it, and there every path counts. A span
// that rests on one path is neither firm nor narrow, so it gives no speeds and excuses no runaway.

must not panic

// Paths whose angles to the axis are closer together than this can't tell the two speeds apart.
const min_span_degrees = 30.0

// Says whether the angles span 30°, and still do whichever one is left out.
pub spec fn spans_without_any_one(angles: [F64]) -> Bool {
  span_of(angles) >= 30.0 and every left_out in 0..angles.size {
    span_of(angles[..left_out] + angles[left_out + 1..]) >= 30.0
  }
}

pub fn is_narrow(angles: [F64]) -> Bool { span_of(angles) < min_span_degrees }

// Says whether the angles span enough without resting on one of them. Only leaving out the lowest
// or the highest can narrow them.
pub fn has_firm_span(angles: [F64]) -> Bool {
  claim result == spans_without_any_one(angles)

  lowest = angles.find_min_by(angle => angle) else return false
  highest = angles.find_max_by(angle => angle) else return false
  span_of(angles) >= min_span_degrees
    and span_without(angles, lowest) >= min_span_degrees
    and span_without(angles, highest) >= min_span_degrees
}

fn span_without(angles: [F64], left_out: Size) -> F64 {
  require left_out < angles.size

  span_of(angles[..left_out] + angles[left_out + 1..])
}

fn span_of(angles: [F64]) -> F64 { (angles.max() else 0.0) - (angles.min() else 0.0) }
