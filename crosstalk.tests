import vectors { vec3 }

test "crosstalk is counted as trying every time would count it" (samples: List<i8>) {
  offset = vec3(0.0, 0.0, 0.05)
  paths = samples.map(sample => SurveyPath { offset, elapsed: F64(sample) * 1e-7, delay: 0.0 })
  counts = List.filled_by(256, at => samples.count(sample => (Int(sample) + 128 - at).abs() <= 5))
  expect counts.max() == count_crosstalk(SurveyEvidence { paths, tolerance: 5e-7 })
}
