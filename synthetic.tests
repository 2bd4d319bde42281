// Makes recordings whose true answers are known, for the other tests.

import math { tau }
import random
import vectors { Vec3, vec3 }
import ./acoustics { Speeds }
import ./history { Survey }
import ./picking { Picker }
import ./setup { Setup }
import ./speed_fitting { SurveyEvidence, SurveyPath }
import ./fitting { Arrival, EventEvidence, Source }

// The seeds for a test that counts how often something goes right.
pub fn seeds(count: Size) -> List<u64> { List.filled_by(count, index => u64(index)) }

// The helpers below make traces.

pub fn white_noise(size: Size, seed: u64) -> List<F32> {
  var rng = random.new(seed)
  List.filled_by(size, _ => F32(rng.normal()))
}

// Noise that's +1 and -1 in turn, so that its deviation is exactly 1.
pub fn alternating(size: Size) -> List<F32> {
  List.filled_by(size, index => F32(1 - 2 * (index % 2)))
}

// Adds a sensor's ringing, which starts at `onset`, has a period of 20 samples, and dies away.
pub fn add_ringing(edit trace: [F32], onset: F64, amplitude: F64) {
  for index in 0..trace.size {
    age = F64(index) - onset
    if age > 0.0 {
      trace[index] += F32(amplitude * (tau * age / 20.0).sin() * (-age / 150.0).exp())
    }
  }
}

// Adds a straight drift, which rises by `rise` in 2,048 samples.
pub fn add_drift(edit trace: [F32], rise: F64) {
  for index in 0..trace.size { trace[index] += F32(rise * F64(index) / 2048.0) }
}

// Adds a hum, whose period is in samples, and which starts `turn` of the way through one.
pub fn add_hum(edit trace: [F32], amplitude: F64, period: F64, turn: F64 = 0.0) {
  for index in 0..trace.size {
    trace[index] += F32(amplitude * (tau * (F64(index) / period + turn)).sin())
  }
}

// Returns traces of 2,048 samples that are picked at these indexes. An index of -1 gives a flat
// one.
pub fn traces_picked_at(indexes: [Int]) -> List<F32> {
  var traces = List.filled(indexes.size * 2048, F32(0.0))
  for trace, index in indexes {
    if index >= 0 {
      add_ringing(edit traces.chunk(trace, 2048)[..index + 100], F64(index) - 0.5, 60.0)
    }
  }

  traces
}

// The helpers below describe labs and their sensors.

// Each lab has its own sample, recorder and limit on timing errors, which is `slack` samples. Most
// tests use the usual one, where sound goes half a millimeter from one sample to the next.
pub table Lab | radius: F64 | height: F64 | speed: F64 | interval: F64 | samples: Size
    | slack: Int {
  usual       | 0.025  | 0.1  | 5000.0 | 1e-7 | 600 | 5
  basalt_plug | 0.0125 | 0.04 | 6400.0 | 2e-8 | 800 | 10
  sandstone   | 0.025  | 0.1  | 2200.0 | 2e-7 | 800 | 4
  weak_chalk  | 0.05   | 0.25 | 1200.0 | 1e-6 | 800 | 4
  large_core  | 0.15   | 0.6  | 4300.0 | 4e-7 | 800 | 6
}

pub const radius = Lab.usual.radius
pub const height = Lab.usual.height
pub const speed = Lab.usual.speed

// Returns the point that has the same place in this lab's sample as `point` has in the usual one.
pub fn Lab.place(self, point: Vec3<F64>) -> Vec3<F64> {
  vec3(point.x * @radius / radius, point.y * @radius / radius, point.z * @height / height)
}

// Returns how far sound goes from one sample to the next.
pub fn Lab.step(self) -> F64 { @speed * @interval }

pub fn Lab.sensors(self) -> List<Vec3<F64>> { rings(4).map(sensor => @place(sensor)) }

// Spaces sensors evenly around the sample at height `z`, starting `turn` of the way around.
pub fn ring(count: Size, z: F64, turn: F64 = 0.0) -> List<Vec3<F64>> {
  List.filled_by(count, index => {
    angle = tau * (F64(index) / F64(count) + turn)
    vec3(radius * angle.cos(), radius * angle.sin(), z)
  })
}

// These are all equally far from the sample's center.
pub const two_rings = ring(4, 0.03) + ring(4, 0.07, 0.125)

// Three staggered rings.
pub fn rings(per_ring: Size) -> List<Vec3<F64>> {
  ring(per_ring, 0.02) + ring(per_ring, 0.05, 0.5 / F64(per_ring)) + ring(per_ring, 0.08)
}

pub fn setup_with(sensors: [Vec3<F64>], lab: Lab = :usual) -> Setup {
  Setup {
    radius: lab.radius,
    height: lab.height,
    speed: lab.speed,
    sensors,
    trace_size: lab.samples,
    sample_interval: lab.interval,
    max_timing_error: F64(lab.slack) * lab.interval,
    picker: Picker {},
  }
}

// The usual lab with two rings, and traces as long as those of `traces_picked_at`.
pub fn two_ring_setup() -> Setup { Setup { ..setup_with(two_rings), trace_size: 2048 } }

pub const no_delays = List.filled(8, 0.0)
pub const upper_ring_delays = List.filled(4, 0.0) + List.filled(4, 1.5e-6)

// Returns delays of up to 2 microseconds either way.
pub fn random_delays(count: Size, edit rng: random.Rng) -> List<F64> {
  List.filled_by(count, _ => 4e-6 * (rng.float() - 0.5))
}

// The helpers below make cracks.

// Returns a point that's at least 2 mm inside the sample.
pub fn point_inside(edit rng: random.Rng) -> Vec3<F64> {
  distance = (radius - 0.002) * rng.float().sqrt()
  angle = tau * rng.float()
  vec3(distance * angle.cos(), distance * angle.sin(), 0.002 + (height - 0.004) * rng.float())
}

// The tests' cracks happen at this sample, which in the usual lab is this many seconds in.
pub const crack_index = 200.0
pub const crack_time = 2e-5

// Returns how many samples into its trace a sensor hears a crack.
pub fn true_index(sensor: Vec3<F64>, crack: Vec3<F64>, lab: Lab = :usual) -> F64 {
  crack_index + (sensor - crack).length() / lab.step()
}

// Returns each sensor's trace of a crack, one after the other.
pub fn record(sensors: [Vec3<F64>], crack: Vec3<F64>, seed: u64, lab: Lab = :usual) -> List<F32> {
  var event = List<F32>()
  for index, sensor in sensors {
    var trace = white_noise(lab.samples, seed +% u64(index))
    add_ringing(edit trace, true_index(sensor, crack, lab), 40.0)
    event.extend(trace)
  }

  event
}

pub fn exact_evidence(sensors: [Vec3<F64>], source: Source) -> EventEvidence {
  arrivals = sensors.map(sensor => {
    Arrival { sensor, time: source.time + (sensor - source.position).length() }
  })

  EventEvidence { arrivals, tolerance: 0.005 }
}

pub fn is_same(a: Source, b: Source) -> Bool {
  (a.position - b.position).length() < 1e-7 and (a.time - b.time).abs() < 1e-7
}

// The helpers below make speeds and surveys.

// The usual sample's speeds under load.
pub const loaded = Speeds { along: 5000.0, across: 4000.0 }

// Returns speeds of which either is up to 30% below the other.
pub fn speeds_apart(edit rng: random.Rng) -> Speeds {
  slower = speed * (1.0 - 0.3 * rng.float())
  if rng.chance(0.5) {
    Speeds { along: speed, across: slower }
  } else {
    Speeds { along: slower, across: speed }
  }
}

// This is README.md's formula, which is kept apart from the library's way of working it out.
pub fn true_travel_time(speeds: Speeds, from: Vec3<F64>, to: Vec3<F64>) -> F64 {
  (h, w) = (to.z - from.z, (to.x - from.x).hypot(to.y - from.y))
  ((h / speeds.along).powi(2) + (w / speeds.across).powi(2)).sqrt()
}

pub fn survey_at(time: F64, along: F64, across: F64) -> Survey {
  Survey { time, speeds: Speeds { along, across } }
}

pub const three_surveys: List<Survey> = [
  survey_at(100.0, 5300.0, 5200.0),
  survey_at(300.0, 4900.0, 3600.0),
  survey_at(400.0, 4500.0, 3000.0),
]

// Returns a path from each sensor to each other one.
pub fn exact_survey(sensors: [Vec3<F64>], speeds: Speeds) -> SurveyEvidence {
  paths = sensors.flat_map(from => {
    sensors.filter(to => to != from).map(to => {
      SurveyPath { offset: to - from, elapsed: true_travel_time(speeds, from, to), delay: 0.0 }
    })
  })

  SurveyEvidence { paths, tolerance: 5e-7 }
}

pub fn is_near_speeds(a: Speeds, b: Speeds, tolerance: F64) -> Bool {
  a.along.is_near(b.along, tolerance) and a.across.is_near(b.across, tolerance)
}

fn squared_errors(paths: [SurveyPath], speeds: Speeds) -> F64 {
  math.sum_of(paths, path => {
    (path.elapsed - path.delay - true_travel_time(speeds, Vec3<F64>.zero(), path.offset)).powi(2)
  })
}

// Says whether changing the speeds by a hundredth of a meter per second only makes the fit worse.
pub fn is_least_squares(paths: [SurveyPath], speeds: Speeds) -> Bool {
  least = squared_errors(paths, speeds)
  nudges = [-0.01, 0.0, 0.01]
  every along in nudges {
    every across in nudges {
      nudged = Speeds { along: speeds.along + along, across: speeds.across + across }
      squared_errors(paths, nudged) >= least
    }
  }
}
