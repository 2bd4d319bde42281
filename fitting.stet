// Fits a source to arrival times by least squares, ignoring the arrivals that are far off.
//
// Every time here has been multiplied by the speed of sound, and so is a length. That gives all
// four unknowns the same unit, and keeps the equations well scaled.

must not panic

import vectors { Vec3, Vec4 }
import ./linear

pub data Arrival { sensor: Vec3<F64>, time: F64 }
pub data Source { position: Vec3<F64>, time: F64 }

// A source, and how badly it explains the arrivals.
pub data SourceFit { source: Source, cost: F64 }

// One event's arrivals. An arrival agrees with a source if it's at most `tolerance` early or late.
pub data EventEvidence { arrivals: List<Arrival>, tolerance: F64 }

// A fit settles in a handful of steps, unless it's heading for a source that's infinitely far away.
const max_steps = 50

// A fit has settled once its step is this fraction of the tolerance.
const settled_fraction = 1e-6

// How often to halve a step that overshoots.
const max_halvings = 10

// Returns how much later the arrival came than this source predicts.
fn Source.residual(self, arrival: Arrival) -> F64 {
  // The prediction comes first. Otherwise rounding would swallow the arrival's time for a very
  // distant source, and every arrival would seem to agree with it.
  arrival.time - (@time + (arrival.sensor - @position).length())
}

// Returns how the predicted arrival changes with the source's x, y, z and time.
fn Source.gradient(self, arrival: Arrival) -> Vec4<F64> {
  Vec4.of((@position - arrival.sensor).normalize_or_zero(), 1.0)
}

fn Source.moved(self, step: Vec4<F64>) -> Source {
  Source { position: @position + step.xyz(), time: @time + step.w }
}

fn EventEvidence.agrees(self, arrival: Arrival, source: Source) -> Bool {
  source.residual(arrival).abs() <= @tolerance
}

pub fn EventEvidence.count_agreeing(self, source: Source) -> Size {
  @arrivals.count(arrival => @agrees(arrival, source))
}

// Adds up the squared residuals, in tolerances. An arrival that doesn't agree costs 1, however far
// off it is, so it has no pull on the source.
pub fn EventEvidence.score(self, source: Source) -> SourceFit {
  var cost = 0.0
  for arrival in @arrivals {
    cost += (source.residual(arrival) / @tolerance).powi(2).min_ignoring_nan(1.0)
  }

  SourceFit { source, cost }
}

// Goes downhill from `start` by Gauss-Newton steps. Arrivals may drop out or join in on the way.
pub fn EventEvidence.refine(self, start: SourceFit) -> SourceFit {
  var fit = start
  for _ in 0..max_steps {
    (matrix, targets) = @normal_equations(fit.source)
    step = linear.solve(matrix, targets) else break
    if step.length() <= settled_fraction * @tolerance { break }
    fit = @improve_along(fit, step) else break
  }

  fit
}

fn EventEvidence.improve_along(self, fit: SourceFit, step: Vec4<F64>) -> SourceFit? {
  var fraction = 1.0
  for _ in 0..=max_halvings {
    tried = @score(fit.source.moved(step.scale(fraction)))
    if tried.cost < fit.cost { return tried }
    fraction /= 2.0
  }

  none
}

// Returns the equations of the least-squares step, for the arrivals that agree with the source.
fn EventEvidence.normal_equations(self, source: Source) -> ([Vec4<F64>; 4], [F64; 4]) {
  var matrix = [Vec4<F64>.zero(); 4], targets = [0.0; 4]
  for arrival in @arrivals {
    if not @agrees(arrival, source) { continue }
    gradient = source.gradient(arrival)
    residual = source.residual(arrival)
    for i in 0..4 {
      matrix[i] += gradient.scale(gradient.component(i))
      targets[i] += residual * gradient.component(i)
    }
  }

  (matrix, targets)
}

// Returns the dilution of precision, which is how many times the agreeing sensors' layout magnifies
// an error in their times into one in the position. It's none if they leave the position free.
pub fn EventEvidence.dilution(self, source: Source) -> F64? {
  (matrix, _) = @normal_equations(source)
  var variance = 0.0
  for axis in 0..3 {
    var unit = [0.0; 4]
    unit[axis] = 1.0

    // Only rounding can make this negative, and then it's huge too.
    variance += (try linear.solve(matrix, unit)).component(axis).abs()
  }

  variance.sqrt()
}
