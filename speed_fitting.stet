// Fits the two speeds to a survey's paths by least squares, ignoring the paths that are far off.
//
// A step is the fraction by which it changes 1/along² and 1/across². That keeps the equations well
// scaled, and for a fixed set of paths, the squared errors have only one minimum in those two.

must not panic

import vectors { Vec2, Vec3, vec2 }
import ./acoustics { Speeds }
import ./linear

// A path from a firing sensor to one that heard it.
pub data SurveyPath {
  offset: Vec3<F64>,
  // The seconds from the firing to the pick, as recorded.
  elapsed: F64,
  // Both sensors' delays.
  delay: F64,
}

// Two speeds, and how badly they explain the paths.
pub data SpeedFit { speeds: Speeds, cost: F64 }

// One survey's paths. A path agrees with speeds if it's at most `tolerance` seconds early or late.
pub data SurveyEvidence { paths: List<SurveyPath>, tolerance: F64 }

// A fit settles in a handful of steps, unless paths near the tolerance keep joining and leaving.
const max_steps = 500

// A fit has settled once its step is this small.
const settled_step = 1e-9

// How often to halve a step that overshoots.
const max_halvings = 10

// Returns how many seconds later the pick came than these speeds predict.
pub fn SurveyPath.timing_error(self, speeds: Speeds) -> F64 {
  @elapsed - (@delay + speeds.travel_time(@offset))
}

pub fn SurveyPath.agrees(self, speeds: Speeds, tolerance: F64) -> Bool {
  @timing_error(speeds).abs() <= tolerance
}

// Returns the angle to the sample's axis, from 0 to 90.
pub fn SurveyPath.degrees(self) -> F64 { @offset.xy().length().atan2(@offset.z.abs()).to_degrees() }

// Returns the squares of the distances along the axis and across it.
pub fn SurveyPath.squares(self) -> Vec2<F64> {
  vec2(@offset.z * @offset.z, @offset.xy().length_squared())
}

// Returns how the travel time changes with a step.
fn SurveyPath.gradient(self, speeds: Speeds) -> Vec2<F64> {
  squared_times = @squares().over(vec2(speeds.along.powi(2), speeds.across.powi(2)))
  squared_times.scale(0.5 / speeds.travel_time(@offset))
}

// Returns none for a step that takes a speed to infinity or beyond.
fn after_step(speeds: Speeds, step: Vec2<F64>) -> Speeds? {
  moved = Speeds {
    along: speeds.along / (1.0 + step.x).sqrt(),
    across: speeds.across / (1.0 + step.y).sqrt(),
  }

  if moved.are_valid() { moved } else { none }
}

pub fn SurveyEvidence.agreeing(self, speeds: Speeds) -> List<SurveyPath> {
  @paths.filter(path => path.agrees(speeds, @tolerance))
}

pub fn SurveyEvidence.count_agreeing(self, speeds: Speeds) -> Size {
  @paths.count(path => path.agrees(speeds, @tolerance))
}

// Adds up the squared timing errors, in tolerances. A path that doesn't agree costs 1, however far
// off it is, so it has no pull on the speeds.
pub fn SurveyEvidence.score(self, speeds: Speeds) -> SpeedFit {
  var cost = 0.0
  for path in @paths {
    cost += (path.timing_error(speeds) / @tolerance).powi(2).min_ignoring_nan(1.0)
  }

  SpeedFit { speeds, cost }
}

// Goes downhill from `start` by Gauss-Newton steps. Paths may drop out or join in on the way.
pub fn SurveyEvidence.refine(self, start: Speeds) -> SpeedFit {
  var fit = @score(start)
  for _ in 0..max_steps {
    Steps { separate, together } = @steps_from(fit.speeds)
    improved = @improve_along(fit, separate) else @improve_along(fit, together)
    fit = improved else break
  }

  fit
}

// Says whether a refined fit was heading for an infinite speed, so that no speeds fit its paths
// best.
pub fn SurveyEvidence.is_runaway(self, speeds: Speeds) -> Bool {
  after_step(speeds, @steps_from(speeds).separate) is none
}

fn SurveyEvidence.improve_along(self, fit: SpeedFit, step: Vec2<F64>) -> SpeedFit? {
  if step.length() <= settled_step { return none }
  for halvings in 0..=max_halvings {
    speeds = after_step(fit.speeds, step.scale((0.5).powi(halvings))) else continue
    tried = @score(speeds)
    if tried.cost < fit.cost { return tried }
  }

  none
}

// The least-squares steps for the paths that agree. Paths that are all at one angle can't separate
// the speeds, but can still move them together.
data Steps { separate: Vec2<F64>, together: Vec2<F64> }

fn SurveyEvidence.steps_from(self, speeds: Speeds) -> Steps {
  // These are the normal equations of the step.
  var first_row = Vec2<F64>.zero(), second_row = Vec2<F64>.zero(), targets = Vec2<F64>.zero()
  for path in @agreeing(speeds) {
    gradient = path.gradient(speeds)
    first_row += gradient.scale(gradient.x)
    second_row += gradient.scale(gradient.y)
    targets += gradient.scale(path.timing_error(speeds))
  }

  both = vec2(1.0, 1.0)
  Steps {
    separate: linear.solve_two(first_row, second_row, targets),
    together: both.scale(targets.dot(both) / (first_row + second_row).dot(both)),
  }
}
