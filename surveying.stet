// Turns a survey's picks into the records that C is given.

must not panic

import ./acoustics { Speeds, unknown_speeds }
import ./measuring { SurveyRefusal }
import ./reporting { Pick, Status, TimingError, no_timing_error }
import ./setup { Setup }
import ./speed_fitting { SurveyEvidence, SurveyPath }

// One firing of a sensor.
pub data Shot {
  // Which sensor fired, counting from 0.
  sensor: Int,
  // When it fired, in seconds from the first sample of the shot's traces.
  time: F64,
}

// What a survey measured. Unless the status is ok, the floats are NaN and the count is 0.
pub data Measurement {
  // A Status: ok, or else too_few_picks, inconsistent or ambiguous.
  status: u8,
  speeds: Speeds,
  // The root mean square of the used paths' timing errors, in seconds.
  rms_error: F64,
  paths_used: Int,
}

// A survey's results, with a timing error for each sensor of each shot.
pub data SurveyReport { timing_errors: List<TimingError>, measurement: Measurement }

table refusal_status(refusal: SurveyRefusal) -> Status {
  :too_few_picks => :too_few_picks
  :inconsistent  => :inconsistent
  :ambiguous     => :ambiguous
}

pub fn Shot.suits(self, setup: Setup) -> Bool {
  0 <= @sensor < setup.sensors.size and @time.is_finite()
}

// A survey whose traces have been picked.
pub data Picked { setup: Setup, delays: [F64], shots: [Shot], picks: [Pick] }

pub spec fn Picked.is_whole(self) -> Bool {
  @delays.size == @setup.sensors.size
    and @picks.size == @shots.size * @setup.sensors.size
    and every shot in @shots { 0 <= shot.sensor < @setup.sensors.size }
}

// The rules below are written from the spec, and are kept apart from the code that has to keep
// them.

spec fn Picked.is_path(self, trace: Int) -> Bool {
  sensors = @setup.sensors.size
  @picks[trace].status == Status.ok.code() and trace % sensors != @shots[trace / sensors].sensor
}

spec fn SurveyReport.has_right_timing_error(self, survey: Picked, trace: Int) -> Bool {
  reported = @timing_errors[trace]
  if not survey.is_path(trace) or @measurement.status != Status.ok.code() {
    return reported.is_blank()
  }

  Picked { setup, delays, shots, picks } = survey
  shot = shots[trace / setup.sensors.size]
  sensor = trace % setup.sensors.size
  travel_time = @measurement.speeds.travel_time(setup.sensors[sensor] - setup.sensors[shot.sensor])
  due = delays[shot.sensor] + delays[sensor] + travel_time
  error = F64(picks[trace].index) * setup.sample_interval - shot.time - due
  identical(reported.seconds, error)
    and reported.is_used == if error.abs() <= setup.max_timing_error { 1 } else { 0 }
}

spec fn Measurement.is_blank(self) -> Bool {
  @paths_used == 0 and @speeds.along.is_nan() and @speeds.across.is_nan() and @rms_error.is_nan()
}

spec fn Measurement.tells(self, outcome: measuring.SurveyOutcome) -> Bool {
  match outcome {
    :measured(speeds) => @status == Status.ok.code() and identical(@speeds, speeds)
    :refused(:too_few_picks) => @status == Status.too_few_picks.code()
    :refused(:inconsistent) => @status == Status.inconsistent.code()
    :refused(:ambiguous) => @status == Status.ambiguous.code()
  }
}

pub fn Picked.report(self) -> SurveyReport {
  proved require @is_whole()
  spec path_count = range_list(0, @picks.size).count(trace => @is_path(trace))
  spec found = result.measurement

  claim result.timing_errors.size == @picks.size

  // Measured speeds are finite and positive, and rest on at least five paths, and more than half.
  claim found.paths_used == result.timing_errors.count(error => error.is_used == 1)
  claim if found.status == Status.ok.code() {
    found.speeds.are_possible() and found.paths_used >= 5 and 2 * found.paths_used > path_count
  } else {
    found.is_blank()
  }

  claim (found.status == Status.too_few_picks.code()) == (path_count < 5)

  // A path counts as used exactly when it agrees with the speeds.
  claim every trace in 0..@picks.size { result.has_right_timing_error(self, trace) }

  // The speeds, or the reason for having none, are what `measure` gives for these paths.
  claim found.tells(measuring.measure(gather_evidence(@setup, @paths_by_trace())))

  paths = @paths_by_trace()
  evidence = gather_evidence(@setup, paths)
  prove every trace, path in paths { (path is not none) == @is_path(trace) }
  prove paths.count(path => path is not none) == path_count
  prove evidence.paths.size == paths.count(path => path is not none)

  match measuring.measure(evidence) {
    :measured(speeds) => {
      report = report_speeds(paths, speeds, evidence.tolerance)
      prove report.measurement.paths_used == evidence.count_agreeing(speeds)
      report
    }
    :refused(refusal) => {
      status = refusal_status(refusal).code()
      measurement = Measurement {
        status,
        speeds: unknown_speeds,
        rms_error: F64.nan(),
        paths_used: 0,
      }

      SurveyReport { timing_errors: List.filled(paths.size, no_timing_error), measurement }
    }
  }
}

fn Picked.paths_by_trace(self) -> List<SurveyPath?> {
  proved require @is_whole()

  claim result.size == @picks.size
  claim every trace, path in result { (path is not none) == @is_path(trace) }
  claim every trace, path in result { identical(path, @path_at(trace)) }

  List.filled_by(@picks.size, trace => @path_at(trace))
}

fn Picked.path_at(self, trace: Size) -> SurveyPath? {
  proved require @is_whole(), trace < @picks.size

  shot = @shots[trace / @setup.sensors.size]
  sensor = trace % @setup.sensors.size
  pick = @picks[trace]
  if pick.status != Status.ok.code() or sensor == shot.sensor { return none }
  SurveyPath {
    offset: @setup.sensors[sensor] - @setup.sensors[shot.sensor],
    elapsed: F64(pick.index) * @setup.sample_interval - shot.time,
    delay: @delays[shot.sensor] + @delays[sensor],
  }
}

fn gather_evidence(setup: Setup, paths: [SurveyPath?]) -> SurveyEvidence {
  SurveyEvidence { paths: paths.filter_map(path => path), tolerance: setup.max_timing_error }
}

fn report_speeds(paths: [SurveyPath?], speeds: Speeds, tolerance: F64) -> SurveyReport {
  claim result.measurement.paths_used
    == paths.filter_map(path => path).count(path => path.agrees(speeds, tolerance))
  claim result.measurement.status == Status.ok.code()
  claim identical(result.measurement.speeds, speeds)
  claim result.timing_errors.size == paths.size
  claim every trace, path in paths {
    identical(result.timing_errors[trace], report_timing_error(path, speeds, tolerance))
  }

  timing_errors = paths.map(path => report_timing_error(path, speeds, tolerance))
  used = timing_errors.filter(error => error.is_used == 1)
  proof used_are_agreeing(paths, speeds, tolerance)
  rms_error = reporting.root_mean_square(used)
  measurement = Measurement { status: Status.ok.code(), speeds, rms_error, paths_used: used.size }
  SurveyReport { timing_errors, measurement }
}

fn report_timing_error(maybe_path: SurveyPath?, speeds: Speeds, tolerance: F64) -> TimingError {
  path = maybe_path else return no_timing_error
  is_used: u8 = if path.agrees(speeds, tolerance) { 1 } else { 0 }
  TimingError { seconds: path.timing_error(speeds), is_used }
}

proof fn used_are_agreeing(paths: [SurveyPath?], speeds: Speeds, tolerance: F64) {
  claim paths
      .map(path => report_timing_error(path, speeds, tolerance))
      .count(error => error.is_used == 1)
    == paths.filter_map(path => path).count(path => path.agrees(speeds, tolerance))
}
