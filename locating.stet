// Decides where an event's picks put its source, or why they don't.

must not panic

import ./acoustics { Acoustics, Speeds }
import ./fitting { Arrival, EventEvidence, SourceFit, Source }
import ./grid
import ./interference { count_burst, count_simultaneous }
import ./picking { Onset }
import ./searching
import ./setup { Point, Setup }

pub type EventOutcome = located(Crack) | refused(EventRefusal)
pub type EventRefusal = too_few_picks | inconsistent | outside_sample | ambiguous

// The time is in seconds from the first sample of the event's traces.
pub data Crack { position: Point, time: F64 }

// The source that fits an event best, and the fits at other places that are about as good.
data Choice { best: Source, rivals: List<SourceFit> }

// Any four picks give a source, so it takes a fifth to check it.
pub const min_sensors = 5

// A fit is a rival to the best one if it costs at most this much more. Dropping a sensor costs 1.
const rival_margin = 0.5

// Fits that are within this many tolerances of each other count as one place.
const same_place_tolerances = 2.0

// Beyond this dilution of precision, a pick that's one sample off moves the source as far as sound
// goes in many samples. Sensors all around a source give 1 to 3.
const max_dilution = 10.0

pub spec fn is_quorum(agreeing: Int, picked: Int) -> Bool {
  agreeing >= 5 and 2 * agreeing > picked
}

spec fn is_close_second(fit: SourceFit, best: SourceFit, tolerance: F64) -> Bool {
  fit.cost <= best.cost + 0.5
    and (fit.source.position - best.source.position).length() > 2.0 * tolerance
}

// Says whether an outcome is the one that NOTES.md's rules give for the fits that the search finds.
// Its limits are written out, so that a change to one of the constants above is caught.
spec fn EventOutcome.is_due(self, setup: Setup, acoustics: Acoustics, onsets: [Onset]) -> Bool {
  opaque

  picked = onsets.count(onset => onset is :at(_))
  if picked < 5 { return self is :refused(:too_few_picks) }

  evidence = gather_evidence(setup, acoustics, onsets)
  found = searching.find_fits(evidence)
  if found.size == 0 { return self is :refused(:ambiguous) }

  supported = found.filter(fit => is_quorum(evidence.count_agreeing(fit.source), picked))
  best = supported.first() else return self is :refused(:inconsistent)
  simultaneous = count_simultaneous(setup, onsets)
  if simultaneous >= evidence.count_agreeing(best.source) { return self is :refused(:inconsistent) }

  others = supported.filter(fit => is_close_second(fit, best, evidence.tolerance))
  speeds = acoustics.speeds
  position = speeds.unstretch(best.source.position)
  could_be_inside = setup.contains(position)
    or others.any(fit => setup.contains(speeds.unstretch(fit.source.position)))
  if not could_be_inside { return self is :refused(:outside_sample) }

  is_sharp = evidence.dilution(best.source) is some(dilution) and dilution <= 10.0
  if others.size > 0 or not is_sharp { return self is :refused(:ambiguous) }

  crack = Crack { position, time: best.source.time / speeds.across }
  used = crack.count_used(setup, acoustics, onsets)
  if not is_quorum(used, picked) or simultaneous >= used { return self is :refused(:inconsistent) }

  if setup.grid_step == 0.0 {
    return self is :located(reported) and identical(reported, crack)
  }

  rounded = Crack { position: grid.round_position(setup, position), time: crack.time }
  kept = rounded.count_used(setup, acoustics, onsets)
  if not is_quorum(kept, picked) or simultaneous >= kept { return self is :refused(:inconsistent) }
  if not setup.contains(rounded.position) { return self is :refused(:outside_sample) }
  self is :located(reported) and identical(reported, rounded)
}

// If several reasons to refuse an event apply, it gets the one that comes first here.
pub fn locate(setup: Setup, acoustics: Acoustics, onsets: [Onset]) -> EventOutcome {
  require onsets.size == setup.sensors.size, acoustics.delays.size == onsets.size
  spec picked = onsets.count(onset => onset is :at(_))

  claim (result is :refused(:too_few_picks)) == (picked < 5)
  claim if result is :located(crack) {
    setup.contains(crack.position) and is_quorum(crack.count_used(setup, acoustics, onsets), picked)
  }

  claim if result is :located(crack) {
    every first in onsets {
      count_burst(setup, onsets, first) < crack.count_used(setup, acoustics, onsets)
    }
  }

  claim if result is :located(crack) and setup.grid_step != 0.0 {
    grid.has_point(crack.position, setup.grid_step)
  }

  // No event is refused without its cause, and none is located despite one.
  claim result.is_due(setup, acoustics, onsets)

  evidence = gather_evidence(setup, acoustics, onsets)
  if evidence.arrivals.size < min_sensors { return :refused(:too_few_picks) }

  found = searching.find_fits(evidence)
  if found.is_empty() { return :refused(:ambiguous) }  // The sensors are in a line, for instance.

  needed = count_needed(setup, onsets, evidence.arrivals.size)
  choice = choose_source(evidence, found, needed) else return :refused(:inconsistent)
  if choice.is_outside(setup, acoustics.speeds) { return :refused(:outside_sample) }
  if choice.is_ambiguous(evidence) { return :refused(:ambiguous) }

  fitted = crack_from(choice.best, acoustics.speeds)
  outcome = fitted.confirm(setup, acoustics, onsets, needed)
  if outcome is :refused(_) or setup.grid_step == 0.0 { return outcome }

  // The grid comes last, so that it changes no other refusal.
  rounded = Crack { ..fitted, position: grid.round_position(setup, fitted.position) }
  rounded.confirm(setup, acoustics, onsets, needed)
}

// A grid changes no refusal, and only rounds the position of the crack that's found without it.
pub proof fn grid_only_rounds(setup: Setup, acoustics: Acoustics, onsets: [Onset], step: F64) {
  require onsets.size == setup.sensors.size, acoustics.delays.size == onsets.size
  require setup.grid_step == 0.0, step > 0.0

  spec plain = locate(setup, acoustics, onsets)
  spec with_grid = Setup { ..setup, grid_step: step }
  spec gridded = locate(with_grid, acoustics, onsets)

  claim if plain is :refused(_) { identical(gridded, plain) }
  claim if gridded is :located(rounded) {
    plain is :located(fitted)
      and identical(rounded.position, grid.round_position(with_grid, fitted.position))
      and identical(rounded.time, fitted.time)
  }
}

// The search knows only one speed and no delays, so it's given the stretched sample, and times
// without the delays. The rules for rivals and dilution then measure by travel time.
fn gather_evidence(setup: Setup, acoustics: Acoustics, onsets: [Onset]) -> EventEvidence {
  require onsets.size == setup.sensors.size, acoustics.delays.size == onsets.size

  claim result.arrivals.size == onsets.count(onset => onset is :at(_))

  speeds = acoustics.speeds
  var arrivals = List<Arrival>()
  for sensor, onset in onsets {
    :at(index) = onset else continue
    time = (F64(index) * setup.sample_interval - acoustics.delays[sensor]) * speeds.across
    arrivals.push(Arrival { sensor: speeds.stretch(setup.sensors[sensor]), time })
  }

  EventEvidence { arrivals, tolerance: setup.max_timing_error * speeds.across }
}

// Takes a source out of the stretched sample, and turns its time back into seconds.
fn crack_from(source: Source, speeds: Speeds) -> Crack {
  Crack { position: speeds.unstretch(source.position), time: source.time / speeds.across }
}

// Among many wrong picks, a few can agree by chance, so a source needs a majority.
fn quorum(picked: Size) -> Int { max(min_sensors, picked / 2 + 1) }

// Returns how many picks have to agree with a reported crack. The sensors that are equally far from
// some point agree on it if they hear interference, so a crack has to explain more than that does.
fn count_needed(setup: Setup, onsets: [Onset], picked: Size) -> Int {
  max(quorum(picked), count_simultaneous(setup, onsets) + 1)
}

// Chooses the best of the fits that have a quorum, unless it has fewer than `needed` picks. A worse
// fit never takes its place, since the event may be interference.
fn choose_source(evidence: EventEvidence, found: [SourceFit], needed: Int) -> Choice? {
  picked = evidence.arrivals.size
  fits = found.filter(fit => evidence.count_agreeing(fit.source) >= quorum(picked))
  prove identical(fits, found.filter(fit => is_quorum(evidence.count_agreeing(fit.source), picked)))
  best = try fits.first()
  if evidence.count_agreeing(best.source) < needed { return none }

  rivals = fits.filter(fit => is_rival(fit, best, evidence.tolerance))
  prove identical(rivals, fits.filter(fit => is_close_second(fit, best, evidence.tolerance)))
  Choice { best: best.source, rivals }
}

fn is_rival(fit: SourceFit, best: SourceFit, tolerance: F64) -> Bool {
  distance = (fit.source.position - best.source.position).length()
  fit.cost <= best.cost + rival_margin and distance > same_place_tolerances * tolerance
}

// With a rival inside the sample, the source can't be said to be outside it.
fn Choice.is_outside(self, setup: Setup, speeds: Speeds) -> Bool {
  not setup.contains(speeds.unstretch(@best.position))
    and not @rivals.any(rival => setup.contains(speeds.unstretch(rival.source.position)))
}

fn Choice.is_ambiguous(self, evidence: EventEvidence) -> Bool {
  not @rivals.is_empty() or not is_pinned_down(evidence, @best)
}

fn is_pinned_down(evidence: EventEvidence, source: Source) -> Bool {
  evidence.dilution(source) is some(dilution) and dilution <= max_dilution
}

// Checks a crack just as the caller would be given it. The fit worked in lengths and not seconds,
// and a grid can take a crack away from its picks or out of the sample.
fn Crack.confirm(
  self,
  setup: Setup,
  acoustics: Acoustics,
  onsets: [Onset],
  needed: Int,
) -> EventOutcome {
  require onsets.size == setup.sensors.size, acoustics.delays.size == onsets.size

  if @count_used(setup, acoustics, onsets) < needed { return :refused(:inconsistent) }
  if not setup.contains(@position) { return :refused(:outside_sample) }
  :located(self)
}

// Returns how many seconds later the pick is than this crack's sound would get through the sensor.
pub fn Crack.timing_error(
  self,
  setup: Setup,
  acoustics: Acoustics,
  sensor: Size,
  onset: Onset,
) -> F64? {
  require sensor < setup.sensors.size, sensor < acoustics.delays.size

  :at(index) = onset else return none
  travel_time = acoustics.speeds.travel_time(setup.sensors[sensor] - @position)
  F64(index) * setup.sample_interval - acoustics.delays[sensor] - (@time + travel_time)
}

pub fn Crack.uses_sensor(
  self,
  setup: Setup,
  acoustics: Acoustics,
  sensor: Size,
  onset: Onset,
) -> Bool {
  require sensor < setup.sensors.size, sensor < acoustics.delays.size

  @timing_error(setup, acoustics, sensor, onset) is some(error)
    and error.abs() <= setup.max_timing_error
}

pub fn Crack.count_used(self, setup: Setup, acoustics: Acoustics, onsets: [Onset]) -> Size {
  require onsets.size == setup.sensors.size, acoustics.delays.size == onsets.size

  List
    .filled_by(onsets.size, sensor => @uses_sensor(setup, acoustics, sensor, onsets[sensor]))
    .count(is_used => is_used)
}
