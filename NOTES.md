# Notes

The *limit* is the setup's `max_timing_error`. A pick or a path *agrees* if its timing error is within it.

## What must always hold
1. No location is reported outside the sample, even by a rounding error.
2. A sensor is counted as used exactly when its pick agrees with the reported location, and a path
   exactly when it agrees with the measured speeds.
3. Every location rests on at least five picks, and on more than half of them. The same goes for a
   survey's speeds and its paths.
4. Interference is never reported as a crack, nor crosstalk as speeds: an answer explains more picks than
   any one instant does, or any one time after firing.
5. Every pick is a valid sample index, or is marked absent with a reason. `not_finite`, `flat` and
   `too_few_picks` are given exactly when they're true.
6. One bad event never changes the results for any other, and no waveform crashes or hangs the program.
7. A slow drift or hum, within README.md's limits, neither makes an arrival nor hides one, even with a
   short spike or a long `noise_size`.
8. Every rule about locations holds for those found by surveys too. With one speed throughout, zero
   delays and finite clock times, the answers are exactly those of `process`.
9. An event's speeds lie between those of the surveys on either side, ends included, and no other survey
   affects its results. At just a survey's time, they're that survey's.
10. Measured speeds are finite and positive, the search found no rival to them, and their agreeing paths
    span 30° whichever one is left out.
11. A crack is reported just where it was fitted, or with a grid, at multiples of the step, as nearly as
    floating point allows. Every rule about locations holds of the reported position. An event that's
    refused without a grid is refused for the same reason with one.

## Other rules

### Arguments
- Sensors may be off the sample, as in the press's end caps, but two in one place fail the call.
  Positions that differ by up to a millionth of their largest coordinate are one place.
- A setup may have fewer than five sensors. Its events get picks, and no locations.
- Delays may be negative. They and the firing times have to be finite, and a firing sensor has to exist.
- Locating by surveys takes at least one. Their times have to be finite and strictly increasing, and
  their speeds finite and positive. Events may come in any order.
- A grid step that's negative or isn't finite fails any of the three calls, though a grid has no effect
  on measuring a survey. A step of -0 means no grid.
- Of several wrong fields in a setup, a call names the first that it doesn't ignore. It names a wrong
  field before any other argument.

### Picks
- A sample is loud by its distance from the baseline, which is found from the noise and the samples
  before it. A pick, `flat` and `not_finite` all refer to the trace as it was given.
- README.md's limits on a drift or hum are in deviations. So a trace without noise has no room to drift,
  and where the noise is under half an ADC count, a drift is a series of steps. With a `window_size`
  over 64, a hum's period has to be longer in proportion.
- A spike that's shorter than half of the picker's window is passed over, with these exceptions:
  - One that's nearly that long can be picked if loud noise shares its window.
  - Any spike is taken for the start of an arrival that follows it within about its own length.
  - Spikes that fill over an eighth of the first `noise_size` samples are measured as noise, and can
    hide the arrival, or leave a later wave to be picked. On a drift or hum, so can one that's longer
    than 15 samples, and it can also make the baseline be picked.

### Locations and speeds alike
- The speeds of sound are the same everywhere in the sample. For `process` they're also the same in
  every direction, and sensors have no delay.
- A pick or a path costs the square of its timing error over the limit, and at most 1. The best fit is
  the one that costs least. A fit stops once it can't improve on the picks that already agree.
- Interference and crosstalk bypass the delays, so they're judged on the picks as recorded. Picks up to
  exactly twice the limit apart share an instant, at every sampling rate. An answer that breaks rule 4
  is `inconsistent`. That comes before `outside_sample` and `ambiguous`, except that an event for which
  the search finds no source at all is `ambiguous`.
- A dropped sensor or path keeps its pick and its timing error. A refused event or survey keeps its
  picks. A timing error is NaN if there's no pick or no answer, and for a sensor's own shot.

### Locations
- A source is a rival if it has the picks that rule 3 needs, costs at most 0.5 more than the best, and
  is more than twice the limit's travel from it. Only places where the search settles count, and not the
  points around them, however well those fit.
- An event is `outside_sample` if its best source and all of its rivals are outside. Otherwise it's
  `ambiguous` if it has a rival, or if the layout magnifies timing errors more than ten times. Distances
  and errors of position are measured by travel time.
- A point on the surface counts as inside. So does a grid point that's outside by up to about two parts
  in 10¹⁵ of the radius or the height, and it's moved just inside. That covers rounding in doubles, and
  not a size that was held in a float.
- A grid rounds halfway away from zero, never gives -0, and leaves a coordinate as it is if the step is
  too fine to change it. A grid point that breaks rule 3 or 4 is `inconsistent`, and otherwise one that
  breaks rule 1 is `outside_sample`. No other grid point is tried.
- An event that's located by surveys gets its speeds even if it's refused. If its clock time isn't
  finite, they're NaN, and it's `bad_time`, unless it's `too_few_picks`.

### Surveys
- A sensor may fire any number of a survey's shots, or none. Each path counts, even if it repeats
  another, and whether or not the firing sensor has a pick of its own.
- Only speeds that are the best fit to their own agreeing paths count as found. So a survey is
  `inconsistent` if that fit loses a path that it needs, or if the paths span 30° or more and their best
  speed would be infinite, even where that span rests on one path. Paths that span less leave a speed
  nearly free, so wherever the search stops counts as their best fit.
- Speeds that were found are a rival if they meet rules 3 and 4, cost at most 1.1 times as much as the
  best plus 0.5, and differ from the best by more than twice the limit on some path that agrees with the
  best. A rival needn't span 30° itself.
