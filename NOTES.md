# Notes

## Open questions about the spec
None.

## What must always hold
1. No location is reported from fewer than five usable sensors.
2. No location is reported outside the sample, even by a rounding error.
3. Every pick is a valid sample index, or is marked absent with a reason.
4. One bad event never changes the results for any other.
5. No waveform, however broken, crashes or hangs the program that keeps the recorder.
6. A sensor is counted as used exactly when it has a pick that agrees with the reported location.
7. More than half of an event's picks agree with its location.
8. A pick is `not_finite` or `flat`, and an event is `too_few_picks`, exactly when that's true.
9. A reported crack explains more of its event's picks than any one instant does.
10. A slow drift or hum, within README.md's limits, neither makes an arrival nor hides one, even with a
    short spike or a long `noise_size`.
11. Every rule about locations holds for those found by surveys too. With one speed throughout, zero
    delays and finite clock times, the answers are exactly those of `process`.
12. An event's speeds lie between those of the surveys on either side, ends included, and no other
    survey affects its results.
13. Measured speeds are finite and positive, and the paths marked as used are exactly those that agree
    with them: at least five, more than half, and more than any one time after firing explains.
14. With a grid, every coordinate of a reported position is a multiple of the step, as nearly as floating
    point allows. Every rule about locations holds of that position.
15. With no grid, a crack is reported just where it was fitted. An event that's refused without a grid
    is refused for the same reason with one.
16. A measured survey's span of 30° never rests on one path.
17. No survey is `ok` when the search has found a rival.

## Other rules
- The speeds of sound are the same everywhere in the sample. For `process` they're also the same in
  every direction, and sensors have no delay.
- Interference and crosstalk bypass the sensors' delays, so they're judged on the picks as recorded.
- An event at just a survey's time has that survey's speeds, whatever its neighbors hold.
- An event whose clock time isn't finite has NaN speeds, even if it's `too_few_picks`.
- Sensors may be off the sample, as in the press's end caps, but two in one place fail the call.
  Positions that differ by up to a millionth of their largest coordinate are one place.
- A setup may have fewer than five sensors. Its events get picks, and no locations.
- Spikes that are shorter than half of the picker's window aren't arrivals. But one that's nearly
  that long can be picked if loud noise shares its window, and any spike is taken for the start of an
  arrival that follows it within about its own length.
- Spikes that fill more than an eighth of the first `noise_size` samples are measured as noise, and
  can hide the arrival, or leave a later wave to be picked. On a drift or hum, so can one spike that's
  longer than 15 samples, however long `noise_size` is, and it can also make the baseline be picked.
- A sample is loud by its distance from the baseline, which is found from the noise and the samples
  before it. A pick, `flat` and `not_finite` all refer to the trace as it was given.
- An arrival that comes well inside the first `noise_size` samples is missed, or picked late.
- A dropped sensor keeps its pick and its timing error. A refused event keeps its picks.
- A point on the sample's surface counts as inside.
- An event is `ambiguous` if a source that's more than twice `max_timing_error`'s travel away fits
  about as well, even one outside the sample, or if the sensors' layout magnifies timing errors more
  than ten times. But if the best source and all that fit about as well are outside the sample, the
  event is `outside_sample`. Only places where the search settles count as sources, and not the points
  around them, however well those fit. Distances and errors of position are measured by travel time.
- A source fits about as well if enough picks agree with it for a location, and it costs at most 0.5
  more. A pick costs the square of its timing error over `max_timing_error`, and at most 1.
- An event is `inconsistent` if at least as many of its picks are within `max_timing_error` of one
  instant as agree with its source, since that may be electrical interference. That reason comes before
  `outside_sample` and `ambiguous`, unless the search finds no source at all, which is `ambiguous`.
- Picks that are exactly twice `max_timing_error` apart are within it of one instant, at every sampling
  rate and limit.
- Five agreeing sensors and a majority are enough, though five is a weak check. With eight picks that
  were all 1 to 11 µs off and a limit of 0.5 µs, 6% of simulated events got a location, against 0.1%
  with sixteen. Unrelated picks within one span of 10 µs got one about 15% of the time with eight to
  twelve sensors, and 4% with sixteen. Filter on `sensors_used` for more.
- The fit stops once it can't improve on the picks that already agree, and tries no harder to keep a
  sensor. With five good picks and a limit of three times their scatter, 4% of cracks are `inconsistent`.
- A fit that's just outside the sample is refused, and not moved onto the surface, so cracks near the
  surface are undercounted.
- A location that hangs on one sensor is reported. With a ring of eight and one sensor off its plane,
  nothing checks that sensor's pick, and with one of the nine picks wrong, 3 to 5% of simulated
  locations were over 15 mm off. Spread the sensors over several rings.
- A location has no uncertainty figure, only timing errors, which a layout may magnify ten times. With
  two rings 2 mm apart and 0.3 µs of scatter, 42% of locations were over 15 mm off.
- With the sensors nearly in one plane, the reason for a refusal may be wrong. With one ring and a
  sample of scatter, 21% of real cracks are `outside_sample` and 3% are `inconsistent`, where
  `ambiguous` would be true.
- The search refines eight guesses. Refining them all took five times as long, and refused at most a
  few percent of located events, hardly any of which were far off.
- A crack's grid point is checked as its fit was. The event is `inconsistent` if the point breaks rule 1,
  7 or 9, and otherwise `outside_sample` if it breaks rule 2. Which sensors are used is decided there
  too, so a grid can drop a sensor that the fit used, or use one that it dropped.
- A grid point is on the surface but for rounding if it's outside by up to about two parts in 10¹⁵ of
  the radius or the height. That covers rounding in doubles, and not a size that was held in a float.
- A coordinate that rounds to zero is 0, and never -0. A grid step of -0 means no grid.
- A sensor may fire any number of a survey's shots, or none. Each path counts, even if it repeats
  another, and whether or not the firing sensor has a pick of its own.
- A path that doesn't agree keeps its timing error. A refused survey's timing errors and RMS error
  are NaN.
- A survey's rival needn't span 30° itself. Paths that span less leave a speed nearly free, so wherever
  the search stops counts as their best fit.
- Only speeds that are the best fit to their own agreeing paths count as found. So a survey is
  `inconsistent` if that fit loses a path that it needs, or if the paths span 30° or more and their
  best speed would be infinite, even where that span rests on one path.
