# cracks

A library for C that locates cracks in a loaded rock cylinder. You pass it the sensors' waveforms,
their positions and the speed of sound. It picks the first arrival in each trace, fits a source point
and time, drops the sensors that disagree, and fills your arrays with picks, timing errors and
locations. As the load slows the rock, it can also measure the speeds from surveys, and locate by those.

## Build it and run the demo

    stet release cracks.stet --lib c -o out
    cc -O2 -iquote out hosts/c/demo.c out/libcracks.a -pthread -lm -o out/demo
    out/demo

It prints:

    event 0: (5.2, -10.0, 60.0) mm at 40.0 us, from 16 sensors, rms error 0.02 us
    event 1: (-12.0, 4.1, 35.0) mm at 40.1 us, from 14 sensors, rms error 0.02 us
      sensor 2: no pick: the trace never changes
      sensor 9: dropped: its pick at sample 701 is off by +24.3 us
    event 2: no location: the source is outside the sample
    event 3: no location: fewer than five sensors have a pick

Start your own program from hosts/c/demo.c. out/cracks.h documents every field.

## Calling it

Fill in a `cracks_Setup`, as `lab_setup` in hosts/c/recorder.h does, and call `cracks_process` with a
batch of one or more events. Units are meters and seconds. The sample's axis is the z axis, and its
base is at z = 0. You own all four arrays, and there's nothing to free.

| Array | Laid out as | Each item |
|-|-|-|
| waveforms | `[event][sensor][sample]` | A float, in any unit. An event's traces all start at the same instant |
| picks | `[event][sensor]` | A status, and the signal's first sample or -1 |
| timing_errors | `[event][sensor]` | The pick's time less the fitted arrival's, and whether the sensor was used |
| locations | `[event]` | A status, the position, the time from the first sample, the RMS timing error and the number of sensors used |

A wrong setup or array size fails the whole call, and nothing is written. A bad event only gets a
status other than `cracks_Status_ok`:

| Status | Of | Meaning |
|-|-|-|
| `not_finite` | a pick | The trace has a NaN or an infinity |
| `flat` | a pick | The trace never changes |
| `no_arrival` | a pick | The trace never stays above its noise for long enough |
| `too_few_picks` | a location | Fewer than five sensors have a pick |
| `inconsistent` | a location | No source was found that agrees with at least five of the picks and with more than half, or they look like interference. With a grid, the crack's grid point has to pass the same checks |
| `outside_sample` | a location | The best source is outside the cylinder, and the search found none inside that fits about as well. Or, with a grid, the crack's grid point is outside |
| `ambiguous` | a location | Another place fits about as well, as when the sensors are in one ring |
| `bad_time` | a location by surveys | The event's clock time isn't finite, and it has five picks or more |

Two settings matter most:
- **`max_timing_error`** decides which sensors are dropped. Set it to several times the scatter of a
  good pick, including any that comes from an uneven speed of sound. A pick that's wrong by up to
  about twice this can be kept, and moves the location. Where few other sensors check it, as when
  only five have picks, so can one that's much further off.
- **`picker.noise_size`** is how many samples at the start of each trace are known to be noise. It's
  128 in `cracks_Picker_standard()`, and the recorder's pre-trigger has to be longer. More helps with
  noise that wanders. At 1,000, where each sample has a correlation of 0.9 with the one before, at most
  1 trace in 50 of noise alone gets a pick in the next 2,000 samples. At 128, about one in eight does.

**Two rings have a blind spot.** Electrical interference reaches every channel at once, and so does
the sound of a crack that's equally far from every sensor. The picks can't tell them apart, so both are
`inconsistent`. The blind spot grows with `max_timing_error`. With two rings 40 mm apart on a sample of
50 by 100 mm, a limit of 0.5 µs loses cracks up to about 4 mm from the center, or about one in a
thousand. At 1 µs that's 7 mm and 0.4%, and at 2 µs it's 16 mm and 4%. A working sensor in an end cap
removes the blind spot, so long as the sound reaches it more than twice the limit after the rings. On
that sample, it's 3.6 µs after.

**The baseline may move slowly,** so the recorder needn't filter. The standard picker handles:
- a straight drift, up or down, of up to 30 of the noise's deviations in 2,048 samples;
- a hum of up to 30 deviations, with a period of 2,000 samples or more, which is 5 kHz at 10 MHz.

On either, in white noise, at most 1 trace in 50 of noise alone gets a pick, and at least 9 in 10 sharp
arrivals of 20 deviations or more are picked within three samples. That holds for any `noise_size` from 128 to
2,048, and with one spike among those samples, of any height and up to 15 samples long. Beyond those
limits, the baseline can be picked as an arrival:
- A sudden step of about three deviations or more can be, and so can a faster hum. At 30 deviations, a
  period of 1,000 samples gave a sixth of traces a pick, and one of 500 gave nine in ten.
- The limits are in deviations, so a trace without noise has no room to drift, and where the noise is
  under half an ADC count, a drift is a series of steps.
- A `window_size` over 64 is for slower signals, so a hum's period has to be longer in proportion.

The program aborts if memory runs out, or if a `_describe` function is given a number that isn't one
of its cases. To carry on instead, make the call inside `cracks_TRY` (`stet doc C-API`).

The library keeps no state, so threads may process separate batches at once. An event of 16 traces of
2,048 samples takes about 0.2 ms on one core. Picking allocates about twice a trace's size, and more
if `noise_size` is a large part of the trace.

## Reporting on a scan's grid

To compare cracks with an X-ray scan, set the setup's **`grid_step`** to the scan's spacing, in meters:

    setup.grid_step = 0.0005;

At 0 there's no grid, and that's what an initializer that doesn't name the field gives. It's a new
field, so recompile older callers. A step that's negative or isn't finite fails any of the three calls
with `cracks_BadArgument_grid_step`. Otherwise it has no effect on measuring a survey.

Both locating calls fit as they do without a grid, and then round each of x, y and z to the nearest
multiple of the step. Halfway goes away from zero, and a step that's too fine to change a coordinate
leaves it as it is. The crack's time stays as fitted. Its timing errors and RMS error are measured from
the reported position, and so is which sensors count as used. Picks and speeds don't change, and an
event that's refused without a grid is refused for the same reason with one.

A grid point that's on the surface but for floating-point rounding counts as inside, as 102 steps of
0.001 m do on a height of 0.102 m. It's moved in by the few floats that it takes, so the reported z is
at most the height, and `hypot(x, y)` at most the radius, with no allowance.

**A grid can lose cracks,** since the rules for a location hold of the position that's reported. If too
few picks agree with a crack's grid point, it's `inconsistent`, and otherwise, if that point is outside
the sample, it's `outside_sample`. It's never moved to another grid point. So keep the step under the
distance that sound goes in `max_timing_error`. With two rings on a sample of 50 by 100 mm, where that
was 2.5 mm, a grid lost this share of the simulated cracks that were located without one:

| Step | 0.1 mm | 0.5 mm | 1 mm | 2 mm | 5 mm | 10 mm |
|-|-|-|-|-|-|-|
| `outside_sample` | 0.1% | 0.2% | 0.7% | 1.2% | 3.8% | 0.7% |
| `inconsistent` | none | none | none | none | 1.9% | 53% |

## Following the speeds through a test

Loaded rock slows, most of all across its axis. Two more calls allow for that, and ignore the setup's
speed. Going h along the axis and w across it takes √((h/along)² + (w/across)²). Both calls take a
delay for each sensor, in seconds and possibly negative, which it adds to whatever it hears or sends.

1. **Every few minutes, fire each sensor in turn,** and call `cracks_measure_survey`. Give it a
   `cracks_Shot` for each firing, with the sensor and the time from its traces' first sample. The
   waveforms, picks and timing errors are laid out as above, with a shot in place of each event. It
   returns a status, the two speeds, the RMS timing error and the number of paths used.
2. **If the status is `ok`, add a `cracks_Survey` to your list,** with those speeds and the time on the
   test's clock.
3. **Call `cracks_process_with_surveys`** in place of `cracks_process`, with that list and each event's
   clock time, in any order. Each speed is interpolated linearly between the surveys on either side.
   Before the first survey or after the last, that one's speeds hold. It fills one more array, with
   each event's speeds, even if the event is refused.

hosts/c/survey_demo.c does the whole job:

    cc -O2 -iquote out hosts/c/survey_demo.c out/libcracks.a -pthread -lm -o out/survey_demo
    out/survey_demo

It prints:

    survey at 0 s: 5270 m/s along and 5161 across, from 240 paths
    survey at 200 s: 5065 m/s along and 4570 across, from 240 paths
    survey at 400 s: no speeds: too few of the paths agree on the speeds
    survey at 600 s: 4686 m/s along and 3381 across, from 240 paths
    event 0: (5.0, -10.0, 60.0) mm, by 5167 m/s along and 4866 across
    event 1: (4.8, -9.8, 60.0) mm, by 4828 m/s along and 3827 across
    event 2: no location: the event's clock time isn't finite

Each of a shot's picks but the firing sensor's own is a path. Its timing error is the pick's time less
the firing time, the travel time and both sensors' delays, and it agrees if that's within
`max_timing_error`. The speeds are the least-squares fit to the paths that agree. A refused survey
keeps its picks, has NaN speeds, and gets the first of these that applies, which
`cracks_Status_describe_survey` puts in words:

| Status | Meaning |
|-|-|
| `too_few_picks` | There are fewer than five paths |
| `inconsistent` | No speeds were found that agree with at least five paths, with more than half, and with more than any one time after firing does, which would be crosstalk |
| `ambiguous` | The agreeing paths' angles to the axis span less than 30°, as when the sensors are in one ring, or would without one of those paths. Or the search found a rival |

So one stray pick can't make up that span. **Two stray picks that agree still can,** and then the survey
is `ok` with a wrong speed. Keep several sensors working in each ring.

A path costs the square of its timing error over `max_timing_error`, and at most 1, and the best pair of
speeds is the one that costs least. A rival is another pair that:
- is the best fit to its own agreeing paths, and has enough of them not to be `inconsistent`;
- costs at most 1.1 times the best pair's cost, plus 0.5;
- predicts, for some path that agrees with the best pair, a time that's more than twice
  `max_timing_error` from the best pair's.

That happens with one ring and two end caps if one cap is late, since the picks can't tell which is
right. **A sensor that's only slightly late can still bend a speed,** and the survey is `ok`. That's when
it's late by up to about twice `max_timing_error`, so give each sensor's delay.

Interference and crosstalk bypass the delays, so they're judged on the picks as recorded. Delays can
therefore move the blind spot of two rings.

Either call fails, names the argument and writes nothing if:
- the setup, apart from its speed, or an array's size is wrong;
- a delay or a firing time isn't finite, or a firing sensor doesn't exist;
- there are no surveys, their times aren't finite and strictly increasing, or their speeds aren't
  finite and positive.

A survey of 16 shots on 16 sensors takes about 10 ms, and one of 60,000 shots about 40 s. The memory
that it allocates is in proportion to its number of traces.

## What's proved, and what's tested

Proved, for all waveforms and setups:
- **Each call** fails exactly when an argument is wrong, and then writes nothing. It ends, and never
  crashes unless memory runs out.
- **An event's results** depend only on the setup and its own waveforms, and with surveys, on the
  delays and its own speeds.
- **Both locating calls** keep the rules below. With one speed throughout, zero delays and a finite
  clock time, they give identical results.
- **An event's speeds** come from the surveys on either side alone, and lie between theirs. At a
  survey's time, before the first or after the last, they're that survey's. If its clock time isn't
  finite, they're NaN, and it keeps its picks and is `bad_time` or `too_few_picks`.
- **A pick** is a valid sample index, or is -1 with one of the three reasons. It's `not_finite` or
  `flat` exactly when that's true of its trace. Any other trace gets a pick exactly when at least half
  of some window after the noise is loud, and the pick is no later than the end of the first such
  window. Which samples count as loud, and that the pick isn't too early, are only tested.
- **A location** is inside the sample. The sensors marked as used are exactly those whose timing errors
  are within `max_timing_error`. They're at least five, more than half of the picks, and more than
  interference at any one instant could explain.
- **With a grid,** the rules for a location hold of the reported position, and each coordinate is a
  multiple of the step, to two parts in 10¹⁵. For the same picks, a grid never changes a crack's time,
  and an event that's refused without one is refused for the same reason. With no grid, the position is
  the fit's. That the reported grid point is the nearest one, and that one on the surface is kept, are
  only tested.
- **A survey's speeds** are finite and positive. The paths marked as used are exactly those whose timing
  errors are within `max_timing_error`. They're at least five, more than half of the paths, and more
  than crosstalk at any one time after firing could explain.
- **A survey's span** has to be 30° or more, whichever one agreeing path is left out. It's proved that
  no survey is `ok` without passing that check. Choosing the paths for it, and measuring their angles
  and span, are only tested.
- **No survey is `ok`** if one of the fits that the search found is a rival. That the search finds a
  rival where there is one, and that each fit is the best for its own paths, are only tested.
- **A timing error** is the pick's time less the arrival that the reported location or speeds predict,
  delays included. It's NaN if there's no pick, and for a sensor's own shot.
- **A refused event or survey** has NaN for its position, time, measured speeds and errors, and nothing
  is marked as used. It's `too_few_picks` exactly when it has fewer than five picks, or five paths.

Those rules share three limits:
- **The searches aren't proved.** Each location and each survey's speeds are checked on every call, and
  the proof is that nothing gets past the checks. A search that found nothing would meet it, and refuse
  everything.
- **The other reasons for a refusal are only partly proved.** `inconsistent`, `outside_sample` and
  `ambiguous` follow the rules here and in NOTES.md, but the figures that those rules use are only
  tested. They include each fit's cost, how many picks agree with it, how much the layout magnifies
  errors, and whether a best speed would be infinite. So a good event or survey isn't proved to be kept.
- **The travel time at two different speeds is only tested.** Timing errors rest on it, and so does
  which sensors or paths count as used.

Only tested, on synthetic recordings and never on real ones:
- That picks and locations are accurate, that the search finds good events, and that the sensors it
  drops are the wrong ones. With 16 sensors at 10 MHz, of which up to four heard something else,
  29,995 of 30,000 cracks were located, to 0.23 mm on average and 3.4 mm at worst. Smaller tests cover
  samples from 25 to 300 mm across, 1,200 to 6,400 m/s, 1 to 50 MHz, and other picker settings.
- That cracks are located about as often and as well with either speed 30% below the other. With two
  rings, jitter and one wrong pick, 99.7% were located in uniform rock, to 0.61 mm on average. With
  sound slower across, that was 99.9% and 0.47 mm, and slower along, 99.5% and 0.64 mm.
- That a survey's speeds are found, with up to nearly half of its paths wrong, that they're the
  least-squares fit, and that the interpolation between surveys is linear.
- That a slow drift or hum neither makes an arrival nor hides one. At each limit above, none of 4,000
  traces of noise got a pick, and over 99% of arrivals of 20 deviations were picked within three samples.
  Over 99% also were with a spike of 15 samples anywhere in the noise, at each of 17 heights, and each of
  12 values of `noise_size`. At the worst height, place and phase that were tried, 94% were.
- That the search finds a second place that fits about as well. It refines eight guesses, and can miss
  one: in a one-off comparison with refining every guess, it did for up to 0.3% of located events with
  twelve sensors in three rings, and about 4% with two rings that were only 2 mm apart.
- That a grid has no effect on picks or speeds, and that a location's x and y are never NaN.
- The RMS errors' values, which array a failed call names, the statuses' numbers, and the C interface,
  threads included (hosts/c/test.c, which test/hosts.sh runs).

## The code

| File | What it does |
|-|-|
| cracks.stet | Runs a batch or a survey |
| setup.stet | Describes the sample and the recording |
| reporting.stet | Turns one event into the records for C, and states the rules about them |
| surveying.stet | Does the same for a survey |
| acoustics.stet | Gives travel times at two speeds |
| history.stet | Interpolates the speeds between surveys |
| picking.stet | Finds a trace's first arrival |
| baseline.stet | Follows a slowly moving baseline for the picker |
| locating.stet | Accepts or refuses an event's best source |
| grid.stet | Rounds a position to the scan's grid |
| searching.stet, fitting.stet, linear.stet | Find candidate sources, and refine them by least squares |
| measuring.stet | Accepts or refuses a survey's best speeds |
| speed_searching.stet, speed_fitting.stet | Find candidate speeds, and refine them by least squares |
