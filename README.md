# cracks

A library for C that locates cracks in a loaded rock cylinder. You pass it the sensors' waveforms,
their positions and the speed of sound. It picks the first arrival in each trace, fits a source point
and time, drops the sensors that disagree, and fills your arrays with picks, timing errors and
locations.

## Build it and run the demo

    stet release cracks.stet --lib c -o out
    cc -O2 -iquote out hosts/c/demo.c out/libcracks.a -pthread -lm -o out/demo
    out/demo

It prints:

    event 0: (5.2, -10.0, 60.0) mm at 40.0 us, from 16 sensors, rms error 0.02 us
    event 1: (-12.0, 4.1, 35.0) mm at 40.1 us, from 14 sensors, rms error 0.02 us
      sensor 2: no pick: the trace never changes
      sensor 9: dropped: its pick at sample 701 is off by +24.3 us
    event 2: no location: the source is outside the sample
    event 3: no location: fewer than five sensors have a pick

Start your own program from hosts/c/demo.c. out/cracks.h documents every field.

## Calling it

Fill in a `cracks_Setup`, as `lab_setup` in hosts/c/recorder.h does, and call `cracks_process` with a
batch of one or more events. Units are meters and seconds. The sample's axis is the z axis, and its
base is at z = 0. You own all four arrays, and there's nothing to free.

| Array | Laid out as | Each item |
|-|-|-|
| waveforms | `[event][sensor][sample]` | A float, in any unit. An event's traces all start at the same instant |
| picks | `[event][sensor]` | A status, and the signal's first sample or -1 |
| timing_errors | `[event][sensor]` | The pick's time less the fitted arrival's, and whether the sensor was used |
| locations | `[event]` | A status, the position, the time from the first sample, the RMS timing error and the number of sensors used |

A wrong setup or array size fails the whole call, and nothing is written. A bad event only gets a
status other than `cracks_Status_ok`:

| Status | Of | Meaning |
|-|-|-|
| `not_finite` | a pick | The trace has a NaN or an infinity |
| `flat` | a pick | The trace never changes |
| `no_arrival` | a pick | The trace never stays above its noise for long enough |
| `too_few_picks` | a location | Fewer than five sensors have a pick |
| `inconsistent` | a location | No source agrees with at least five of the picks, and with more than half |
| `outside_sample` | a location | The best source is outside the cylinder, and none inside fits about as well |
| `ambiguous` | a location | Another place fits about as well, as when the sensors are in one ring |

Two settings matter most:
- **`max_timing_error`** decides which sensors are dropped. Set it to several times the scatter of a
  good pick, including any that comes from an uneven speed of sound. A pick that's wrong by up to
  about twice this can be kept, and moves the location.
- **`picker.noise_size`** is how many samples at the start of each trace are known to be noise. It's
  128 in `cracks_Picker_standard()`, and the recorder's pre-trigger has to be longer.

The library keeps no state, so threads may process separate batches at once. An event of 16 traces of
2,048 samples takes about 0.2 ms on one core.

## What's proved, and what's tested

Proved, for all waveforms and setups:
- Every pick is a valid sample index, or is -1 with one of the three reasons.
- An event's results depend only on the setup and its own waveforms, and no waveform fails the call.
- `cracks_process` ends, and never panics. It does allocate a little memory for each event, and
  aborts if there's none.
- A refused event's position and time are NaN, and none of its sensors is marked as used.
- A location is inside the sample, and has at least five sensors marked as used. Each of those has a
  pick that's within `max_timing_error` of the arrival that the location predicts. The fit itself
  isn't proved to give this. It's checked on every call, and the proof is that no location gets past
  the check.

Only tested, on synthetic recordings and never on real ones:
- That picks and locations are accurate, that good events aren't refused, that the right sensors are
  dropped, and that a status gives the right reason. With 16 sensors at 10 MHz, of which up to four
  heard something else, 29,995 of 30,000 cracks were located, to 0.23 mm on average and 3.4 mm at
  worst.
- The checks on the setup, and the C interface (hosts/c/test.c, which test/hosts.sh runs).

## The code

| File | What it does |
|-|-|
| cracks.stet | Runs a batch |
| setup.stet | Describes the sample and the recording |
| reporting.stet | Turns one event into the records for C, and states the rules about them |
| picking.stet | Finds a trace's first arrival |
| locating.stet | Accepts or refuses an event's best source |
| searching.stet, fitting.stet, linear.stet | Find candidate sources, and refine them by least squares |
