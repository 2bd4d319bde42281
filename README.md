# cracks

Rock that's squeezed in a testing press gives off tiny clicks long before it breaks. This library tells
a lab's C program where and when each of those cracks happened. You give it the waveforms from sensors
around a cylinder of rock, their positions and the speed of sound. It finds the first arrival in each
trace, which is called its *pick*, fits a source to the picks, and drops the sensors that disagree.

## Locating a crack

This program makes up one crack's traces, and locates it. Units are meters and seconds. The sample's
axis is the z axis, and its base is at z = 0.

```c
#include "cracks.h"
#include <math.h>
#include <stdio.h>

enum { SENSORS = 8, SAMPLES = 2048 };

int main(void) {
  cracks_Vec3F64 sensors[SENSORS] = {
      {0.025, 0, 0.03},    {0, 0.025, 0.03},     {-0.025, 0, 0.03},     {0, -0.025, 0.03},
      {0.02, 0.015, 0.07}, {-0.015, 0.02, 0.07}, {-0.02, -0.015, 0.07}, {0.015, -0.02, 0.07}};
  cracks_Setup setup = {.radius = 0.025, .height = 0.1, .speed = 5000,
                        .sensors = {sensors, SENSORS},
                        .trace_size = SAMPLES, .sample_interval = 1e-7,
                        .max_timing_error = 0.5e-6, .picker = cracks_Picker_standard()};

  // Your recorder would supply these. The crack is at (5, -10, 60) mm, 20 us into the traces.
  static float waveforms[SENSORS * SAMPLES];
  for (int s = 0; s < SENSORS; s++) {
    double distance = hypot(hypot(sensors[s].x - 0.005, sensors[s].y + 0.01), sensors[s].z - 0.06);
    int arrival = lround((20e-6 + distance / setup.speed) / setup.sample_interval);
    for (int i = arrival; i < SAMPLES; i++) waveforms[s * SAMPLES + i] = cos(0.3 * (i - arrival));
  }

  cracks_Pick picks[SENSORS];
  cracks_TimingError errors[SENSORS];
  cracks_Location crack;
  cracks_NothingOrBadArgument result = cracks_process(
      &setup, (cracks_F32Slice){waveforms, SENSORS * SAMPLES},
      (cracks_MutablePickSlice){picks, SENSORS}, (cracks_MutableTimingErrorSlice){errors, SENSORS},
      (cracks_MutableLocationSlice){&crack, 1});

  if (result.kind == cracks_NothingOrBadArgument_failed) return 1; // An argument was wrong.
  if (crack.status != cracks_Status_ok) return 2;                  // The event was refused.
  printf("(%.0f, %.0f, %.0f) mm at %.0f us, from %d sensors\n", crack.position.x * 1e3,
         crack.position.y * 1e3, crack.position.z * 1e3, crack.time * 1e6, (int)crack.sensors_used);
  return 0;
}
```

Save it as example.c in this folder, and run these commands:

    stet release cracks.stet --lib c -o out
    cc -O2 -iquote out example.c out/libcracks.a -pthread -lm -o out/example
    out/example

It prints this line:

```text
(5, -10, 60) mm at 20 us, from 8 sensors
```

One call can take a batch of events, as hosts/c/demo.c shows. The waveforms are laid out as
`[event][sensor][sample]`, in any unit, and an event's traces all start at the same instant. Each trace
gets a pick and a timing error, which is the pick's time less the fitted arrival's. You own all the
arrays. The header, out/cracks.h, documents every field.

A wrong setup or array size fails the whole call, and `result.failed` names it. A bad trace or event
only gets a status, which `cracks_Status_describe` puts in words:

| Status | Meaning |
|-|-|
| `not_finite` | The trace has a NaN or an infinity. |
| `flat` | The trace never changes. |
| `no_arrival` | The trace never stays above its noise for long enough. |
| `too_few_picks` | Fewer than five of the event's sensors have a pick. |
| `inconsistent` | No source was found that agrees with five picks and with more than half, or the picks look like electrical interference. |
| `outside_sample` | The source is outside the cylinder. |
| `ambiguous` | Another place fits about as well, as when the sensors are in one ring. |

Two settings matter most:
- **`max_timing_error`**, called the *limit* below, is how far off a pick may be and still agree. Set it
  to several times the scatter of a good pick, including any from an uneven speed of sound.
- **`picker.noise_size`** is how many samples at the start of each trace are noise. The standard is 128,
  and the recorder's pre-trigger has to be longer.

## Reporting on a scan's grid

To compare cracks with an X-ray scan, set the setup's `grid_step` to the scan's spacing. At 0, there's
no grid. Each crack is fitted as usual, and keeps its time, but its coordinates are rounded to the
nearest multiple of the step. It's then checked again at that point, which decides its timing errors and
which sensors are used. If the point fails, the event is `inconsistent` or `outside_sample`.

## Following the speeds through a test

Loaded rock slows, most of all across its axis. Two more calls allow for that, and ignore the setup's
speed. Going h along the axis and w across it takes √((h/along)² + (w/across)²). Both calls take a delay
for each sensor, which is added to whatever it hears or sends. hosts/c/survey_demo.c shows these steps:

1. Every few minutes, make a *survey* by firing each sensor in turn, and call `cracks_measure_survey`.
   Each pick but the firing sensor's own is a *path*, and the speeds are fitted to the paths that agree.
2. If the status is `ok`, add a `cracks_Survey` to your list, with those speeds and the clock time.
3. Call `cracks_process_with_surveys` with that list and each event's clock time. It interpolates the
   speeds linearly between surveys, and holds them steady before the first and after the last.

A survey is `too_few_picks` with fewer than five paths, and `inconsistent` if too few agree or they look
like crosstalk. It's `ambiguous` if other speeds fit about as well, or if its paths' angles to the axis
span less than 30°, as they do with one ring. NOTES.md has the exact rules.

## Limits

All of these figures come from simulations, mostly of a sample of 50 by 100 mm at 5,000 m/s and 10 MHz.

### Traces
- **A record should hold one crack.** Two at one instant were reported as a third in 7% of tries with
  eight sensors, and 0.4% with sixteen.
- **The first `noise_size` samples are trusted.** An arrival there is missed or picked late. Ringing
  from an earlier crack there hides arrivals, and padding with zeros makes false ones.
- **Noise that wanders can be picked.** With a correlation of 0.9 between samples, one trace in eight
  gets a false pick within 2,000 samples. With a `noise_size` of 1,000, at most 1 in 50 does.
- **The baseline may only move slowly.** It may drift by 30 of the noise's deviations in 2,048 samples,
  or hum by 30 with a period of 2,000 or more. In white noise, at most 1 trace in 50 then gets a false
  pick, and at least 9 in 10 sharp arrivals of 20 deviations or more are picked within three samples.
  That holds for a `noise_size` from 128 to 2,048, with one spike of up to 15 samples in it. A faster
  hum, or a step of about three deviations, can be picked.

### Locations
- **Five sensors are a weak check,** so filter on `sensors_used` if you need more. Unrelated picks
  within 10 µs got a location about 15% of the time with eight to twelve sensors, and 4% with sixteen.
  With five good picks and a limit of three times their scatter, 4% of cracks were `inconsistent`.
- **A wrong pick can move a location** if it's off by up to about twice the limit, or by much more where
  few sensors check it. With one working ring of four and a stray pick, 34% of events were `ok`, and two
  thirds of those were over 15 mm off. So were 3 to 5% of locations with a ring of eight, one sensor off
  its plane and one wrong pick.
- **Sensors should be in several rings, well apart.** A location has no uncertainty figure, and a layout
  may magnify timing errors ten times. With rings 2 mm apart and 0.3 µs of scatter, 42% of locations were
  over 15 mm off. With one ring, 21% of real cracks were called `outside_sample`, and 3% `inconsistent`.
- **Two rings have a blind spot,** since a crack that's equally far from every sensor looks like
  interference. With rings 40 mm apart, a limit of 0.5 µs loses cracks up to 4 mm from the center, or
  0.1% of all. At 1 µs that's 7 mm and 0.4%, and at 2 µs it's 16 mm and 4%. Delays can move the spot.
- **A sensor in an end cap only removes that spot at a tight limit.** It did so up to 1.25 µs. At 1.5 µs
  it saved nearly all of the lost cracks, but one at (0, 0, 60) mm is `inconsistent`.
- **A burst of interference** with one pick just beyond it can be reported as a crack near the center.
- **Cracks near the surface are undercounted,** since a fit that's just outside is refused.
- **A grid loses cracks,** so keep its step under the distance that sound goes within the limit. Where
  that was 2.5 mm, a step of 1 mm lost 0.7%, 2 mm lost 1.2%, 5 mm lost 6% and 10 mm lost 54%. A fine
  grid's losses fall on cracks near the wall. At 1 mm, it lost 28% of those within 0.5 mm of it.

### Surveys
A survey can be `ok` with wrong speeds in these ways:
- **Two stray picks that agree** can make up its span of 30°, and one burst on a dead ring can supply
  them. Keep several sensors working in each ring.
- **A sensor that's late** by up to about twice the limit bends a speed, so give each sensor's delay.
- **If shear waves are picked** on most paths, the speeds can be far too low.

### Time and memory
An event of 16 traces of 2,048 samples takes about 0.2 ms. A survey of 16 shots takes about 10 ms, and
one of 60,000 takes about 40 s. The library keeps no state, so threads may process separate batches at
once.

Picking allocates a few times a trace's size, and a survey allocates in proportion to its number of
traces. The program aborts if memory runs out, or if a `_describe` function is given a number that isn't
one of its cases. To carry on instead, make the call inside `cracks_TRY` (`stet doc C-API`).

## What's proved, and what's only tested

These rules are proved for all waveforms and setups:
- **Each call** fails exactly when an argument is wrong, and then writes nothing. It ends, and never
  crashes unless memory runs out.
- **One event never affects another.** With one speed throughout, zero delays and finite clock times,
  both locating calls give identical results.
- **A pick** is a valid sample index, or is -1 with a reason. It's `not_finite` or `flat` exactly when
  that's true. Any other trace gets a pick exactly when at least half of some window after the noise is
  loud, and no later than the end of the first such window.
- **A location** is inside the sample. The sensors marked as used are exactly those whose timing errors
  are within the limit. They're at least five, more than half of the picks, and more than interference
  at any one instant could explain.
- **With a grid,** that holds of the reported position, whose coordinates are multiples of the step to
  two parts in 10¹⁵. For the same picks, a grid never changes a crack's time, or the reason for a
  refusal that's made without one.
- **A survey's speeds** are finite and positive, and its used paths follow the same rules as a
  location's sensors. No survey is `ok` if the search found other speeds that fit about as well, or if
  leaving out one agreeing path takes its span under 30°.
- **An event's speeds** come from the surveys on either side alone, and lie between theirs.
- **A timing error** is the pick's time less the arrival that the reported answer predicts.
- **A refused event or survey** has NaN for its position, time, measured speeds and errors, and nothing
  is marked as used. It's `too_few_picks` exactly when it has fewer than five picks, or five paths.

The searches aren't proved. Each location and each survey's speeds are checked on every call, and the
proof is that nothing gets past those checks. A search that found nothing would meet it too.

The rest is only tested, on synthetic recordings and never on real ones:
- **Good events are found, and placed accurately.** With 16 sensors, of which up to four heard something
  else, 29,995 of 30,000 cracks were located, to 0.23 mm on average and 3.4 mm at worst. Smaller tests
  cover samples from 25 to 300 mm across, 1,200 to 6,400 m/s, 1 to 50 MHz, and speeds 30% apart.
- **A survey's speeds are the least-squares fit,** even with nearly half of its paths wrong.
- **The searches usually find a second answer** where there is one. In one comparison with a fuller
  search, a second source was missed for up to 0.3% of located events with three rings, and about 4%
  with two rings that were 2 mm apart.
- **The figures that the proved rules use are right.** They include which samples are loud, travel times
  at two speeds, a survey's angles and span, a fit's cost, and how much a layout magnifies errors. So the
  choice among `inconsistent`, `outside_sample` and `ambiguous` is only partly proved.
- **The details are as described.** A pick isn't too early, interpolation is linear, a grid point is the
  nearest one, a grid changes no pick or speed, and a location's x and y are never NaN. Tests also cover
  the RMS errors, which array a failed call names, and the C interface, including threads.

## The code

`stet prove` proves the claims. `stet test --scripts` runs the .tests files, which share the helpers in
synthetic.tests, and then the C programs, including the example above.

| Files | What they do |
|-|-|
| cracks.stet, setup.stet | They check a call's arguments, and run it. |
| picking.stet, noise.stet, baseline.stet | They find a trace's first arrival. |
| searching.stet, fitting.stet, linear.stet | They find candidate sources. |
| locating.stet, interference.stet, grid.stet | They accept or refuse an event's best source. |
| speed_searching.stet, speed_fitting.stet | They find candidate speeds. |
| measuring.stet, crosstalk.stet, spans.stet | They accept or refuse a survey's best speeds. |
| acoustics.stet, history.stet | They give travel times, and the speeds between surveys. |
| reporting.stet, surveying.stet | They make the records for C, and state the rules about them. |
