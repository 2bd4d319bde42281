# Reviews

## 2027-01-08, at 00e3d23

One small bug. Unless a case says otherwise, its setup is that of the grid ticket: a sample of 50 by
100 mm at 5,000 m/s, sensors 0 to 3 on the wall at z = 30 mm, sensors 4 to 7 at z = 70 mm and turned by
45°, 10 MHz, a limit of 0.5 µs, no delays and the standard picker.

### What I tried
I called a release build from C, on synthetic data. Nothing was wrong but what's listed further down.
- 144,000 events built from known cracks, on nine layouts, with two speeds, delays, jitter and wrong
  picks. Each ran with and without a grid, and I recomputed the rounding, timing errors and RMS error.
- 480,000 events with five to seven picks, many of them symmetric or on flat layouts, 45,000 sounds from
  outside the sample, bursts of interference, and events with their sensors shuffled and picks shifted.
- 29,000 surveys built from known speeds, whole or of one or two shots, with wrong paths or a late sensor.
- Picks on drifts, hums, spikes, offsets, and colored or quantized noise, with other picker settings.
- 100,000 calls with zero, tiny, huge or non-finite arguments, and empty batches. Also 512 sensors, a
  trace of 16 million samples, and good and hopeless surveys of 4,000 shots, each in under 2 s.

### The bug
**A crack whose grid point is on the sample's top is refused as outside it, at some heights.**
- Input: a height of 0.102 m, a `grid_step` of 0.001 m, and picks at 345, 356, 362, 352, 276, 297, 293
  and 270. With no grid, that's `ok` at (13.10, -2.98, 101.66) mm.
- Right answer: `ok` at (13, -3, 102) mm, from eight sensors. The crack is inside, its nearest grid point
  is on the top, and the surface counts as inside. A coordinate only has to be a multiple of the step
  "as nearly as floating point allows". With a height of 0.1020001 m, the program gives this answer.
- The program gave `outside_sample`. It lost all 767 cracks that were fitted in the top half step of
  that sample, and all 737 at 103 mm, but none at 100 or 101 mm. NOTES.md admits this, but neither the
  crack nor its grid point is outside, so I count it as a bug.

### For the owner to decide
These follow the rules as they're written, and could still mislead a lab.
1. **One burst of interference can be the two stray picks that fool a survey.** Sensors 0 to 3 each
   fire at 20 µs, and are picked at 288 by their neighbors and 325 opposite. The upper ring is dead,
   but a burst gives it four picks at 600 in sensor 0's shot. The survey is `ok` at 1,007 m/s along the
   axis, the figure that the ticket complained of. It's `ok` for a burst at any sample from 340 to 999.
2. **One late sensor can set a survey's speed.** Take a ring of eight at z = 50 mm and a sensor in each
   end cap, all firing, in rock of 5,000 m/s along and 4,000 across, with a sample of jitter. If one cap
   is 3 µs late, as it might be when loose, two speeds fit equally well. In 242 of 500 surveys the wrong
   one won, and was `ok` at about 3,730 m/s, from 72 of 90 paths. A crack with such a rival is
   `ambiguous`. Should a survey be?
3. **A long `noise_size` lets a hum hide arrivals.** On a hum of 30 deviations and 2,000 samples,
   arrivals of 20 deviations were `no_arrival` in none of 1,000 traces with a `noise_size` of 512, in
   48% at 768 and in 81% at 1,000. At 2,000, a hum of 10 deviations hid them all. README.md promises
   only the standard picker, but nothing warns a lab against setting this to its whole pre-trigger.
4. **Noise that wanders is picked.** Where each sample of noise has a correlation of 0.9 with the one
   before, 14% of traces of noise alone got a pick, and at 0.95, half did. So did 97% with a step of
   four deviations, and 91% with a hum of 30 deviations and 500 samples, as README.md warns.
5. **A grid's losses fall on the wall** (the open question in NOTES.md). A 1 mm grid lost 0.9% of all
   cracks, but 28% of those within 0.5 mm of the wall. One is picked at 285, 265, 303, 317, 228, 256, 299
   and 286, and is `ok` at (8.38, 23.54, 61.39) mm with no grid. A 10 mm grid lost 54% of all cracks.
6. **A burst with one pick just beyond it can still be a crack near the center.** Picks at 304, 302,
   302, 305, 309, 301, 310 and 313 are `ok` at (-1.6, 1.9, 48.1) mm. That happened to 0.5% of bursts on
   seven channels whose eighth pick was anywhere within 10 µs.

The gaps that the owner has already accepted are about as NOTES.md says: unrelated picks got a location
16% of the time with eight sensors, and with rings 2 mm apart, 40% of locations were over 15 mm off. One
case is worse than its figures suggest. With one ring of four working, and a stray pick on the other
within 30 µs of the crack, 34% of events were `ok`, and two thirds of those were over 15 mm off.

## 2027-01-08, at 02bb82c

Three bugs, of which two are small. The code is the same as in the review above, so its bug is still
there. Cases have that review's setup unless they say otherwise.

### What I tried
I called a release build from C, on synthetic data, and kept to what that review left out. Nothing was
wrong but what's listed further down.
- Two of the picker's rules at once: a hum or a drift with spikes, with quantized noise, or at each phase
  with an early arrival, and a hum on traces of up to 524,288 samples. Also clipped, inverted and rescaled
  traces, slow and short arrivals, and two million samples of noise that were tied or sorted.
- 288,000 events on twelve layouts, such as columns, a helix, end caps alone, a disc and 64 sensors, with
  limits from 0.1 to 1.5 µs. Cracks were anywhere, beside a sensor, on the axis, or two in one record.
- 14,400 surveys on eight layouts, with delays, a mistimed shot, crosstalk on 40% of paths, or shear waves
  picked on the long paths. No measured speeds cost more than the true ones.
- The build from before the grid ticket (fdb4d61). With no grid, 30,000 events had the same answers to
  the bit, in about the same time. Of 10,000 surveys, only those whose span rested on one path changed.
- The host: 100,000 calls and 30,000 short-lived threads with no growth in memory, stacks of 128 KB, a
  fork, and subnormals flushed to zero.

### The bugs
**1. A hum and one short spike before the trigger together hide an arrival that neither hides alone.**
- Input: a trace whose sample i, from 0 to 2,047, is the sum of these:
  - noise of +1 where i is even, and -1 where it's odd;
  - a hum of 30 sin(2πi / 2000);
  - a spike of 15, at samples 70 to 81;
  - from sample 1,000, an arrival of 20 cos(2πt / 20) exp(-t / 150), where t = i - 1000.
- Right answer: a pick at 1,000, which the program gives without the hum, or without the spike. The hum
  is within README.md's limits, so by rule 10 of NOTES.md it hides no arrival. NOTES.md lets spikes hide
  one only if they fill more than an eighth of the noise, and this one fills 12 samples of 128.
- The program gave `no_arrival`. With a second wave of five times the height from sample 1,060, it gave
  an `ok` pick at 1,058, which is 5.8 µs late. With that hum and spike on all eight traces, the event in
  the ticket's case 1 was `too_few_picks`, where it's `ok` without either one.
- In Gaussian noise, with the hum's phase and the spike's place drawn at random, that spike hid 23% of
  arrivals of 20 deviations, and 8% on a hum of 20. A spike of 16 samples hid 58% and 35%. The hum alone
  or the spike alone lost at most 0.2%.

**2. A crack whose grid point is on the sample's wall is refused as outside it, at some radii.** This is
like the last review's bug, which was only seen on the top.
- Input: a radius of 0.015 m, with the sensors on that wall, a `grid_step` of 0.001 m, and picks at 266,
  263, 280, 282, 220, 244, 263 and 249. With no grid, that's `ok` at (8.98, 11.80, 60.05) mm.
- Right answer: `ok` at (9, 12, 60) mm, from eight sensors. That's just 15 mm from the axis, and the
  surface counts as inside. With a radius of 0.0150001 m, the program gives this answer.
- The program gave `outside_sample`.

**3. A burst that's just twice the limit wide is located as a crack, at some sampling rates.**
- Input: a `sample_interval` of 2e-8 s, a limit of 0.45e-6 s, sensors 0 to 3 picked at 1,545, and sensors
  4 to 7 at 1,500.
- Right answer: `inconsistent`, by rule 9, since all eight picks are within the limit of 30.45 µs. The
  program gives that for the same times at 10 MHz, which are picks at 309 and 300.
- The program gave `ok` at (0, 0, 53.62) mm, from eight sensors.

### For the owner to decide
1. **Two cracks in one record can be reported as a third, with nothing to show it.** Cracks at
   (-5, -5, 20) and (-5, -5, 90) mm, both at 20 µs, are picked at 264, 264, 246, 246, 276, 266, 254 and
   266. That's `ok` at (-5.5, -5.5, 45.8) mm, from eight sensors, with an RMS error of 0.006 µs. Of random
   pairs at one instant, 7% were `ok` and over 8 mm from both, against 0.6% with the demo's 16 sensors.
   Neither README.md nor NOTES.md says that a record has to hold just one crack.
2. **Shear waves can set a survey's speed.** All eight sensors fire, in rock of 5,000 m/s along and 4,000
   across. If the paths between the rings are picked at 1.7 times their travel time, as when the first
   wave is too faint, the survey is `ok` at 1,910 m/s along, from 40 of 56 paths, with an RMS error of
   0.017 µs. Should there be a limit on how far apart the two speeds may be?
3. **Whatever is in the first `noise_size` samples is trusted as noise.** Ringing from an earlier crack
   that starts at 12 deviations hid every arrival of 20, though it had long died away. Where a recorder
   pads the start with zeros, 96 of them gave 38% of traces of noise a pick, and 112 gave them all one.
4. **An end cap doesn't quite remove the blind spot at a loose limit.** README.md's 3.6 µs suggests that
   it does up to 1.8 µs. With a ninth sensor at (0, 0, 100) mm and a limit of 1.5 µs, a crack at
   (0, 0, 60) mm is `inconsistent`. Its picks are 278 on the lower ring, 254 on the upper and 280 on the
   cap. That lost 5 of 20,000 cracks, against 318 with no cap, and none at 1.25 µs or less.
