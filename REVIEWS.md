# Reviews

## 2027-01-08, at 00e3d23

One small bug. Unless a case says otherwise, its setup is that of the grid ticket: a sample of 50 by
100 mm at 5,000 m/s, sensors 0 to 3 on the wall at z = 30 mm, sensors 4 to 7 at z = 70 mm and turned by
45°, 10 MHz, a limit of 0.5 µs, no delays and the standard picker.

### What I tried
I called a release build from C, on synthetic data. Nothing was wrong but what's listed further down.
- 144,000 events built from known cracks, on nine layouts, with two speeds, delays, jitter and wrong
  picks. Each ran with and without a grid, and I recomputed the rounding, timing errors and RMS error.
- 480,000 events with five to seven picks, many of them symmetric or on flat layouts, 45,000 sounds from
  outside the sample, bursts of interference, and events with their sensors shuffled and picks shifted.
- 29,000 surveys built from known speeds, whole or of one or two shots, with wrong paths or a late sensor.
- Picks on drifts, hums, spikes, offsets, and colored or quantized noise, with other picker settings.
- 100,000 calls with zero, tiny, huge or non-finite arguments, and empty batches. Also 512 sensors, a
  trace of 16 million samples, and good and hopeless surveys of 4,000 shots, each in under 2 s.

### The bug
**A crack whose grid point is on the sample's top is refused as outside it, at some heights.**
- Input: a height of 0.102 m, a `grid_step` of 0.001 m, and picks at 345, 356, 362, 352, 276, 297, 293
  and 270. With no grid, that's `ok` at (13.10, -2.98, 101.66) mm.
- Right answer: `ok` at (13, -3, 102) mm, from eight sensors. The crack is inside, its nearest grid point
  is on the top, and the surface counts as inside. A coordinate only has to be a multiple of the step
  "as nearly as floating point allows". With a height of 0.1020001 m, the program gives this answer.
- The program gave `outside_sample`. It lost all 767 cracks that were fitted in the top half step of
  that sample, and all 737 at 103 mm, but none at 100 or 101 mm. NOTES.md admits this, but neither the
  crack nor its grid point is outside, so I count it as a bug.

### For the owner to decide
These follow the rules as they're written, and could still mislead a lab.
1. **One burst of interference can be the two stray picks that fool a survey.** Sensors 0 to 3 each
   fire at 20 µs, and are picked at 288 by their neighbors and 325 opposite. The upper ring is dead,
   but a burst gives it four picks at 600 in sensor 0's shot. The survey is `ok` at 1,007 m/s along the
   axis, the figure that the ticket complained of. It's `ok` for a burst at any sample from 340 to 999.
2. **One late sensor can set a survey's speed.** Take a ring of eight at z = 50 mm and a sensor in each
   end cap, all firing, in rock of 5,000 m/s along and 4,000 across, with a sample of jitter. If one cap
   is 3 µs late, as it might be when loose, two speeds fit equally well. In 242 of 500 surveys the wrong
   one won, and was `ok` at about 3,730 m/s, from 72 of 90 paths. A crack with such a rival is
   `ambiguous`. Should a survey be?
3. **A long `noise_size` lets a hum hide arrivals.** On a hum of 30 deviations and 2,000 samples,
   arrivals of 20 deviations were `no_arrival` in none of 1,000 traces with a `noise_size` of 512, in
   48% at 768 and in 81% at 1,000. At 2,000, a hum of 10 deviations hid them all. README.md promises
   only the standard picker, but nothing warns a lab against setting this to its whole pre-trigger.
4. **Noise that wanders is picked.** Where each sample of noise has a correlation of 0.9 with the one
   before, 14% of traces of noise alone got a pick, and at 0.95, half did. So did 97% with a step of
   four deviations, and 91% with a hum of 30 deviations and 500 samples, as README.md warns.
5. **A grid's losses fall on the wall** (the open question in NOTES.md). A 1 mm grid lost 0.9% of all
   cracks, but 28% of those within 0.5 mm of the wall. One is picked at 285, 265, 303, 317, 228, 256, 299
   and 286, and is `ok` at (8.38, 23.54, 61.39) mm with no grid. A 10 mm grid lost 54% of all cracks.
6. **A burst with one pick just beyond it can still be a crack near the center.** Picks at 304, 302,
   302, 305, 309, 301, 310 and 313 are `ok` at (-1.6, 1.9, 48.1) mm. That happened to 0.5% of bursts on
   seven channels whose eighth pick was anywhere within 10 µs.

The gaps that the owner has already accepted are about as NOTES.md says: unrelated picks got a location
16% of the time with eight sensors, and with rings 2 mm apart, 40% of locations were over 15 mm off. One
case is worse than its figures suggest. With one ring of four working, and a stray pick on the other
within 30 µs of the crack, 34% of events were `ok`, and two thirds of those were over 15 mm off.
