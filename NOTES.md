# Notes

## Open questions about the spec
- **What does the recorder deliver?** The spec gives no format. I chose floats, which hold volts and
  ADC counts alike, with all of an event's traces starting at the same instant.
- **Are five agreeing sensors always enough?** The spec only says that fewer never are. Among a dozen
  wrong picks, some five will often agree by chance, so more than half of the picks must agree too.
- **What about a crack on the surface?** Timing noise can put its best fit just outside. It's then
  refused, and not moved onto the surface, so cracks near the surface are undercounted.

## What must always hold
1. No location is reported from fewer than five usable sensors.
2. No location is reported outside the sample.
3. Every pick is a valid sample index, or is marked absent with a reason.
4. One bad event never changes the results for any other.
5. No waveform, however broken, crashes or hangs the program that keeps the recorder.
6. A sensor that's counted as used has a pick, and that pick agrees with the reported location.
