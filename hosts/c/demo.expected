event 0: (5.2, -10.0, 60.0) mm at 40.0 us, from 16 sensors, rms error 0.02 us
event 1: (-12.0, 4.1, 35.0) mm at 40.1 us, from 14 sensors, rms error 0.02 us
  sensor 2: no pick: the trace never changes
  sensor 9: dropped: its pick at sample 701 is off by +24.3 us
event 2: no location: the source is outside the sample
event 3: no location: fewer than five sensors have a pick
