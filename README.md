# cracks

A library for C that locates cracks in a rock cylinder, from the waveforms of the sensors around it.
