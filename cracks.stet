// Locates cracks in a rock cylinder, from the waveforms of the sensors around it.

pub module
