// Makes recordings whose true answers are known, for the other tests.

import math { tau }
import random

pub fn noise(size: Size, seed: u64) -> List<F32> {
  var rng = random.new(seed)
  List.filled_by(size, _ => F32(rng.normal()))
}

// Adds a sensor's ringing, which starts at `onset`, has a period of 20 samples, and dies away.
pub fn add_ringing(edit trace: [F32], onset: F64, amplitude: F64) {
  for index in 0..trace.size {
    age = F64(index) - onset
    if age > 0.0 {
      trace[index] += F32(amplitude * (tau * age / 20.0).sin() * (-age / 150.0).exp())
    }
  }
}

// The seeds for a test that counts how often something goes right.
pub fn seeds(count: Size) -> List<u64> { List.filled_by(count, index => u64(index)) }
