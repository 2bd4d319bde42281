// Stands in for the lab's recorder: 16 sensors around a cylinder of 50 by 100 mm, at 10 MHz.
#ifndef RECORDER_H
#define RECORDER_H

#include "cracks.h"
#include <math.h>

enum { SENSORS = 16, TRACE_SIZE = 2048, EVENT_SIZE = SENSORS * TRACE_SIZE };

// Each crack happens this many seconds into its traces.
static const double crack_time = 40e-6;

// Puts the sensors in four staggered rings. The setup points to `sensors`, and doesn't copy them.
static inline cracks_Setup lab_setup(cracks_Vec3F64 sensors[SENSORS]) {
  for (int s = 0; s < SENSORS; s++) {
    int ring = s / 4;
    double angle = M_PI / 2 * s + M_PI / 4 * ring;
    sensors[s] = (cracks_Vec3F64){0.025 * cos(angle), 0.025 * sin(angle), 0.02 * (ring + 1)};
  }

  return (cracks_Setup){
      .radius = 0.025,
      .height = 0.1,
      .speed = 5000,
      .sensors = {sensors, SENSORS},
      .trace_size = TRACE_SIZE,
      .sample_interval = 1e-7,
      .max_timing_error = 0.3e-6,
      .picker = cracks_Picker_standard(),
  };
}

// Returns a number from 0 to 1, and the same ones in every run.
static inline double uniform(void) {
  static uint64_t state = 1;
  state = state * 6364136223846793005u + 1442695040888963407u;
  return (double)(state >> 11) / 0x1p53;
}

static inline double distance(cracks_Vec3F64 a, cracks_Vec3F64 b) {
  return hypot(hypot(a.x - b.x, a.y - b.y), a.z - b.z);
}

// Writes a millivolt of noise, and ringing at 500 kHz that starts at `arrival` seconds.
static inline void record_trace(const cracks_Setup *setup, double arrival, double volts,
                                float *trace) {
  for (int i = 0; i < TRACE_SIZE; i++) {
    double age = i * setup->sample_interval - arrival;
    double ringing = age > 0 ? volts * sin(2 * M_PI * 500e3 * age) * exp(-age / 15e-6) : 0;
    trace[i] = (float)(ringing + 0.002 * (uniform() + uniform() + uniform() - 1.5));
  }
}

// Writes each sensor's trace of a crack, which is fainter the further away the sensor is.
static inline void record_event(const cracks_Setup *setup, cracks_Vec3F64 crack, float *event) {
  for (int s = 0; s < SENSORS; s++) {
    double path = distance(crack, setup->sensors.data[s]);
    record_trace(setup, crack_time + path / setup->speed, 0.002 / (path + 0.005),
                 event + s * TRACE_SIZE);
  }
}

// The seconds that each sensor adds in the recordings below, as a lab would have calibrated them.
static const double lab_delays[SENSORS] = {[3] = 1.5e-6, [6] = -0.8e-6, [12] = 0.6e-6};

static inline double travel_time(cracks_Speeds speeds, cracks_Vec3F64 a, cracks_Vec3F64 b) {
  return hypot((a.z - b.z) / speeds.along, hypot(a.x - b.x, a.y - b.y) / speeds.across);
}

// Writes each sensor's trace of a sound that starts at `start` seconds, in rock with two speeds.
static inline void record_sound(const cracks_Setup *setup, cracks_Speeds speeds,
                                cracks_Vec3F64 from, double start, float *traces) {
  for (int s = 0; s < SENSORS; s++) {
    cracks_Vec3F64 to = setup->sensors.data[s];
    double arrival = start + travel_time(speeds, from, to) + lab_delays[s];
    record_trace(setup, arrival, 0.002 / (distance(from, to) + 0.005), traces + s * TRACE_SIZE);
  }
}

static inline void record_shot(const cracks_Setup *setup, cracks_Speeds speeds, cracks_Shot shot,
                               float *traces) {
  record_sound(setup, speeds, setup->sensors.data[shot.sensor], shot.time + lab_delays[shot.sensor],
               traces);
}

#endif
