// Locates four made-up events, and prints what the library says of each.

#include "cracks.h"
#include "recorder.h"
#include <stdio.h>
#include <string.h>

enum { EVENTS = 4, TRACES = EVENTS * SENSORS };

static float waveforms[EVENTS][SENSORS][TRACE_SIZE];

static void record(const cracks_Setup *setup) {
  // A clean crack.
  record_event(setup, (cracks_Vec3F64){0.005, -0.010, 0.060}, waveforms[0][0]);

  // A crack during which sensor 2 is dead, and sensor 9 hears something else.
  record_event(setup, (cracks_Vec3F64){-0.012, 0.004, 0.035}, waveforms[1][0]);
  memset(waveforms[1][2], 0, sizeof waveforms[1][2]);
  record_trace(setup, 70e-6, 0.05, waveforms[1][9]);

  // A click in the press, 15 mm above the sample.
  record_event(setup, (cracks_Vec3F64){0, 0, 0.115}, waveforms[2][0]);

  // A false trigger.
  for (int s = 0; s < SENSORS; s++) record_trace(setup, 0, 0, waveforms[3][s]);
}

static void print_event(int event, const cracks_Location *location, const cracks_Pick *picks,
                        const cracks_TimingError *errors) {
  if (location->status != cracks_Status_ok) {
    cracks_Str why = cracks_Status_describe(location->status);
    printf("event %d: no location: %.*s\n", event, (int)why.size, why.data);
    return;
  }

  cracks_Vec3F64 at = location->position;
  printf("event %d: (%.1f, %.1f, %.1f) mm at %.1f us, from %d sensors, rms error %.2f us\n", event,
         at.x * 1e3, at.y * 1e3, at.z * 1e3, location->time * 1e6, (int)location->sensors_used,
         location->rms_error * 1e6);

  for (int s = 0; s < SENSORS; s++) {
    if (picks[s].status != cracks_Status_ok) {
      cracks_Str why = cracks_Status_describe(picks[s].status);
      printf("  sensor %d: no pick: %.*s\n", s, (int)why.size, why.data);
    } else if (!errors[s].is_used) {
      printf("  sensor %d: dropped: its pick at sample %d is off by %+.1f us\n", s,
             (int)picks[s].index, errors[s].seconds * 1e6);
    }
  }
}

int main(void) {
  cracks_Vec3F64 sensors[SENSORS];
  cracks_Setup setup = lab_setup(sensors);
  record(&setup);

  cracks_Pick picks[TRACES];
  cracks_TimingError errors[TRACES];
  cracks_Location locations[EVENTS];
  cracks_NothingOrBadArgument result = cracks_process(
      &setup, (cracks_F32Slice){waveforms[0][0], TRACES * TRACE_SIZE},
      (cracks_MutablePickSlice){picks, TRACES}, (cracks_MutableTimingErrorSlice){errors, TRACES},
      (cracks_MutableLocationSlice){locations, EVENTS});

  if (result.kind == cracks_NothingOrBadArgument_failed) {
    cracks_Str why = cracks_BadArgument_describe(result.failed);
    fprintf(stderr, "%.*s\n", (int)why.size, why.data);
    return 1;
  }

  for (int e = 0; e < EVENTS; e++) {
    print_event(e, &locations[e], picks + e * SENSORS, errors + e * SENSORS);
  }

  return 0;
}
