// Follows a made-up test from shots to located cracks, while the load slows the rock.

#include "cracks.h"
#include "recorder.h"
#include <stdio.h>
#include <stdlib.h>

enum { SURVEYS = 4, SHOT_TRACES = SENSORS * SENSORS, EVENTS = 3, EVENT_TRACES = EVENTS * SENSORS };

// The truth, which only the recorder knows.
static cracks_Speeds rock_at(double clock_time) {
  return (cracks_Speeds){.along = 5300 - clock_time, .across = 5200 - 3 * clock_time};
}

static void give_up(cracks_BadArgument argument) {
  cracks_Str why = cracks_BadArgument_describe(argument);
  fprintf(stderr, "%.*s\n", (int)why.size, why.data);
  exit(1);
}

// Fires each sensor in turn, and measures the speeds.
static cracks_Measurement survey(const cracks_Setup *setup, double clock_time, bool has_crosstalk) {
  static float waveforms[SHOT_TRACES * TRACE_SIZE];
  cracks_Shot shots[SENSORS];
  for (int s = 0; s < SENSORS; s++) {
    shots[s] = (cracks_Shot){.sensor = s, .time = 20e-6};
    record_shot(setup, rock_at(clock_time), shots[s], waveforms + s * EVENT_SIZE);
  }

  if (has_crosstalk) {
    for (int t = 0; t < SHOT_TRACES; t++) {
      record_trace(setup, 22e-6, 0.05, waveforms + t * TRACE_SIZE);
    }
  }

  cracks_Pick picks[SHOT_TRACES];
  cracks_TimingError errors[SHOT_TRACES];
  cracks_MeasurementOrBadArgument result = cracks_measure_survey(
      setup, (cracks_F64Slice){lab_delays, SENSORS}, (cracks_ShotSlice){shots, SENSORS},
      (cracks_F32Slice){waveforms, SHOT_TRACES * TRACE_SIZE},
      (cracks_MutablePickSlice){picks, SHOT_TRACES},
      (cracks_MutableTimingErrorSlice){errors, SHOT_TRACES});

  if (result.kind == cracks_MeasurementOrBadArgument_failed) give_up(result.failed);
  return result.ok;
}

// The same place cracks three times, and the recorder loses the last one's clock time.
static void locate(const cracks_Setup *setup, cracks_SurveySlice surveys) {
  static float waveforms[EVENTS * EVENT_SIZE];
  double clock_times[EVENTS] = {100, 450, 500};
  for (int e = 0; e < EVENTS; e++) {
    record_sound(setup, rock_at(clock_times[e]), (cracks_Vec3F64){0.005, -0.010, 0.060}, crack_time,
                 waveforms + e * EVENT_SIZE);
  }
  clock_times[2] = NAN;

  cracks_Pick picks[EVENT_TRACES];
  cracks_TimingError errors[EVENT_TRACES];
  cracks_Location locations[EVENTS];
  cracks_Speeds speeds[EVENTS];
  cracks_NothingOrBadArgument result = cracks_process_with_surveys(
      setup, (cracks_F64Slice){lab_delays, SENSORS}, surveys,
      (cracks_F64Slice){clock_times, EVENTS}, (cracks_F32Slice){waveforms, EVENTS * EVENT_SIZE},
      (cracks_MutablePickSlice){picks, EVENT_TRACES},
      (cracks_MutableTimingErrorSlice){errors, EVENT_TRACES},
      (cracks_MutableLocationSlice){locations, EVENTS},
      (cracks_MutableSpeedsSlice){speeds, EVENTS});

  if (result.kind == cracks_NothingOrBadArgument_failed) give_up(result.failed);

  for (int e = 0; e < EVENTS; e++) {
    if (locations[e].status != cracks_Status_ok) {
      cracks_Str why = cracks_Status_describe(locations[e].status);
      printf("event %d: no location: %.*s\n", e, (int)why.size, why.data);
      continue;
    }

    cracks_Vec3F64 at = locations[e].position;
    printf("event %d: (%.1f, %.1f, %.1f) mm, by %.0f m/s along and %.0f across\n", e, at.x * 1e3,
           at.y * 1e3, at.z * 1e3, speeds[e].along, speeds[e].across);
  }
}

int main(void) {
  cracks_Vec3F64 sensors[SENSORS];
  cracks_Setup setup = lab_setup(sensors);

  cracks_Survey surveys[SURVEYS];
  size_t count = 0;
  for (int i = 0; i < SURVEYS; i++) {
    double clock_time = 200 * i;
    cracks_Measurement found = survey(&setup, clock_time, i == 2);

    // A refused survey's speeds are NaN, so it has to be left out of the list.
    if (found.status != cracks_Status_ok) {
      cracks_Str why = cracks_Status_describe_survey(found.status);
      printf("survey at %.0f s: no speeds: %.*s\n", clock_time, (int)why.size, why.data);
      continue;
    }

    printf("survey at %.0f s: %.0f m/s along and %.0f across, from %d paths\n", clock_time,
           found.speeds.along, found.speeds.across, (int)found.paths_used);
    surveys[count++] = (cracks_Survey){.time = clock_time, .speeds = found.speeds};
  }

  locate(&setup, (cracks_SurveySlice){surveys, count});
  return 0;
}
