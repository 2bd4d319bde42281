// Tests the built library as the lab's program would use it. The argument is how many events to
// put in the batch.

#include "cracks.h"
#include "recorder.h"
#include <assert.h>
#include <pthread.h>
#include <stdio.h>
#include <stdlib.h>
#include <string.h>
#include <time.h>

// A lab's program may have saved these numbers.
static_assert(cracks_BadArgument_radius == 0, "renumbered");
static_assert(cracks_BadArgument_height == 1, "renumbered");
static_assert(cracks_BadArgument_speed == 2, "renumbered");
static_assert(cracks_BadArgument_sensors == 3, "renumbered");
static_assert(cracks_BadArgument_trace_size == 4, "renumbered");
static_assert(cracks_BadArgument_sample_interval == 5, "renumbered");
static_assert(cracks_BadArgument_max_timing_error == 6, "renumbered");
static_assert(cracks_BadArgument_picker == 7, "renumbered");
static_assert(cracks_BadArgument_picks == 8, "renumbered");
static_assert(cracks_BadArgument_timing_errors == 9, "renumbered");
static_assert(cracks_BadArgument_waveforms == 10, "renumbered");
static_assert(cracks_BadArgument_delays == 11, "renumbered");
static_assert(cracks_BadArgument_surveys == 12, "renumbered");
static_assert(cracks_BadArgument_clock_times == 13, "renumbered");
static_assert(cracks_BadArgument_speeds == 14, "renumbered");
static_assert(cracks_BadArgument_shots == 15, "renumbered");
static_assert(cracks_BadArgument_grid_step == 16, "renumbered");

enum { THREADS = 4 };

static cracks_Vec3F64 sensors[SENSORS];
static cracks_Setup setup;

typedef struct {
  size_t events;
  const float *waveforms;
  cracks_Pick *picks;
  cracks_TimingError *errors;
  cracks_Location *locations;
} Batch;

// The library has to accept arrays that were never initialized.
static void *allocate_garbage(size_t size) {
  void *memory = malloc(size);
  assert(memory);
  return memset(memory, 0xA5, size);
}

static Batch new_batch(const float *waveforms, size_t events) {
  return (Batch){events, waveforms, allocate_garbage(events * SENSORS * sizeof(cracks_Pick)),
                 allocate_garbage(events * SENSORS * sizeof(cracks_TimingError)),
                 allocate_garbage(events * sizeof(cracks_Location))};
}

static void free_batch(Batch batch) {
  free(batch.picks);
  free(batch.errors);
  free(batch.locations);
}

static Batch part_of(Batch batch, size_t from, size_t to) {
  return (Batch){to - from, batch.waveforms + from * EVENT_SIZE, batch.picks + from * SENSORS,
                 batch.errors + from * SENSORS, batch.locations + from};
}

static cracks_NothingOrBadArgument process_with(cracks_Setup used, Batch batch) {
  size_t traces = batch.events * SENSORS;
  return cracks_process(&used, (cracks_F32Slice){batch.waveforms, traces * TRACE_SIZE},
                        (cracks_MutablePickSlice){batch.picks, traces},
                        (cracks_MutableTimingErrorSlice){batch.errors, traces},
                        (cracks_MutableLocationSlice){batch.locations, batch.events});
}

static void *process(void *batch) {
  cracks_NothingOrBadArgument result = process_with(setup, *(Batch *)batch);
  assert(result.kind == cracks_NothingOrBadArgument_ok);
  return NULL;
}

// Compares bit for bit, and a field at a time, since the records have padding.
#define SAME(a, b, field) (memcmp(&(a).field, &(b).field, sizeof(a).field) == 0)

static void expect_same_event(Batch a, Batch b, size_t event) {
  cracks_Location p = a.locations[event], q = b.locations[event];
  assert(SAME(p, q, status) && SAME(p, q, position) && SAME(p, q, time));
  assert(SAME(p, q, rms_error) && SAME(p, q, sensors_used));
  for (size_t i = event * SENSORS; i < (event + 1) * SENSORS; i++) {
    assert(SAME(a.picks[i], b.picks[i], status) && SAME(a.picks[i], b.picks[i], index));
    assert(SAME(a.errors[i], b.errors[i], seconds) && SAME(a.errors[i], b.errors[i], is_used));
  }
}

// Checks the spec's rules about one event, which hold whatever its waveforms are.
static void expect_rules_kept(Batch batch, size_t event) {
  cracks_Location location = batch.locations[event];
  int used = 0;
  for (int s = 0; s < SENSORS; s++) {
    cracks_Pick pick = batch.picks[event * SENSORS + s];
    if (pick.status == cracks_Status_ok) {
      assert(0 <= pick.index && pick.index < TRACE_SIZE);
    } else {
      assert(pick.index == -1 && pick.status <= cracks_Status_no_arrival);
    }

    if (!batch.errors[event * SENSORS + s].is_used) continue;
    double arrival = location.time + distance(location.position, sensors[s]) / setup.speed;
    assert(fabs(pick.index * setup.sample_interval - arrival) <= setup.max_timing_error + 1e-15);
    used++;
  }

  assert(location.sensors_used == used);
  cracks_Vec3F64 at = location.position;
  if (location.status == cracks_Status_ok) {
    assert(used >= 5 && hypot(at.x, at.y) <= setup.radius && 0 <= at.z && at.z <= setup.height);
  } else {
    assert(used == 0 && isnan(at.x) && isnan(at.y) && isnan(at.z));
  }
}

// Records a crack that's at least 2 mm inside the sample. Up to four sensors hear something else.
static cracks_Vec3F64 record_crack(float *event) {
  double radius = 0.023 * sqrt(uniform()), angle = 2 * M_PI * uniform();
  cracks_Vec3F64 crack = {radius * cos(angle), radius * sin(angle), 0.002 + 0.096 * uniform()};
  record_event(&setup, crack, event);
  for (int wrong = (int)(5 * uniform()); wrong > 0; wrong--) {
    float *trace = event + (int)(SENSORS * uniform()) * TRACE_SIZE;
    record_trace(&setup, 20e-6 + 60e-6 * uniform(), 0.05, trace);
  }

  return crack;
}

static void spoil(float *event, size_t kind) {
  for (int s = 0; s < SENSORS; s++) {
    float *trace = event + s * TRACE_SIZE;
    if (kind == 0) {
      for (size_t i = 0; i < TRACE_SIZE * sizeof(float); i++) {
        ((unsigned char *)trace)[i] = (unsigned char)(256 * uniform());
      }
    } else if (kind == 1) {
      record_trace(&setup, 20e-6 + 30e-6 * uniform(), 3e38, trace);
    } else {
      for (int i = 0; i < TRACE_SIZE; i++) trace[i] = i < 1000 ? 0 : INFINITY;
    }
  }
}

static void test_accuracy(Batch batch, const cracks_Vec3F64 *cracks) {
  size_t located = 0;
  double total = 0, worst = 0;
  for (size_t e = 0; e < batch.events; e++) {
    expect_rules_kept(batch, e);
    if (batch.locations[e].status != cracks_Status_ok) continue;
    double miss = distance(batch.locations[e].position, cracks[e]);
    located++;
    total += miss;
    worst = fmax(worst, miss);
  }

  printf("located %zu of %zu, off by %.2f mm on average and %.2f mm at worst\n", located,
         batch.events, total / located * 1e3, worst * 1e3);
  assert(located >= batch.events * 0.99 && total / located < 0.0005 && worst < 0.005);
}

static void test_threads(Batch whole) {
  Batch split = new_batch(whole.waveforms, whole.events), parts[THREADS];
  pthread_t threads[THREADS];
  for (size_t t = 0; t < THREADS; t++) {
    parts[t] = part_of(split, whole.events * t / THREADS, whole.events * (t + 1) / THREADS);
    int error = pthread_create(&threads[t], NULL, process, &parts[t]);
    assert(error == 0);
  }

  for (size_t t = 0; t < THREADS; t++) pthread_join(threads[t], NULL);
  for (size_t e = 0; e < whole.events; e++) expect_same_event(whole, split, e);
  free_batch(split);
}

static void test_bad_setup(Batch batch) {
  cracks_Setup bad = setup;
  bad.trace_size = -1;
  cracks_NothingOrBadArgument result = process_with(bad, batch);
  assert(result.kind == cracks_NothingOrBadArgument_failed);
  assert(result.failed == cracks_BadArgument_trace_size);

  bad = setup;
  bad.grid_step = -0.001;
  result = process_with(bad, batch);
  assert(result.kind == cracks_NothingOrBadArgument_failed);
  assert(result.failed == cracks_BadArgument_grid_step);
}

typedef struct {
  Batch batch;
  cracks_Speeds speeds;
  const double *delays;
} SurveyedBatch;

// Locates a batch between two surveys of the same speeds.
static void *process_surveyed(void *argument) {
  SurveyedBatch job = *(SurveyedBatch *)argument;
  size_t events = job.batch.events, traces = events * SENSORS;
  cracks_Survey surveys[] = {{1, job.speeds}, {700, job.speeds}};
  double *clock_times = allocate_garbage(events * sizeof *clock_times);
  cracks_Speeds *speeds = allocate_garbage(events * sizeof *speeds);
  for (size_t e = 0; e < events; e++) clock_times[e] = e;

  cracks_NothingOrBadArgument result = cracks_process_with_surveys(
      &setup, (cracks_F64Slice){job.delays, SENSORS}, (cracks_SurveySlice){surveys, 2},
      (cracks_F64Slice){clock_times, events},
      (cracks_F32Slice){job.batch.waveforms, traces * TRACE_SIZE},
      (cracks_MutablePickSlice){job.batch.picks, traces},
      (cracks_MutableTimingErrorSlice){job.batch.errors, traces},
      (cracks_MutableLocationSlice){job.batch.locations, events},
      (cracks_MutableSpeedsSlice){speeds, events});

  assert(result.kind == cracks_NothingOrBadArgument_ok);
  for (size_t e = 0; e < events; e++) {
    assert(SAME(speeds[e], job.speeds, along) && SAME(speeds[e], job.speeds, across));
  }

  free(clock_times);
  free(speeds);
  return NULL;
}

// With one speed and no delays, surveys give the answers of cracks_process, even on several threads.
static void test_uniform_surveys(Batch whole) {
  static const double no_delays[SENSORS];
  Batch split = new_batch(whole.waveforms, whole.events);
  SurveyedBatch parts[THREADS];
  pthread_t threads[THREADS];
  for (size_t t = 0; t < THREADS; t++) {
    Batch part = part_of(split, whole.events * t / THREADS, whole.events * (t + 1) / THREADS);
    parts[t] = (SurveyedBatch){part, {setup.speed, setup.speed}, no_delays};
    int error = pthread_create(&threads[t], NULL, process_surveyed, &parts[t]);
    assert(error == 0);
  }

  for (size_t t = 0; t < THREADS; t++) pthread_join(threads[t], NULL);
  for (size_t e = 0; e < whole.events; e++) expect_same_event(whole, split, e);
  free_batch(split);
}

// Compares both locating calls on a grid with the answers that were fitted without one.
static void test_grid(Batch fitted, double step) {
  Batch gridded = new_batch(fitted.waveforms, fitted.events);
  setup.grid_step = step;
  process(&gridded);
  test_uniform_surveys(gridded);
  setup.grid_step = 0;

  size_t outside = 0, inconsistent = 0;
  for (size_t e = 0; e < fitted.events; e++) {
    expect_rules_kept(gridded, e);
    for (size_t i = e * SENSORS; i < (e + 1) * SENSORS; i++) {
      assert(SAME(fitted.picks[i], gridded.picks[i], index));
    }

    cracks_Location before = fitted.locations[e], after = gridded.locations[e];
    if (before.status != cracks_Status_ok) {
      expect_same_event(fitted, gridded, e);
      continue;
    }

    cracks_Vec3F64 at = before.position;
    at = (cracks_Vec3F64){round(at.x / step) * step, round(at.y / step) * step,
                          round(at.z / step) * step};
    if (after.status == cracks_Status_ok) {
      assert(distance(after.position, at) == 0 && SAME(before, after, time));
    } else if (after.status == cracks_Status_outside_sample) {
      assert(hypot(at.x, at.y) > setup.radius || at.z > setup.height);
      outside++;
    } else {
      assert(after.status == cracks_Status_inconsistent);
      inconsistent++;
    }
  }

  printf("a grid of %g mm lost %zu outside the sample and %zu as inconsistent\n", step * 1e3,
         outside, inconsistent);
  assert(outside + inconsistent <= fitted.events * 0.01);
  free_batch(gridded);
}

// Measures a survey with a shot for each of the batch's events, and overwrites their waveforms.
static void test_long_survey(Batch batch, float *waveforms) {
  size_t traces = batch.events * SENSORS;
  cracks_Shot *shots = allocate_garbage(batch.events * sizeof *shots);
  for (size_t i = 0; i < batch.events; i++) {
    float *shot = waveforms + i * EVENT_SIZE;
    shots[i] = (cracks_Shot){i % SENSORS, 20e-6 + 20e-6 * uniform()};
    record_shot(&setup, (cracks_Speeds){5000, 3500}, shots[i], shot);

    // The next sensor hears something else.
    record_trace(&setup, 80e-6 + 60e-6 * uniform(), 0.05, shot + (i + 1) % SENSORS * TRACE_SIZE);
  }

  clock_t start = clock();
  cracks_MeasurementOrBadArgument result = cracks_measure_survey(
      &setup, (cracks_F64Slice){lab_delays, SENSORS}, (cracks_ShotSlice){shots, batch.events},
      (cracks_F32Slice){waveforms, traces * TRACE_SIZE},
      (cracks_MutablePickSlice){batch.picks, traces},
      (cracks_MutableTimingErrorSlice){batch.errors, traces});
  printf("%.0f us a shot\n", 1e6 * (clock() - start) / CLOCKS_PER_SEC / batch.events);

  assert(result.kind == cracks_MeasurementOrBadArgument_ok);
  int64_t agreeing = 0;
  for (size_t t = 0; t < traces; t++) {
    cracks_Shot shot = shots[t / SENSORS];
    int s = t % SENSORS;
    double arrival = shot.time + lab_delays[shot.sensor] + lab_delays[s] +
                     travel_time(result.ok.speeds, sensors[shot.sensor], sensors[s]);
    double error = batch.picks[t].index * setup.sample_interval - arrival;
    bool agrees = s != shot.sensor && fabs(error) <= setup.max_timing_error;
    assert(batch.errors[t].is_used == agrees);
    agreeing += agrees;
  }

  // Noise puts a few picks in 10,000 more than the limit's three samples off.
  assert(result.ok.paths_used == agreeing && agreeing >= 0.999 * batch.events * (SENSORS - 2));
  assert(fabs(result.ok.speeds.along - 5000) < 50 && fabs(result.ok.speeds.across - 3500) < 35);
  free(shots);
}

// Spoils every other event, so this has to come after the tests that need them.
static void test_bad_events(Batch clean, float *waveforms) {
  for (size_t e = 0; e < clean.events; e += 2) spoil(waveforms + e * EVENT_SIZE, e % 3);
  Batch spoiled = new_batch(waveforms, clean.events);
  process(&spoiled);
  for (size_t e = 0; e < clean.events; e++) expect_rules_kept(spoiled, e);
  for (size_t e = 1; e < clean.events; e += 2) expect_same_event(clean, spoiled, e);
  test_uniform_surveys(spoiled);
  free_batch(spoiled);
}

int main(int argc, char **argv) {
  assert(argc == 2);
  size_t events = strtoul(argv[1], NULL, 10);
  setup = lab_setup(sensors);
  float *waveforms = allocate_garbage(events * EVENT_SIZE * sizeof(float));
  cracks_Vec3F64 *cracks = allocate_garbage(events * sizeof *cracks);
  for (size_t e = 0; e < events; e++) cracks[e] = record_crack(waveforms + e * EVENT_SIZE);

  Batch batch = new_batch(waveforms, events);
  clock_t start = clock();
  process(&batch);
  printf("%.0f us an event\n", 1e6 * (clock() - start) / CLOCKS_PER_SEC / events);

  test_accuracy(batch, cracks);
  test_threads(batch);
  test_bad_setup(batch);
  test_grid(batch, 0.001);
  test_bad_events(batch, waveforms);
  test_long_survey(batch, waveforms);

  free_batch(batch);
  free(cracks);
  free(waveforms);
  return 0;
}
