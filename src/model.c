// A model of a galvanic oxygen cell, which answers the port in model.stet.
//
// The output is proportional to the oxygen's partial pressure, up to a limit. With age, drift lowers
// the whole line, and wear lowers the limit. So a worn cell reads true in air and flat in rich gas.
//
// The `units` of Millivolts are microvolts, and those of Percent are parts per million.
#include <stdlib.h>
#include "stet.h"

static const int64_t whole_ppm = 1000000;

// The oxygen in air at sea level, which is 20.9% of 1013 mbar.
static const int64_t sea_level_air_microbar = 209 * 1013;

struct Sensor {
  Traits traits;
  Condition condition;
  Standing standing;
};

static int64_t smaller(int64_t a, int64_t b) { return a < b ? a : b; }

static Sensor *model_Sensor_new(Traits traits) {
  Sensor *sensor = malloc(sizeof *sensor);
  if (!sensor) abort();
  *sensor = (Sensor){
    .traits = traits,
    .condition = {.limit = traits.limit},
    .standing = {.kind = Standing_uncalibrated},
  };
  return sensor;
}

static void model_free_Sensor(Sensor *self) { free(self); }

static void model_Sensor_age(Sensor *self, int64_t days) {
  Condition *now = &self->condition;
  now->age_days += days;

  // A cell can't lose more than it has left.
  now->drift.units += smaller(days * self->traits.drift_per_day.units, whole_ppm - now->drift.units);
  now->limit.units -= smaller(days * self->traits.wear_per_day.units, now->limit.units);
}

static void model_Sensor_set_limit(Sensor *self, Millivolts limit) { self->condition.limit = limit; }

static Condition model_Sensor_condition(Sensor *self) { return self->condition; }

static Standing model_Sensor_standing(Sensor *self) { return self->standing; }

static void model_Sensor_flag(Sensor *self, IntOrNone failed_pot) {
  self->standing = (Standing){.kind = Standing_flagged, .flagged = failed_pot};
}

static void model_Sensor_write_calibration(Sensor *self, Check calibration) {
  self->standing = (Standing){.kind = Standing_calibrated, .calibrated = calibration};
}

static void model_Sensor_withdraw_calibration(Sensor *self) {
  if (self->standing.kind == Standing_calibrated) {
    self->standing = (Standing){.kind = Standing_uncalibrated};
  }
}

static StetOutcome model_Sensor_measure(Sensor *self, int64_t oxygen, RatedRange rated,
                                        StetOutcome ok(Millivolts result)) {
  // The product can reach 10^20. Dividing just once keeps the output exact to the microvolt.
  int64_t remaining_ppm = whole_ppm - self->condition.drift.units;
  __int128 product = (__int128)self->traits.air_output.units * remaining_ppm * oxygen;
  int64_t on_the_line = (int64_t)(product / (sea_level_air_microbar * whole_ppm));

  Millivolts output = {smaller(on_the_line, self->condition.limit.units)};
  if (output.units < rated.low.units || output.units > rated.high.units) {
    return fail_with_OutOfRange((OutOfRange){output});
  }
  return ok(output);
}
