// Tests the library as a C program sees it, with streams of real length.
#include <math.h>
#include <stdio.h>
#include <stdlib.h>
#include <string.h>

#include "expect.h"
#include "survey.h"

enum { HOUR_MS = 3600000, DAY_MS = 24 * HOUR_MS };

// A field program may have stored these numbers.
_Static_assert(survey_Reason_incomplete == 0 && survey_Reason_low_quality == 1 &&
               survey_Reason_few_satellites == 2 && survey_Reason_poor_geometry == 3 &&
               survey_Reason_large_error == 4 && survey_Reason_gap == 5 &&
               survey_Reason_moved == 6 && survey_Reason_doubtful_satellites == 7 &&
               survey_Reason_new_target == 8 && survey_Reason_coarse_position == 9,
               "a reason's number has changed");
_Static_assert(survey_Event_fix == 0 && survey_Event_incomplete == 1 && survey_Event_restart == 2 &&
               survey_Event_point == 3 && survey_Event_guide == 4 && survey_Event_stake == 5,
               "an event's number has changed");

// An assembler, and a tally of the events that it has given.
typedef struct {
  survey_Assembler assembler;
  long fixes, restarts, points, guides, stakes;
  survey_Point last_point;
  survey_Stake last_stake;
} Rover;

static void start(Rover *rover, int64_t interval_ms, int64_t hold_ms) {
  survey_Settings settings = survey_default_settings();
  settings.receiver.interval_ms = interval_ms;
  settings.limits.hold_ms = hold_ms;
  *rover = (Rover){0};
  survey_Assembler_new(&settings, &rover->assembler);
}

static void tally(Rover *rover, survey_EventList events) {
  for (size_t i = 0; i < events.size; i++) {
    rover->fixes += events.data[i].kind == survey_Event_fix;
    rover->restarts += events.data[i].kind == survey_Event_restart;
    if (events.data[i].kind == survey_Event_point) {
      rover->points++;
      rover->last_point = events.data[i].point;
    }
    rover->guides += events.data[i].kind == survey_Event_guide;
    if (events.data[i].kind == survey_Event_stake) {
      rover->stakes++;
      rover->last_stake = events.data[i].stake;
    }
  }
  survey_drop_EventList(&events);
}

static void push(Rover *rover, const void *bytes, size_t size) {
  tally(rover, survey_Assembler_push(&rover->assembler, (survey_Bytes){bytes, size}));
}

static void finish(Rover *rover) {
  tally(rover, survey_Assembler_finish(&rover->assembler));
  survey_drop_Assembler(&rover->assembler);
}

static void push_sentence(Rover *rover, const char *body) {
  unsigned checksum = 0;
  for (const char *at = body; *at; at++) checksum ^= (unsigned char)*at;
  char line[256];
  push(rover, line, (size_t)snprintf(line, sizeof line, "$%s*%02X\r\n", body, checksum));
}

// An instant that isn't full is a GGA alone.
static void push_reports(Rover *rover, int64_t elapsed_ms, int altitude_mm, bool is_full) {
  int ms = (int)(elapsed_ms % DAY_MS);
  char time[32], body[200];
  snprintf(time, sizeof time, "%02d%02d%02d.%03d", ms / HOUR_MS, ms / 60000 % 60,
           ms / 1000 % 60, ms % 1000);
  snprintf(body, sizeof body,
           "GNGGA,%s,3345.00000,S,15115.00000,E,4,12,0.6,%d.%03d,M,22.1,M,1.0,0000",
           time, altitude_mm / 1000, altitude_mm % 1000);
  push_sentence(rover, body);
  if (!is_full) return;
  push_sentence(rover, "GNGSA,A,3,02,05,12,15,18,,,,,,,,1.1,0.6,0.9,1");
  snprintf(body, sizeof body, "GNGST,%s,9,,,,0.008,0.008,0.012", time);
  push_sentence(rover, body);
}

static void push_instant(Rover *rover, int64_t elapsed_ms, int altitude_mm) {
  push_reports(rover, elapsed_ms, altitude_mm, true);
}

static void test_the_longest_hold_across_midnight(void) {
  Rover rover;
  start(&rover, 50, 12 * HOUR_MS);
  for (int64_t ms = 18 * HOUR_MS; ms < 42 * HOUR_MS; ms += 50) {
    push_instant(&rover, ms, ms % 100 ? 20005 : 19995);
  }
  EXPECT(survey_Assembler_held_ms(&rover.assembler) == 12 * HOUR_MS);
  finish(&rover);

  survey_Point point = rover.last_point;
  EXPECT(rover.fixes == 1728000 && rover.restarts == 0 && rover.points == 1);
  EXPECT(rover.guides == 0 && rover.stakes == 0);
  EXPECT(point.fix_count == 864001 && point.duration_ms == 12 * HOUR_MS);
  EXPECT(point.start_ms == 18 * HOUR_MS && point.end_ms == 6 * HOUR_MS);
  EXPECT(point.place.latitude_ndeg == -33750000000 && point.place.longitude_ndeg == 151250000000);
  EXPECT(point.place.altitude_mm == 20000);
  EXPECT(point.spread.north_mm == 0 && fabs(point.spread.up_mm - 5) < 1e-4);
}

// The noise is the same everywhere, unlike rand()'s. That matters because one false header in
// 65,536 has a matching checksum by chance, and is then a block. noise.tests has that case.
static void test_heavy_noise_costs_no_fix(void) {
  // The second kind is the slowest to read, with a false header of the largest size every 6 bytes.
  static uint8_t random_bytes[1 << 20], false_headers[6 << 13];
  uint64_t state = 1;
  for (size_t i = 0; i < sizeof random_bytes; i++) {
    state = state * 6364136223846793005u + 1442695040888963407u;
    random_bytes[i] = (uint8_t)(state >> 56);
  }
  for (size_t i = 0; i < sizeof false_headers; i += 6) {
    memcpy(false_headers + i, "\xB5\x62\x02\x15\x00\x20", 6);
  }

  Rover rover;
  start(&rover, 1000, 19000);
  for (int second = 0; second < 20; second++) {
    push(&rover, random_bytes, sizeof random_bytes);
    push(&rover, false_headers, sizeof false_headers);
    push(&rover, NULL, 0);
    push_instant(&rover, second * 1000, 20000);
  }
  finish(&rover);
  EXPECT(rover.fixes == 20 && rover.restarts == 0 && rover.last_point.fix_count == 20);
}

// A program that replays a log may push all of it at once.
static void test_a_whole_log_in_one_push(void) {
  enum { COPIES = 10000 };
  static char sample[1 << 13];
  FILE *file = fopen("hosts/c/sample.nmea", "rb");
  EXPECT(file);
  size_t size = fread(sample, 1, sizeof sample, file);
  EXPECT(feof(file) && fclose(file) == 0);

  char *log = malloc(size * COPIES);
  EXPECT(log);
  for (size_t i = 0; i < COPIES; i++) memcpy(log + i * size, sample, size);

  Rover rover;
  start(&rover, 1000, 5000);
  push(&rover, log, size * COPIES);
  free(log);
  finish(&rover);
  EXPECT(rover.fixes == 12 * COPIES && rover.restarts == 3 * COPIES && rover.points == COPIES);
  EXPECT(rover.last_point.fix_count == 6);
}

static void test_two_assemblers_are_independent(void) {
  Rover still, walking;
  start(&still, 1000, 5000);
  start(&walking, 1000, 5000);
  for (int second = 0; second < 10; second++) {
    push_instant(&still, second * 1000, 20000);
    push_instant(&walking, second * 1000, 20000 + second * 100);
  }
  finish(&still);
  finish(&walking);
  EXPECT(still.points == 1 && still.restarts == 0);
  EXPECT(walking.points == 0 && walking.restarts == 9);
}

static void test_a_negative_limit_is_refused(void) {
  survey_Settings settings = survey_default_settings();
  settings.limits.max_horizontal_move_mm = -1;
  survey_Assembler assembler;
  EXPECT(survey_try_Assembler_new(NULL, &settings, &assembler) != survey_RETURNED);
}

static void test_the_largest_payload_is_from_0_to_8192(void) {
  const int64_t sizes[] = {INT64_MIN, -1, 0, 8192, 8193, 65536, INT64_MAX};
  for (size_t i = 0; i < sizeof sizes / sizeof *sizes; i++) {
    survey_Settings settings = survey_default_settings();
    settings.receiver.max_payload_bytes = sizes[i];
    survey_Assembler assembler;
    bool is_accepted = survey_try_Assembler_new(NULL, &settings, &assembler) == survey_RETURNED;
    EXPECT(is_accepted == (sizes[i] == 0 || sizes[i] == 8192));
    if (is_accepted) survey_drop_Assembler(&assembler);
  }
}

static void test_the_gst_interval_is_from_1_to_60000(void) {
  const int64_t times[] = {INT64_MIN, -1, 0, 1, 60000, 60001, INT64_MAX};
  for (size_t i = 0; i < sizeof times / sizeof *times; i++) {
    survey_Settings settings = survey_default_settings();
    settings.receiver.gst_interval_ms.is_some = true;
    settings.receiver.gst_interval_ms.value = times[i];
    survey_Assembler assembler;
    bool is_accepted = survey_try_Assembler_new(NULL, &settings, &assembler) == survey_RETURNED;
    EXPECT(is_accepted == (times[i] == 1 || times[i] == 60000));
    if (is_accepted) survey_drop_Assembler(&assembler);
  }
}

static void test_the_longest_hold_with_a_gst_once_a_minute(void) {
  survey_Settings settings = survey_default_settings();
  settings.receiver.interval_ms = 50;
  settings.receiver.gst_interval_ms.is_some = true;
  settings.receiver.gst_interval_ms.value = 60000;
  settings.limits.hold_ms = 12 * HOUR_MS;
  Rover rover = {0};
  survey_Assembler_new(&settings, &rover.assembler);
  for (int64_t ms = 18 * HOUR_MS; ms < 42 * HOUR_MS; ms += 50) {
    push_reports(&rover, ms, ms % 60000 ? 20030 : 20000, ms % 60000 == 0);
  }
  finish(&rover);

  survey_Point point = rover.last_point;
  EXPECT(rover.fixes == 1440 && rover.restarts == 0 && rover.points == 1);
  EXPECT(point.fix_count == 721 && point.duration_ms == 12 * HOUR_MS);
  EXPECT(point.place.altitude_mm == 20000 && point.spread.up_mm == 0);
}

// The target is right under an antenna that's at 20 m.
static survey_NothingOrRefusal set_target(Rover *rover, int64_t number) {
  survey_Target target = {
    .number = number, .latitude_ndeg = -33750000000, .longitude_ndeg = 151250000000,
    .elevation_mm = {.is_some = true, .value = 18000}, .pole_mm = 2000,
    .horizontal_tolerance_mm = 1, .vertical_tolerance_mm = 1,
  };
  return survey_Assembler_set_target(&rover->assembler, &target);
}

// This needs no `try_`, since a crew may mistype a target at any time.
static void test_a_refused_target_costs_nothing(void) {
  Rover rover;
  start(&rover, 1000, 5000);
  EXPECT(set_target(&rover, 7).kind == survey_NothingOrRefusal_ok);
  for (int second = 0; second < 6; second++) {
    survey_NothingOrRefusal set = set_target(&rover, second % 2 ? INT64_MIN : 1000000000);
    EXPECT(set.kind == survey_NothingOrRefusal_failed && set.failed == survey_Refusal_number);
    push_instant(&rover, second * 1000, 20000);
  }
  finish(&rover);
  EXPECT(rover.restarts == 0 && rover.stakes == 1 && rover.last_stake.target_number == 7);
}

static void test_a_day_with_a_new_target_every_minute(void) {
  Rover rover;
  start(&rover, 50, 5000);
  for (int64_t ms = 0; ms < DAY_MS; ms += 50) {
    if (ms % 60000 == 0) EXPECT(set_target(&rover, ms / 60000).kind == survey_NothingOrRefusal_ok);
    push_instant(&rover, ms, ms % 100 ? 20005 : 19995);
  }
  finish(&rover);
  EXPECT(rover.guides == 1728000 && rover.restarts == 1439 && rover.stakes == 1440);
  EXPECT(rover.last_stake.target_number == 1439 && rover.last_stake.tip.elevation_mm == 18000);
  EXPECT(rover.last_stake.verdict == survey_StakeVerdict_on_target);
}

// This keeps as many changes waiting as there can be.
static void test_a_change_at_every_byte_that_is_held_back(void) {
  enum { SIZE = 6 << 13 };
  Rover rover;
  start(&rover, 1000, 5000);
  for (int at = 0; at < SIZE; at++) {
    push(&rover, &"\xB5\x62\x02\x15\x00\x20"[at % 6], 1);
    survey_Assembler_clear_target(&rover.assembler);
    EXPECT(set_target(&rover, at + 1).kind == survey_NothingOrRefusal_ok);
  }
  for (int second = 0; second < 6; second++) push_instant(&rover, second * 1000, 20000);
  survey_Assembler_clear_target(&rover.assembler);
  finish(&rover);
  EXPECT(rover.restarts == 0 && rover.stakes == 1 && rover.last_stake.target_number == SIZE);
}

int main(void) {
  test_the_longest_hold_across_midnight();
  test_heavy_noise_costs_no_fix();
  test_a_whole_log_in_one_push();
  test_two_assemblers_are_independent();
  test_a_negative_limit_is_refused();
  test_the_largest_payload_is_from_0_to_8192();
  test_the_gst_interval_is_from_1_to_60000();
  test_the_longest_hold_with_a_gst_once_a_minute();
  test_a_refused_target_costs_nothing();
  test_a_day_with_a_new_target_every_minute();
  test_a_change_at_every_byte_that_is_held_back();
}
