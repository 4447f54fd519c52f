// A small field program. It reads a receiver's bytes from standard input, which may be a serial
// port, and prints a line for each event.
#define _POSIX_C_SOURCE 200809L
#include <ctype.h>
#include <errno.h>
#include <inttypes.h>
#include <stdio.h>
#include <stdlib.h>
#include <string.h>
#include <termios.h>
#include <unistd.h>

#include "survey.h"

static const char *const timed_names[] = {
  [survey_Timed_gga] = "GGA", [survey_Timed_gst] = "GST", [survey_Timed_rmc] = "RMC",
  [survey_Timed_gll] = "GLL", [survey_Timed_gns] = "GNS",
};

static const char *const quality_names[] = {
  [survey_Quality_unmeasured] = "unmeasured",
  [survey_Quality_autonomous] = "autonomous",
  [survey_Quality_differential] = "differential",
  [survey_Quality_rtk_float] = "RTK float",
  [survey_Quality_rtk_fixed] = "RTK fixed",
};

static const char *const lack_names[] = {
  [survey_Lack_time] = "time",
  [survey_Lack_position] = "position",
  [survey_Lack_accuracy] = "accuracy",
  [survey_Lack_satellites] = "satellite report",
};

static const char *const reason_names[] = {
  [survey_Reason_incomplete] = "the instant was incomplete",
  [survey_Reason_low_quality] = "the quality rating is too low",
  [survey_Reason_few_satellites] = "there are too few satellites",
  [survey_Reason_poor_geometry] = "the PDOP is too high",
  [survey_Reason_large_error] = "the estimated error is too large",
  [survey_Reason_gap] = "the time jumped",
  [survey_Reason_moved] = "the pole moved",
  [survey_Reason_doubtful_satellites] = "a bad satellite report may be this instant's",
  [survey_Reason_new_target] = "the target was set or cleared",
  [survey_Reason_coarse_position] = "the position has too few decimals",
};

static const char *const verdict_names[] = {
  [survey_StakeVerdict_off_position] = "off_position",
  [survey_StakeVerdict_off_grade] = "off_grade",
  [survey_StakeVerdict_on_target] = "on_target",
};

static const char *const refusal_names[] = {
  [survey_Refusal_number] = "number",
  [survey_Refusal_latitude] = "latitude",
  [survey_Refusal_longitude] = "longitude",
  [survey_Refusal_elevation] = "elevation",
  [survey_Refusal_pole] = "pole height",
  [survey_Refusal_horizontal_tolerance] = "horizontal tolerance",
  [survey_Refusal_vertical_tolerance] = "vertical tolerance",
};

static void print_time(int64_t time_ms) {
  // A leap second belongs to the day's last minute.
  int minute = time_ms >= 86400000 ? 1439 : (int)(time_ms / 60000);
  printf("%02d:%02d:%06.3f", minute / 60, minute % 60, (time_ms - minute * 60000) / 1e3);
}

static void print_place(const survey_Place *place) {
  printf("%.9f %.9f %.3f m", place->latitude_ndeg / 1e9, place->longitude_ndeg / 1e9,
         place->altitude_mm / 1e3);
}

static void print_fix(const survey_Fix *fix) {
  printf("fix ");
  print_time(fix->time_ms);
  printf(" ");
  print_place(&fix->position.place);
  printf(", %s, %d satellites, error N %" PRId64 " E %" PRId64 " U %" PRId64 " mm\n",
         quality_names[fix->position.quality], fix->position.satellites_used,
         fix->accuracy.north_mm, fix->accuracy.east_mm, fix->accuracy.up_mm);
}

static void print_point(const survey_Point *point) {
  printf("POINT ");
  print_place(&point->place);
  printf(", %" PRId64 " fixes from ", point->fix_count);
  print_time(point->start_ms);
  printf(" to ");
  print_time(point->end_ms);
  printf(", spread N %.1f E %.1f U %.1f mm\n", point->spread.north_mm, point->spread.east_mm,
         point->spread.up_mm);
}

static void print_figures(const survey_FiguresOrNone *near) {
  if (!near->is_some) {
    printf("too far");
    return;
  }
  const survey_Figures *figures = &near->value;
  printf("north %" PRId64 " east %" PRId64 " distance %" PRId64, figures->north_mm,
         figures->east_mm, figures->distance_mm);
  if (figures->cut_mm.is_some) {
    printf(" %s %lld", figures->cut_mm.value < 0 ? "fill" : "cut", llabs(figures->cut_mm.value));
  }
  printf(" mm");
}

static void print_guide(const survey_Guide *guide) {
  printf("guide %" PRId64 ": ", guide->target_number);
  print_figures(&guide->figures);
  printf(", %s\n", guide->is_usable ? "usable" : "not usable");
}

static void print_stake(const survey_Stake *stake) {
  printf("STAKE %" PRId64 ": tip %.9f %.9f %.3f m, ", stake->target_number,
         stake->tip.latitude_ndeg / 1e9, stake->tip.longitude_ndeg / 1e9,
         stake->tip.elevation_mm / 1e3);
  print_figures(&stake->figures);
  printf(", %s\n", verdict_names[stake->verdict]);
}

static void print_and_drop(survey_EventList events) {
  for (size_t i = 0; i < events.size; i++) {
    const survey_Event *event = &events.data[i];
    switch (event->kind) {
      case survey_Event_fix: print_fix(&event->fix); break;
      case survey_Event_incomplete:
        printf("incomplete: no %s\n", lack_names[event->incomplete]);
        break;
      case survey_Event_restart: printf("restart: %s\n", reason_names[event->restart]); break;
      case survey_Event_point: print_point(&event->point); break;
      case survey_Event_guide: print_guide(&event->guide); break;
      case survey_Event_stake: print_stake(&event->stake); break;
    }
  }
  survey_drop_EventList(&events);
  if (fflush(stdout) != 0 || ferror(stdout)) {
    perror("stakeout: can't write its output");
    exit(1);
  }
}

static _Noreturn void exit_with_usage(void) {
  fputs("usage: stakeout [-t HOLD_MS] [-i INTERVAL_MS] [-g GST_INTERVAL_MS]\n"
        "                [-o GGA|GST|RMC|GLL|GNS] [-b BYTES]\n"
        "                [-s LAT,LON[,ELEVATION] -p POLE_MM [-w HORIZONTAL_MM,VERTICAL_MM]]"
        " < PORT\n"
        "Degrees may have up to nine decimals, and meters three.\n", stderr);
  exit(2);
}

static int64_t parse_number(const char *text) {
  char *end;
  errno = 0;
  long long number = strtoll(text, &end, 10);
  if (errno || end == text || *end) exit_with_usage();
  return number;
}

static survey_TimedOrNone parse_opener(const char *name) {
  for (survey_Timed kind = 0; kind < sizeof timed_names / sizeof *timed_names; kind++) {
    if (strcmp(name, timed_names[kind]) == 0) {
      return (survey_TimedOrNone){.is_some = true, .value = kind};
    }
  }
  exit_with_usage();
}

static int64_t append_digit(int64_t number, int digit) {
  if (number > (INT64_MAX - digit) / 10) exit_with_usage();
  return number * 10 + digit;
}

// Reads a number with up to this many decimals, in units of the last, and moves `text` past it.
// strtod would round, and would take `nan` or `1e3`.
static int64_t read_decimal(const char **text, int decimals) {
  const char *at = *text;
  int sign = *at == '-' ? -1 : 1;
  if (*at == '-' || *at == '+') at++;

  int64_t number = 0;
  int digits = 0;
  for (; isdigit((unsigned char)*at); digits++) number = append_digit(number, *at++ - '0');
  if (decimals > 0 && *at == '.') at++;
  for (int place = 0; place < decimals; place++) {
    bool is_given = isdigit((unsigned char)*at);
    number = append_digit(number, is_given ? *at++ - '0' : 0);
    digits += is_given;
  }
  if (digits == 0) exit_with_usage();
  *text = at;
  return sign * number;
}

static void read_comma(const char **text) {
  if (*(*text)++ != ',') exit_with_usage();
}

static void parse_spot(const char *text, survey_Target *target) {
  target->latitude_ndeg = read_decimal(&text, 9);
  read_comma(&text);
  target->longitude_ndeg = read_decimal(&text, 9);
  target->elevation_mm.is_some = *text != '\0';
  if (target->elevation_mm.is_some) {
    read_comma(&text);
    target->elevation_mm.value = read_decimal(&text, 3);
  }
  if (*text) exit_with_usage();
}

static void parse_tolerances(const char *text, survey_Target *target) {
  target->horizontal_tolerance_mm = read_decimal(&text, 0);
  read_comma(&text);
  target->vertical_tolerance_mm = read_decimal(&text, 0);
  if (*text) exit_with_usage();
}

typedef struct {
  survey_Settings settings;
  bool has_target;
  survey_Target target;
} Options;

static Options parse_options(int argc, char **argv) {
  survey_Settings settings = survey_default_settings();
  survey_Target target = {.number = 1, .horizontal_tolerance_mm = 20, .vertical_tolerance_mm = 30};
  bool has_target = false, has_pole = false, has_tolerances = false;
  for (int option; (option = getopt(argc, argv, "t:i:g:o:b:s:p:w:")) != -1;) {
    switch (option) {
      case 't': settings.limits.hold_ms = parse_number(optarg); break;
      case 'i': settings.receiver.interval_ms = parse_number(optarg); break;
      case 'g':
        settings.receiver.gst_interval_ms.is_some = true;
        settings.receiver.gst_interval_ms.value = parse_number(optarg);
        break;
      case 'o': settings.receiver.opener = parse_opener(optarg); break;
      case 'b': settings.receiver.max_payload_bytes = parse_number(optarg); break;
      case 's': parse_spot(optarg, &target); has_target = true; break;
      case 'p': target.pole_mm = parse_number(optarg); has_pole = true; break;
      case 'w': parse_tolerances(optarg, &target); has_tolerances = true; break;
      default: exit_with_usage();
    }
  }
  if (optind < argc) exit_with_usage();
  if (has_target && !has_pole) {
    fputs("stakeout: -s needs the pole's height, as -p MM\n", stderr);
    exit(2);
  }
  if (!has_target && (has_pole || has_tolerances)) {
    fputs("stakeout: -p and -w need a target, as -s LAT,LON[,ELEVATION]\n", stderr);
    exit(2);
  }
  return (Options){settings, has_target, target};
}

// A serial port that isn't raw changes, drops or echoes bytes, and may take one for the end.
static bool input_is_raw(void) {
  struct termios mode;
  if (tcgetattr(STDIN_FILENO, &mode) != 0) return true;  // It's a file or a pipe.
  return !(mode.c_iflag & (ICRNL | INLCR | IGNCR | ISTRIP | IXON | PARMRK)) &&
         !(mode.c_lflag & (ICANON | ECHO | ISIG)) && mode.c_cc[VMIN] > 0;
}

int main(int argc, char **argv) {
  Options options = parse_options(argc, argv);
  if (!input_is_raw()) {
    fputs("stakeout: the port would alter the bytes, so run `stty raw -echo < PORT`\n", stderr);
    return 2;
  }

  // Without `try_`, a setting that's out of range would abort the program.
  survey_Assembler assembler;
  if (survey_try_Assembler_new(NULL, &options.settings, &assembler) != survey_RETURNED) {
    fprintf(stderr, "stakeout: a setting was refused: %s\n", survey_stopped());
    return 2;
  }

  if (options.has_target) {
    survey_NothingOrRefusal set = survey_Assembler_set_target(&assembler, &options.target);
    if (set.kind == survey_NothingOrRefusal_failed) {
      fprintf(stderr, "stakeout: the target's %s is out of range\n", refusal_names[set.failed]);
      survey_drop_Assembler(&assembler);
      return 2;
    }
  }

  uint8_t bytes[4096];
  ssize_t size;
  while ((size = read(STDIN_FILENO, bytes, sizeof bytes)) > 0) {
    print_and_drop(survey_Assembler_push(&assembler, (survey_Bytes){bytes, (size_t)size}));
  }
  if (size < 0) perror("stakeout: can't read the receiver");

  print_and_drop(survey_Assembler_finish(&assembler));
  survey_drop_Assembler(&assembler);
  return size < 0;
}
