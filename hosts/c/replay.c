// A small caller. It reads a drive's log from standard input, as the crew's program would read its
// instruments, and prints each plume as a line of CSV as soon as it's known. The log's lines are:
//
//   methane TIME_MS PPB
//   ethane TIME_MS PPB
//   fix TIME_MS LATITUDE LONGITUDE
//   no_fix TIME_MS
//   begin_calibration TIME_MS
//   end_calibration TIME_MS
//
// With --sites, it prints the final list of sites as CSV instead.
//
// A bad line is reported and skipped, and the exit code is then 1.
#include <errno.h>
#include <inttypes.h>
#include <stdio.h>
#include <stdlib.h>
#include <string.h>
#include "plumes.h"

enum { MAX_WORDS = 4 };

static const char *const endings[] = {
  [plumes_Ending_background] = "background",
  [plumes_Ending_valley] = "valley",
  [plumes_Ending_leveled_off] = "leveled_off",
  [plumes_Ending_gap] = "gap",
  [plumes_Ending_calibration] = "calibration",
  [plumes_Ending_finish] = "finish",
};

static const char *const sources[] = {
  [plumes_Source_pipeline] = "pipeline",
  [plumes_Source_unsure] = "unsure",
  [plumes_Source_sewer] = "sewer",
};

static const char *const refusals[] = {
  [plumes_Refusal_bad_time] = "the time is out of range",
  [plumes_Refusal_out_of_order] = "the time is out of order",
  [plumes_Refusal_bad_concentration] = "the concentration is impossible",
  [plumes_Refusal_bad_position] = "the position is impossible",
  [plumes_Refusal_already_calibrating] = "a calibration is already going on",
  [plumes_Refusal_not_calibrating] = "no calibration is going on",
  [plumes_Refusal_finished] = "the survey has finished",
};

static bool parse_ms(const char *word, int64_t *ms) {
  char *end;
  errno = 0;
  *ms = strtoll(word, &end, 10);
  return end != word && !*end && !errno;
}

static bool parse_number(const char *word, double *number) {
  char *end;
  *number = strtod(word, &end);
  return end != word && !*end;
}

static const char *refusal(plumes_NothingOrRefusal result) {
  return result.kind == plumes_NothingOrRefusal_failed ? refusals[result.failed] : NULL;
}

// Passes one line of the log to the survey. Returns what's wrong with it, or NULL.
static const char *push_line(plumes_Survey *survey, char *line, size_t size, bool wants_sites) {
  const char *const unreadable = "can't read this line";
  if (memchr(line, '\0', size)) return unreadable;

  const char *const spaces = " \t\r\n";
  char *words[MAX_WORDS];
  int count = 0;
  for (char *word = strtok(line, spaces); word; word = strtok(NULL, spaces)) {
    if (count == MAX_WORDS) return unreadable;
    words[count++] = word;
  }
  if (count == 0) return NULL;

  int64_t time;
  double values[MAX_WORDS - 2];
  if (count < 2 || !parse_ms(words[1], &time)) return unreadable;
  for (int i = 2; i < count; i++) {
    if (!parse_number(words[i], &values[i - 2])) return unreadable;
  }

  const char *kind = words[0];
  if (count == 3 && !strcmp(kind, "methane")) {
    return refusal(plumes_Survey_push_methane(survey, time, values[0]));
  }
  if (count == 3 && !strcmp(kind, "ethane")) {
    return refusal(plumes_Survey_push_ethane(survey, time, values[0]));
  }
  if (count == 4 && !strcmp(kind, "fix")) {
    return refusal(plumes_Survey_push_fix(survey, time, values[0], values[1]));
  }
  if (count == 2 && !strcmp(kind, "no_fix")) {
    return refusal(plumes_Survey_push_no_fix(survey, time));
  }
  if (count == 2 && !strcmp(kind, "begin_calibration")) {
    plumes_NoticeOrRefusal notice = plumes_Survey_begin_calibration(survey, time);
    if (notice.kind == plumes_NoticeOrRefusal_failed) return refusals[notice.failed];
    if (notice.ok == plumes_Notice_in_time) return NULL;
    return wants_sites ? "this is late, so it may make sites unsure"
                       : "this is late, so check the plumes above";
  }
  if (count == 2 && !strcmp(kind, "end_calibration")) {
    return refusal(plumes_Survey_end_calibration(survey, time));
  }
  return unreadable;
}

static void print_size(plumes_F64OrNone size_ppb_m) {
  if (size_ppb_m.is_some) {
    printf("%.0f", size_ppb_m.value);
  } else {
    printf("unknown");
  }
}

static void print_location(plumes_LocationOrNone location) {
  if (location.is_some) {
    printf("%.6f,%.6f,", location.value.latitude, location.value.longitude);
  } else {
    printf("unknown,unknown,");
  }
}

// A plume has to be handed out before it's in a site.
static void skip_plumes(plumes_Survey *survey) {
  while (plumes_Survey_next_plume(survey).is_some) continue;
}

static void print_plumes(plumes_Survey *survey) {
  for (plumes_PlumeOrNone next; (next = plumes_Survey_next_plume(survey)).is_some;) {
    const plumes_Plume *plume = &next.value;
    printf("%" PRId64 ",%" PRId64 ",%" PRId64 ",", plume->start_ms, plume->peak_ms, plume->end_ms);
    print_location(plume->location);
    printf("%.0f,%.0f,%.0f,", plume->background_ppb, plume->peak_excess_ppb, plume->area_ppb_s);
    if (plume->ethane_ratio.is_some) {
      printf("%.2f,", plume->ethane_ratio.value * 100);
    } else {
      printf("unknown,");
    }
    printf("%s,", endings[plume->ending]);
    print_size(plume->size_ppb_m);
    printf(",%s\n", sources[plume->source]);
    fflush(stdout);
  }
}

static void print_sites(const plumes_Survey *survey) {
  puts("latitude,longitude,peak_ms,peak_excess_ppb,plume_peaks_ms,"
       "passes,size_ppb_m,source,possible_step");
  plumes_SiteList sites = plumes_Survey_sites(survey);
  for (size_t i = 0; i < sites.size; i++) {
    const plumes_Site *site = &sites.data[i];
    print_location(site->place);
    printf("%" PRId64 ",%.0f,", site->peak_ms, site->peak_excess_ppb);
    for (size_t j = 0; j < site->plumes.size; j++) {
      printf("%s%" PRId64, j ? " " : "", site->plumes.data[j].peak_ms);
    }
    printf(",%" PRId64 ",", site->pass_count);
    print_size(site->size_ppb_m);
    printf(",%s,%s\n", sources[site->source], site->is_possible_step ? "yes" : "no");
  }
  plumes_drop_SiteList(&sites);
}

// Removes this flag from the arguments, wherever it is, and returns whether it was there.
static bool take_flag(const char *flag, int *argc, char **argv) {
  for (int i = 1; i < *argc; i++) {
    if (strcmp(argv[i], flag)) continue;
    memmove(&argv[i], &argv[i + 1], (*argc - i) * sizeof *argv);
    --*argc;
    return true;
  }
  return false;
}

int main(int argc, char **argv) {
  bool wants_sites = take_flag("--sites", &argc, argv);
  int64_t methane_delay_ms, ethane_delay_ms;
  if (argc < 2 || argc > 3 || !parse_ms(argv[1], &methane_delay_ms) ||
      !parse_ms(argv[argc - 1], &ethane_delay_ms)) {
    fprintf(stderr, "usage: replay [--sites] METHANE_DELAY_MS [ETHANE_DELAY_MS] < LOG\n");
    return 2;
  }

  plumes_Settings settings = plumes_Settings_typical(methane_delay_ms);
  settings.ethane_delay_ms = ethane_delay_ms;
  plumes_SurveyOrBadSetting made = plumes_Survey_new(&settings);
  if (made.kind == plumes_SurveyOrBadSetting_failed) {
    fprintf(stderr, "a delay must be from 0 to a day\n");
    return 2;
  }
  plumes_Survey *survey = &made.ok;

  void (*take_plumes)(plumes_Survey *) = wants_sites ? skip_plumes : print_plumes;
  if (!wants_sites) {
    puts("start_ms,peak_ms,end_ms,latitude,longitude,"
         "background_ppb,peak_excess_ppb,area_ppb_s,ethane_percent,ending,size_ppb_m,source");
  }
  int status = 0;
  char *line = NULL;
  size_t capacity = 0;
  ssize_t size;
  for (long number = 1; (size = getline(&line, &capacity, stdin)) != -1; number++) {
    const char *problem = push_line(survey, line, size, wants_sites);
    if (problem) {
      fprintf(stderr, "line %ld: %s\n", number, problem);
      status = 1;
    }
    take_plumes(survey);
  }
  free(line);

  plumes_Survey_finish(survey);
  take_plumes(survey);
  if (wants_sites) print_sites(survey);
  plumes_drop_Survey(survey);

  if (ferror(stdin) || fflush(stdout) || ferror(stdout)) {
    fprintf(stderr, "can't read the log or write the plumes\n");
    return 1;
  }
  return status;
}
