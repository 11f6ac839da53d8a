// Checks that listing 20,000 plumes takes under a second, however they're laid out.
#include <stdio.h>
#include <stdlib.h>
#include <time.h>
#include "plumes.h"

enum { PLUMES = 20000 };

// The plumes are at the points of a grid, which is filled a row at a time.
typedef struct {
  const char *name;
  int columns;
  double step_degrees;
  bool has_fix;
  size_t least_sites, most_sites;
} Layout;

static const Layout layouts[] = {
  {"along a meridian", 1, 0.0005, true, PLUMES, PLUMES},
  {"along a parallel", PLUMES, 0.0005, true, PLUMES, PLUMES},
  {"all over a town", 141, 0.0004, true, PLUMES, PLUMES},
  {"packed along a street", 1, 0.00015, true, PLUMES / 3, PLUMES / 2},
  {"crowded together", 141, 0.00003, true, 50, 300},
  {"at one spot", 1, 0, true, 1, 1},
  {"with no fix", 1, 0, false, 1, 1},
};

static void check(plumes_NothingOrRefusal pushed) {
  if (pushed.kind == plumes_NothingOrRefusal_failed) abort();
}

static void drive(plumes_Survey *survey, const Layout *layout) {
  for (int second = 0; second < 3 * PLUMES; second++) {
    int64_t ms = second * 1000LL;
    int plume = second / 3;
    check(plumes_Survey_push_methane(survey, ms, second % 3 == 1 ? 2200 + rand() % 2000 : 2000));
    double latitude = 42 + plume / layout->columns * layout->step_degrees;
    double longitude = -71 + plume % layout->columns * layout->step_degrees;
    if (layout->has_fix) check(plumes_Survey_push_fix(survey, ms, latitude, longitude));
  }
  plumes_Survey_finish(survey);
  while (plumes_Survey_next_plume(survey).is_some) continue;
}

static bool lists_in_time(const Layout *layout) {
  plumes_Settings settings = plumes_Settings_typical(0);
  plumes_SurveyOrBadSetting made = plumes_Survey_new(&settings);
  if (made.kind == plumes_SurveyOrBadSetting_failed) abort();
  drive(&made.ok, layout);

  clock_t start = clock();
  plumes_SiteList sites = plumes_Survey_sites(&made.ok);
  double seconds = (double)(clock() - start) / CLOCKS_PER_SEC;

  size_t plumes = 0;
  for (size_t i = 0; i < sites.size; i++) plumes += sites.data[i].plumes.size;
  printf("%s: %zu plumes in %zu sites, in %.3f s\n", layout->name, plumes, sites.size, seconds);
  bool is_whole =
      plumes == PLUMES && layout->least_sites <= sites.size && sites.size <= layout->most_sites;
  plumes_drop_SiteList(&sites);
  plumes_drop_Survey(&made.ok);
  return is_whole && seconds < 1;
}

int main(void) {
  int status = 0;
  for (size_t i = 0; i < sizeof layouts / sizeof *layouts; i++) {
    if (!lists_in_time(&layouts[i])) status = 1;
  }
  return status;
}
