// What the tests of the C interface share.
#include "odds.h"
#include <stdio.h>
#include <stdlib.h>
#include <string.h>

#define CHECK(condition) \
  ((condition) ? (void)0 : (fprintf(stderr, "%s:%d: %s\n", __FILE__, __LINE__, #condition), exit(1)))

static inline odds_Bytes bytes(const char *text) {
  return (odds_Bytes){(const uint8_t *)text, strlen(text)};
}

static const odds_Ratio usual = {95, 100};
static const odds_TrialOptions one_plant = {.plants = 1, .germination = {1, 1}};

static inline bool is_text(odds_Text text, const char *expected) {
  return text.size == strlen(expected) && memcmp(text.data, expected, text.size) == 0;
}

static inline bool is_fraction(const odds_Fraction *chance, const char *expected) {
  odds_Text text = odds_Fraction_text(chance);
  bool is_same = is_text(text, expected);
  odds_drop_Text(&text);
  return is_same;
}

static inline odds_Crop compile(const char *description) {
  odds_CropOrProblem crop = odds_Crop_compile(bytes(description));
  CHECK(crop.kind == odds_CropOrProblem_ok);
  return crop.ok;
}

static inline odds_Plant read_plant(const odds_Crop *crop, const char *text) {
  odds_PlantOrProblem plant = odds_Crop_read_plant(crop, bytes(text));
  CHECK(plant.kind == odds_PlantOrProblem_ok);
  return plant.ok;
}

static inline odds_Progeny cross(const odds_Crop *crop, const odds_Plant *first, const odds_Plant *second) {
  odds_ProgenyOrProblem progeny = odds_Progeny_of(crop, first, second);
  CHECK(progeny.kind == odds_ProgenyOrProblem_ok);
  return progeny.ok;
}

static inline odds_Progeny cross_texts(const odds_Crop *crop, const char *first, const char *second) {
  odds_Plant mother = read_plant(crop, first), father = read_plant(crop, second);
  odds_Progeny progeny = cross(crop, &mother, &father);
  odds_drop_Plant(&mother);
  odds_drop_Plant(&father);
  return progeny;
}

// Plans for one plant, with the usual confidence.
static inline odds_Plan plan_for(const odds_Progeny *progeny, const char *wanted) {
  odds_PlanOrProblem plan = odds_Progeny_plan(progeny, bytes(wanted), &usual);
  CHECK(plan.kind == odds_PlanOrProblem_ok);
  return plan.ok;
}

// Frees the plan, and returns true if it was to sow this many seeds, at this chance.
static inline bool sows(odds_Plan plan, int64_t seeds, const char *chance) {
  bool is_same = plan.kind == odds_Plan_sow && plan.sow.seeds == seeds && is_fraction(&plan.sow.chance, chance);
  odds_drop_Plan(&plan);
  return is_same;
}

// Frees the plan, and returns its kind.
static inline int kind_of(odds_Plan plan) {
  int kind = plan.kind;
  odds_drop_Plan(&plan);
  return kind;
}

// Returns a plot's confidence, in millionths.
static inline int64_t bought(const odds_Progeny *progeny, const char *wanted, odds_TrialOptions options,
                             int64_t seeds) {
  odds_PlotConfidenceOrProblem plot = odds_Progeny_plot_confidence(progeny, bytes(wanted), &options, seeds);
  CHECK(plot.kind == odds_PlotConfidenceOrProblem_ok && plot.ok.kind == odds_PlotConfidence_millionths);
  return plot.ok.millionths;
}
