// A small caller, which prints the odds of one cross.
#include "odds.h"
#include <errno.h>
#include <inttypes.h>
#include <stdio.h>
#include <stdlib.h>
#include <string.h>

static odds_Bytes bytes(const char *text) {
  return (odds_Bytes){(const uint8_t *)text, strlen(text)};
}

// The library's text has no zero byte after it.
static void print_text(FILE *out, odds_Text text) {
  if (text.size > 0) fwrite(text.data, 1, text.size, out);
}

// A program that carried on would call odds_drop_Problem here.
static _Noreturn void refuse(const char *input, odds_Problem problem) {
  fprintf(stderr, "%s: ", input);
  if (problem.line > 0) fprintf(stderr, "line %" PRId64 ": ", problem.line);
  print_text(stderr, problem.message);
  fputc('\n', stderr);
  exit(1);
}

static odds_Crop compile_file(const char *path) {
  FILE *file = fopen(path, "rb");
  if (!file) perror(path), exit(1);

  uint8_t *data = NULL;
  size_t size = 0;
  while (!feof(file)) {
    size_t room = size + 4096;
    data = realloc(data, size + room);
    if (data) size += fread(data + size, 1, room, file);
    if (!data || ferror(file)) perror(path), exit(1);
  }
  fclose(file);

  odds_CropOrProblem crop = odds_Crop_compile((odds_Bytes){data, size});
  free(data);
  if (crop.kind == odds_CropOrProblem_failed) refuse(path, crop.failed);
  return crop.ok;
}

static odds_Plant read_plant(const odds_Crop *crop, const char *input, const char *text) {
  odds_PlantOrProblem plant = odds_Crop_read_plant(crop, bytes(text));
  if (plant.kind == odds_PlantOrProblem_failed) refuse(input, plant.failed);
  return plant.ok;
}

static odds_Progeny cross(const odds_Crop *crop, const char *first_text, const char *second_text) {
  odds_Plant first = read_plant(crop, "first parent", first_text);
  odds_Plant second = read_plant(crop, "second parent", second_text);
  odds_ProgenyOrProblem progeny = odds_Progeny_of(crop, &first, &second);
  odds_drop_Plant(&first);
  odds_drop_Plant(&second);
  if (progeny.kind == odds_ProgenyOrProblem_failed) refuse("parents", progeny.failed);
  return progeny.ok;
}

static odds_Ratio read_ratio(const char *name, const char *text) {
  odds_RatioOrNone ratio = odds_Ratio_parse(bytes(text));
  if (!ratio.is_some) fprintf(stderr, "trial: write the %s as 95%%, 0.95 or 19/20\n", name), exit(1);
  return ratio.value;
}

static int64_t read_count(const char *name, const char *text) {
  char *end;
  errno = 0;
  long long count = strtoll(text, &end, 10);
  if (*text < '0' || *text > '9' || *end != '\0' || errno != 0) {
    fprintf(stderr, "trial: write the %s as a whole number below 2^63, with no sign\n", name);
    exit(1);
  }
  return count;
}

static odds_Plan plan_trial(const odds_Progeny *progeny, const char *wanted,
                            const odds_TrialOptions *options, odds_Ratio confidence) {
  odds_PlanOrProblem plan = odds_Progeny_plan_with(progeny, bytes(wanted), options, &confidence);
  if (plan.kind == odds_PlanOrProblem_failed) refuse("trial", plan.failed);
  return plan.ok;
}

static odds_PlotConfidence judge_plot(const odds_Progeny *progeny, const char *wanted,
                                      const odds_TrialOptions *options, int64_t seeds) {
  odds_PlotConfidenceOrProblem plot = odds_Progeny_plot_confidence(progeny, bytes(wanted), options, seeds);
  if (plot.kind == odds_PlotConfidenceOrProblem_failed) refuse("trial", plot.failed);
  return plot.ok;
}

static void print_share(odds_Text label, const odds_Fraction *chance) {
  odds_Text exact = odds_Fraction_text(chance);
  fputs("  ", stdout);
  print_text(stdout, label);
  fputs("  ", stdout);
  print_text(stdout, exact);
  printf(" (%.4g%%)\n", 100 * odds_Fraction_to_float(chance));
  odds_drop_Text(&exact);
}

static void print_offspring(const odds_Crop *crop, const odds_Progeny *progeny) {
  puts("Offspring");
  odds_OffspringSlice offspring = odds_Progeny_offspring(progeny);  // It's borrowed, so isn't freed.
  for (size_t i = 0; i < offspring.size; i++) {
    odds_TextOrProblem genes = odds_Crop_write_plant(crop, &offspring.data[i].plant);
    if (genes.kind == odds_TextOrProblem_failed) refuse("offspring", genes.failed);
    print_share(genes.ok, &offspring.data[i].chance);
    odds_drop_Text(&genes.ok);
  }
}

static void print_phenotypes(const odds_Progeny *progeny) {
  puts("Traits");
  odds_PhenotypeList phenotypes = odds_Progeny_phenotypes(progeny);
  for (size_t i = 0; i < phenotypes.size; i++) {
    print_share(phenotypes.data[i].traits, &phenotypes.data[i].chance);
  }
  odds_drop_PhenotypeList(&phenotypes);
}

static void print_plan(const odds_Plan *plan, const char *wanted) {
  odds_Text label = {wanted, strlen(wanted), 0};
  puts("Wanted");
  switch (plan->kind) {
  case odds_Plan_impossible:
    printf("  %s  impossible\n", wanted);
    break;
  case odds_Plan_sow:
    print_share(label, &plan->sow.chance);
    printf("Seeds needed: %" PRId64 "\n", plan->sow.seeds);
    break;
  case odds_Plan_too_rare:
    print_share(label, &plan->too_rare);
    printf("Seeds needed: more than %" PRId64 "\n", INT64_MAX);
    break;
  }
}

static void print_plot(odds_PlotConfidence plot, int64_t seeds) {
  printf("Confidence with %" PRId64 " seeds: ", seeds);
  switch (plot.kind) {
  case odds_PlotConfidence_impossible:
    puts("impossible");
    break;
  case odds_PlotConfidence_millionths:
    printf("%" PRId64 ".%04" PRId64 "%%\n", plot.millionths / 10000, plot.millionths % 10000);
    break;
  }
}

static _Noreturn void usage(void) {
  fputs("usage: predict CROP_FILE PARENT PARENT WANTED CONFIDENCE"
        " [--plants N] [--germination RATE] [--sown N]\n", stderr);
  exit(2);
}

// Each option's value, or NULL if it isn't given.
typedef struct { const char *plants, *germination, *sown; } Flags;

static Flags read_flags(int count, char **words) {
  Flags flags = {0};
  for (int i = 0; i < count; i += 2) {
    const char **value = NULL;
    if (strcmp(words[i], "--plants") == 0) value = &flags.plants;
    if (strcmp(words[i], "--germination") == 0) value = &flags.germination;
    if (strcmp(words[i], "--sown") == 0) value = &flags.sown;

    bool has_value = i + 1 < count && strncmp(words[i + 1], "--", 2) != 0;
    if (!value || *value || !has_value) usage();
    *value = words[i + 1];
  }
  return flags;
}

int main(int argc, char **argv) {
  if (argc < 6) usage();
  Flags flags = read_flags(argc - 6, argv + 6);

  odds_Crop crop = compile_file(argv[1]);
  odds_Progeny progeny = cross(&crop, argv[2], argv[3]);
  odds_TrialOptions options = {.plants = 1, .germination = {1, 1}};
  if (flags.plants) options.plants = read_count("plants", flags.plants);
  if (flags.germination) options.germination = read_ratio("germination rate", flags.germination);
  odds_Plan plan = plan_trial(&progeny, argv[4], &options, read_ratio("confidence", argv[5]));

  // This comes before any printing, so that a refusal prints no odds.
  int64_t sown = 0;
  odds_PlotConfidence plot = {0};
  if (flags.sown) {
    sown = read_count("seeds sown", flags.sown);
    plot = judge_plot(&progeny, argv[4], &options, sown);
  }

  print_offspring(&crop, &progeny);
  print_phenotypes(&progeny);
  print_plan(&plan, argv[4]);
  if (flags.sown) print_plot(plot, sown);

  odds_drop_Plan(&plan);
  odds_drop_Progeny(&progeny);
  odds_drop_Crop(&crop);
  if (fflush(stdout) != 0 || ferror(stdout)) return perror("output"), 1;
}
