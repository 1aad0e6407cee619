// Tests the library through its C interface.
#include "checks.h"
#include <pthread.h>

static void reads_a_ratio(void) {
  odds_RatioOrNone ratio = odds_Ratio_parse(bytes("95%"));
  CHECK(ratio.is_some && ratio.value.numerator == 19 && ratio.value.denominator == 20);
  CHECK(!odds_Ratio_parse(bytes("\xff")).is_some);
}

static odds_Crop wheat(void) {
  return compile("gene Height T t\ntrait stem\nif Height=T/_ then tall\notherwise dwarf");
}

// Crosses two plants that C has filled in itself, with the fingerprint of one that's read from text.
static odds_Progeny cross_pairs(const odds_Crop *crop, const char *any_plant, odds_Pair *first, odds_Pair *second) {
  odds_Plant sample = read_plant(crop, any_plant);
  odds_Plant mother = {.pairs = {first, sample.pairs.size, 0}, .fingerprint = sample.fingerprint};
  odds_Plant father = {.pairs = {second, sample.pairs.size, 0}, .fingerprint = sample.fingerprint};
  odds_drop_Plant(&sample);
  return cross(crop, &mother, &father);
}

static void breeds_two_generations(void) {
  odds_Crop crop = wheat();
  odds_Progeny first = cross_pairs(&crop, "Height=T/T", &(odds_Pair){0, 0}, &(odds_Pair){1, 1});
  const odds_Plant *hybrid = &odds_Progeny_offspring(&first).data[0].plant;
  odds_Progeny second = cross(&crop, hybrid, hybrid);
  odds_drop_Crop(&crop);  // A progeny outlives its crop.

  CHECK(kind_of(plan_for(&first, "stem=dwarf")) == odds_Plan_impossible);
  odds_drop_Progeny(&first);

  CHECK(sows(plan_for(&second, "stem=dwarf"), 11, "1/4"));
  odds_drop_Progeny(&second);
}

static void check_problem(bool has_failed, odds_Problem *problem, const char *message) {
  CHECK(has_failed && is_text(problem->message, message));
  odds_drop_Problem(problem);
}

static const char read_it_again[] = "the plant is from another gene list, so read it again from its text";

static void check_refused(const odds_Crop *crop, const odds_Plant *plant, const char *message) {
  odds_ProgenyOrProblem crossed = odds_Progeny_of(crop, plant, plant);
  check_problem(crossed.kind == odds_ProgenyOrProblem_failed, &crossed.failed, message);
  odds_TextOrProblem written = odds_Crop_write_plant(crop, plant);
  check_problem(written.kind == odds_TextOrProblem_failed, &written.failed, message);
}

static void a_plant_outlives_its_crop_and_keeps_its_gene_list(void) {
  odds_Crop crop = compile("gene A A a\ngene B B b");
  odds_Plant hybrid = read_plant(&crop, "A=A/a B=B/b"), tester = read_plant(&crop, "A=a/a B=b/b");
  odds_drop_Crop(&crop);

  crop = compile("gene B B b\ngene A A a");
  check_refused(&crop, &hybrid, read_it_again);
  odds_drop_Crop(&crop);

  crop = compile("gene A A a # first\ngene B B b\nlink A B 10%\ntrait t\nif A=a/a B=b/b then x\notherwise y");
  odds_Progeny progeny = cross(&crop, &hybrid, &tester);
  CHECK(sows(plan_for(&progeny, "t=x"), 6, "9/20"));

  odds_drop_Progeny(&progeny);
  odds_drop_Crop(&crop);
  odds_drop_Plant(&hybrid);
  odds_drop_Plant(&tester);
}

static void refuses_bad_input_and_carries_on(void) {
  odds_CropOrProblem latin1 = odds_Crop_compile(bytes("gene Bl\xe9 B b"));
  check_problem(latin1.kind == odds_CropOrProblem_failed, &latin1.failed, "the text isn't UTF-8");
  odds_CropOrProblem empty = odds_Crop_compile((odds_Bytes){NULL, 0});
  check_problem(empty.kind == odds_CropOrProblem_failed, &empty.failed, "the map has no genes");

  odds_Crop crop = wheat();
  odds_Plant sample = read_plant(&crop, "Height=T/T");
  odds_PairList misfits[] = {{NULL, 0, 0}, {&(odds_Pair){0, 2}, 1, 0}, {&(odds_Pair){-1, 0}, 1, 0}};
  for (size_t i = 0; i < 3; i++) {
    odds_Plant misfit = {.pairs = misfits[i], .fingerprint = sample.fingerprint};
    check_refused(&crop, &misfit, "the plant doesn't have this crop's genes and versions");
  }

  check_refused(&crop, &(odds_Plant){.pairs = sample.pairs}, read_it_again);  // It has no fingerprint.
  odds_drop_Plant(&sample);

  odds_Progeny progeny = cross_pairs(&crop, "Height=T/T", &(odds_Pair){0, 1}, &(odds_Pair){0, 1});
  odds_PlanOrProblem plan = odds_Progeny_plan(&progeny, bytes("stem=tall"), &(odds_Ratio){INT64_MIN, 0});
  check_problem(plan.kind == odds_PlanOrProblem_failed, &plan.failed,
                "the confidence has to be above 0 and below 1");
  odds_drop_Progeny(&progeny);
  odds_drop_Crop(&crop);
}

static void refuses_a_trial_that_is_out_of_range(void) {
  odds_Crop crop = wheat();
  odds_Progeny progeny = cross_pairs(&crop, "Height=T/T", &(odds_Pair){0, 0}, &(odds_Pair){0, 1});
  odds_TrialOptions options = {.plants = 2};  // Its rate is left out.
  odds_PlanOrProblem plan = odds_Progeny_plan_with(&progeny, bytes("stem=dwarf"), &options, &usual);
  check_problem(plan.kind == odds_PlanOrProblem_failed, &plan.failed,
                "the germination rate has to be above 0 and at most 1");

  options.germination = (odds_Ratio){1, 1};
  odds_PlotConfidenceOrProblem plot = odds_Progeny_plot_confidence(&progeny, bytes("stem=dwarf"), &options, -1);
  check_problem(plot.kind == odds_PlotConfidenceOrProblem_failed, &plot.failed,
                "the seeds sown can't be fewer than 0");
  odds_drop_Progeny(&progeny);
  odds_drop_Crop(&crop);
}

static void run_in_four_threads(void *(*work)(void *), void *shared) {
  pthread_t threads[4];
  for (int i = 0; i < 4; i++) CHECK(pthread_create(&threads[i], NULL, work, shared) == 0);
  for (int i = 0; i < 4; i++) CHECK(pthread_join(threads[i], NULL) == 0);
}

static void *plan_repeatedly(void *progeny) {
  for (int i = 0; i < 100; i++) {
    CHECK(sows(plan_for(progeny, "stem=dwarf"), 11, "1/4"));
    CHECK(bought(progeny, "Height=T/t", (odds_TrialOptions){2, {1, 1}}, 4) == 687500);
  }
  return NULL;
}

static void threads_share_a_progeny(void) {
  odds_Crop crop = wheat();
  odds_Progeny progeny = cross_pairs(&crop, "Height=T/T", &(odds_Pair){0, 1}, &(odds_Pair){0, 1});
  run_in_four_threads(plan_repeatedly, &progeny);
  odds_drop_Progeny(&progeny);
  odds_drop_Crop(&crop);
}

static odds_Crop sweet_pea(void) {
  char description[1000] = {0};
  FILE *file = fopen("hosts/c/sweet_pea.crop", "rb");
  CHECK(file && fread(description, 1, sizeof description - 1, file) > 0 && feof(file));
  fclose(file);
  return compile(description);
}

static void *cross_repeatedly(void *crop) {
  for (int i = 0; i < 100; i++) {
    odds_Progeny progeny = cross_texts(crop, "Color=C/c Pigment=P/p Pollen=L/l", "Color=c/c Pigment=p/p Pollen=l/l");
    odds_PhenotypeList phenotypes = odds_Progeny_phenotypes(&progeny);
    CHECK(odds_Progeny_offspring(&progeny).size == 8 && phenotypes.size == 6);
    CHECK(sows(plan_for(&progeny, "flower=red pollen=long"), 99, "3/100"));
    odds_drop_PhenotypeList(&phenotypes);
    odds_drop_Progeny(&progeny);
  }
  return NULL;
}

static void threads_share_a_crop(void) {
  odds_Crop crop = sweet_pea();
  run_in_four_threads(cross_repeatedly, &crop);
  odds_drop_Crop(&crop);
}

// The expected values were worked out with Python's exact fractions.
static void gives_a_chance_of_over_64_bits(void) {
  odds_Crop crop = compile("gene A A a\ngene B B b\nlink A B 0.123456789012345677");
  odds_Pair hybrid[] = {{0, 1}, {0, 1}};
  odds_Progeny progeny = cross_pairs(&crop, "A=A/A B=B/B", hybrid, hybrid);
  const odds_Fraction *chance = &odds_Progeny_offspring(&progeny).data[0].chance;
  CHECK(is_fraction(chance, "768328000728547482281054721740588329/4000000000000000000000000000000000000"));
  CHECK(odds_Fraction_to_float(chance) == 0.19208200018213686);
  odds_drop_Progeny(&progeny);
  odds_drop_Crop(&crop);
}

// Has the most genes, four versions of each in the parents, and the longest chances.
static void makes_the_largest_cross(void) {
  char description[2000], *end = description;
  odds_Pair first[odds_max_genes], second[odds_max_genes];
  for (int i = 0; i < odds_max_genes; i++) {
    end += sprintf(end, "gene G%d a b c d\n", i);
    end += sprintf(end, "trait t%d\nif G%d=a/c then w\nif G%d=a/d then x\n", i, i, i);
    end += sprintf(end, "if G%d=b/c then y\notherwise z\n", i);
    if (i > 0) end += sprintf(end, "link G%d G%d %d/%lld\n", i - 1, i, 2 << i, (long long)INT64_MAX);
    first[i] = (odds_Pair){0, 1};
    second[i] = (odds_Pair){2, 3};
  }

  odds_Crop crop = compile(description);
  const char *any_plant = "G0=a/a G1=a/a G2=a/a G3=a/a G4=a/a G5=a/a G6=a/a G7=a/a G8=a/a G9=a/a";
  odds_Progeny progeny = cross_pairs(&crop, any_plant, first, second);
  CHECK(odds_Progeny_offspring(&progeny).size == 1 << 20);

  odds_PhenotypeList phenotypes = odds_Progeny_phenotypes(&progeny);
  CHECK(phenotypes.size == 1 << 20);
  odds_drop_PhenotypeList(&phenotypes);

  CHECK(sows(plan_for(&progeny, "t9=z"), 11, "1/4"));

  // The seed count was worked out in Python, with floats of 5,000 bits.
  odds_TrialOptions hardest = {odds_max_plants, {1, 1000000000}};
  odds_PlanOrProblem plan = odds_Progeny_plan_with(&progeny, bytes("G9=b/d"), &hardest, &usual);
  CHECK(plan.kind == odds_PlanOrProblem_ok && sows(plan.ok, 4210308472303, "1/4"));
  CHECK(bought(&progeny, "G9=b/d", hardest, 4210308472303) == 950000);
  CHECK(bought(&progeny, "G9=b/d", hardest, 4210308472302) == 949999);
  CHECK(bought(&progeny, "G9=b/d", hardest, INT64_MAX) == 999999);

  // This is an exact tie, at a chance of 1/2 whose denominator has over 1,000 bits.
  CHECK(bought(&progeny, "G9=b/_", (odds_TrialOptions){odds_max_plants, {1, 1}}, 1999) == 500000);

  // This needs a crossover in every gap of both parents, so it's possible, but only just.
  CHECK(kind_of(plan_for(&progeny, "t0=w t1=z t2=w t3=z t4=w t5=z t6=w t7=z t8=w t9=z")) == odds_Plan_too_rare);

  odds_drop_Progeny(&progeny);
  odds_drop_Crop(&crop);
}

int main(void) {
  reads_a_ratio();
  breeds_two_generations();
  a_plant_outlives_its_crop_and_keeps_its_gene_list();
  refuses_bad_input_and_carries_on();
  refuses_a_trial_that_is_out_of_range();
  threads_share_a_progeny();
  threads_share_a_crop();
  gives_a_chance_of_over_64_bits();
  makes_the_largest_cross();
}
