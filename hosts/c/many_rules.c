// Tests that a trait with a rule for each combination of genes is answered rightly, and soon.
// The argument is how many of the ten genes the rules ask about: 8, or 10, which compiles slowly.
#include "checks.h"
#include <time.h>

static const char hybrid[] = "A=A/a B=B/b C=C/c D=D/d E=E/e F=F/f G=G/g H=H/h I=I/i J=J/j";

// Ways to write the same rules. The shuffle also moves each rule's conditions around. With blanks, one
// capital is asked for as A/_, so the rules overlap, and only their order makes them right.
typedef enum { in_order, shuffled, with_blanks, style_count } Style;

// A height that counts the capitals of some neighboring genes, with any other rules before and after.
// The last gene may have spare versions, which the parents lack, with a rule for each two of them.
typedef struct { int first_gene, genes, spare_versions; Style style; const char *before, *after; } Height;

static void write_rule(FILE *out, Height height, int combination) {
  int doses[odds_max_genes], capitals = 0, turn = height.style == shuffled ? rand() % height.genes : 0;
  for (int i = 0; i < height.genes; i++, combination /= 3) doses[i] = combination % 3;

  fputs("if", out);
  for (int i = 0; i < height.genes; i++) {
    int at = (i + turn) % height.genes, dose = doses[at];
    int big = 'A' + height.first_gene + at, small = 'a' + height.first_gene + at;
    int second = dose == 2 ? big : dose == 1 && height.style == with_blanks ? '_' : small;
    fprintf(out, " %c=%c/%c", big, dose > 0 ? big : small, second);
    capitals += dose;
  }
  fprintf(out, " then h%d\n", capitals);
}

// Writes a rule for each combination but the one with no capitals.
static void write_rules(FILE *out, Height height) {
  int count = 0;
  for (int i = 0; i < height.genes; i++) count = 3 * count + 2;

  int order[count];
  for (int i = 0; i < count; i++) {
    int place = height.style == shuffled ? rand() % (i + 1) : i;
    if (place < i) order[i] = order[place];
    order[place] = height.style == with_blanks ? count - i : i + 1;
  }

  for (int i = 0; i < count; i++) write_rule(out, height, order[i]);
}

static odds_Crop compile_height(Height height) {
  char *text;
  size_t size;
  FILE *out = open_memstream(&text, &size);
  CHECK(out);
  for (int i = 0; i < 10; i++) {
    fprintf(out, "gene %c %c %c", 'A' + i, 'A' + i, 'a' + i);
    for (int spare = 0; i == 9 && spare < height.spare_versions; spare++) fprintf(out, " s%d", spare);
    fputs("\n", out);
    if (i > 0) fprintf(out, "link %c %c 10%%\n", 'A' + i - 1, 'A' + i);
  }

  fprintf(out, "trait height\n%s\n", height.before ? height.before : "");
  for (int one = 0; one < height.spare_versions; one++) {
    for (int other = 0; other <= one; other++) fprintf(out, "if J=s%d/s%d then spare\n", one, other);
  }

  write_rules(out, height);
  fprintf(out, "%s\notherwise h0\n", height.after ? height.after : "");
  CHECK(fclose(out) == 0);

  odds_Crop crop = compile(text);
  free(text);
  return crop;
}

// Times are the processor's, and are judged by the cross's, so that a slow or busy machine passes.
typedef struct { odds_Progeny progeny; clock_t time; } Cross;

static Cross self_hybrid(Height height) {
  odds_Crop crop = compile_height(height);
  odds_Plant parent = read_plant(&crop, hybrid);
  clock_t start = clock();
  odds_ProgenyOrProblem progeny = odds_Progeny_of(&crop, &parent, &parent);
  clock_t time = clock() - start;
  CHECK(progeny.kind == odds_ProgenyOrProblem_ok);
  odds_drop_Plant(&parent);
  odds_drop_Crop(&crop);
  return (Cross){progeny.ok, time};
}

static void check_time(const Cross *cross, const char *call, clock_t start) {
  double seconds = (double)(clock() - start) / CLOCKS_PER_SEC;
  double crossing = (double)cross->time / CLOCKS_PER_SEC;
  fprintf(stderr, "%s took %.2f s, and the cross %.2f s\n", call, seconds, crossing);
  CHECK(seconds < 2 * crossing);
}

// The chance is NULL if the target should be impossible.
static void check_plan(const Cross *cross, const char *wanted, const char *chance, int64_t seeds) {
  clock_t start = clock();
  odds_PlanOrProblem plan = odds_Progeny_plan(&cross->progeny, bytes(wanted), &usual);
  check_time(cross, "A plan", start);
  CHECK(plan.kind == odds_PlanOrProblem_ok);
  CHECK(plan.ok.kind == (chance ? odds_Plan_sow : odds_Plan_impossible));
  if (chance) CHECK(is_fraction(&plan.ok.sow.chance, chance) && plan.ok.sow.seeds == seeds);
  odds_drop_Plan(&plan.ok);
}

static int64_t bought(const Cross *cross, const char *wanted, int64_t seeds) {
  odds_TrialOptions options = {1, {1, 1}};
  clock_t start = clock();
  odds_PlotConfidenceOrProblem plot = odds_Progeny_plot_confidence(&cross->progeny, bytes(wanted), &options, seeds);
  check_time(cross, "A plot", start);
  CHECK(plot.kind == odds_PlotConfidenceOrProblem_ok && plot.ok.kind == odds_PlotConfidence_millionths);
  return plot.ok.millionths;
}

static void check_phenotypes(const Cross *cross, size_t count, const char *likeliest, const char *chance) {
  clock_t start = clock();
  odds_PhenotypeList list = odds_Progeny_phenotypes(&cross->progeny);
  check_time(cross, "The phenotypes", start);
  CHECK(list.size == count && is_text(list.data[0].traits, likeliest) && is_fraction(&list.data[0].chance, chance));
  odds_drop_PhenotypeList(&list);
}

static void adds_up_eight_genes(Height height) {
  const char *middle = "30662301970739/200000000000000";
  Cross cross = self_hybrid(height);
  check_plan(&cross, "height=h8", middle, 19);
  check_plan(&cross, "height=h0", "22876792454961/400000000000000", 51);
  CHECK(bought(&cross, "height=h8", 20) == 964151);
  check_phenotypes(&cross, 17, "height=h8", middle);
  odds_drop_Progeny(&cross.progeny);
}

static void adds_up_ten_genes(Height height) {
  const char *middle = "116866448601701149/1000000000000000000";
  Cross cross = self_hybrid(height);
  check_plan(&cross, "height=h10", middle, 25);
  CHECK(bought(&cross, "height=h10", 25) >= 950000);
  check_phenotypes(&cross, 21, "height=h10", middle);
  odds_drop_Progeny(&cross.progeny);
}

static void the_first_rule_that_applies_decides(void) {
  Cross first = self_hybrid((Height){.genes = 8, .before = "if I=i/i then dwarf"});
  check_plan(&first, "height=dwarf", "1/4", 11);
  odds_drop_Progeny(&first.progeny);

  Cross last = self_hybrid((Height){.genes = 8, .after = "if I=i/i then dwarf"});
  check_plan(&last, "height=dwarf A=A/_", NULL, 0);
  odds_drop_Progeny(&last.progeny);
}

int main(int argc, char **argv) {
  CHECK(argc == 2);
  for (Style style = 0; style < style_count; style++) {
    if (strcmp(argv[1], "10") == 0) {
      adds_up_ten_genes((Height){.genes = 10, .style = style});
    } else {
      // The links are all alike, so the last eight genes give the same answers as the first.
      adds_up_eight_genes((Height){.genes = 8, .style = style});
      adds_up_eight_genes((Height){.first_gene = 2, .genes = 8, .style = style});
    }
  }

  adds_up_eight_genes((Height){.genes = 8, .spare_versions = 100});
  the_first_rule_that_applies_decides();
}
