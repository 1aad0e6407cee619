// Tests that a trait with a rule for each combination of genes is answered rightly, and soon.
// The argument is how many of the ten genes the rules ask about: 8, or 10, which compiles slowly.
#include "checks.h"
#include <time.h>

static const char hybrid[] = "A=A/a B=B/b C=C/c D=D/d E=E/e F=F/f G=G/g H=H/h I=I/i J=J/j";

// Ways to write the same rules. The shuffle also moves each rule's conditions around. With blanks, one
// capital is asked for as A/_, so the rules overlap, and only their order makes them right.
typedef enum { in_order, shuffled, with_blanks, style_count } Style;

// A height that counts the capitals of some neighboring genes, with any other rules before and after.
// The last gene may have spare versions, which the parents lack, with a rule for each two of them.
typedef struct { int first_gene, genes, spare_versions; Style style; const char *before, *after; } Height;

static void write_rule(FILE *out, Height height, int combination) {
  int doses[odds_max_genes], capitals = 0, turn = height.style == shuffled ? rand() % height.genes : 0;
  for (int i = 0; i < height.genes; i++, combination /= 3) doses[i] = combination % 3;

  fputs("if", out);
  for (int i = 0; i < height.genes; i++) {
    int at = (i + turn) % height.genes, dose = doses[at];
    int big = 'A' + height.first_gene + at, small = 'a' + height.first_gene + at;
    int second = dose == 2 ? big : dose == 1 && height.style == with_blanks ? '_' : small;
    fprintf(out, " %c=%c/%c", big, dose > 0 ? big : small, second);
    capitals += dose;
  }
  fprintf(out, " then h%d\n", capitals);
}

// Writes a rule for each combination but the one with no capitals.
static void write_rules(FILE *out, Height height) {
  int count = 0;
  for (int i = 0; i < height.genes; i++) count = 3 * count + 2;

  int order[count];
  for (int i = 0; i < count; i++) {
    int place = height.style == shuffled ? rand() % (i + 1) : i;
    if (place < i) order[i] = order[place];
    order[place] = height.style == with_blanks ? count - i : i + 1;
  }

  for (int i = 0; i < count; i++) write_rule(out, height, order[i]);
}

static odds_Crop compile_height(Height height) {
  char *text;
  size_t size;
  FILE *out = open_memstream(&text, &size);
  CHECK(out);
  for (int i = 0; i < 10; i++) {
    fprintf(out, "gene %c %c %c", 'A' + i, 'A' + i, 'a' + i);
    for (int spare = 0; i == 9 && spare < height.spare_versions; spare++) fprintf(out, " s%d", spare);
    fputs("\n", out);
    if (i > 0) fprintf(out, "link %c %c 10%%\n", 'A' + i - 1, 'A' + i);
  }

  fprintf(out, "trait height\n%s\n", height.before ? height.before : "");
  for (int one = 0; one < height.spare_versions; one++) {
    for (int other = 0; other <= one; other++) fprintf(out, "if J=s%d/s%d then spare\n", one, other);
  }

  write_rules(out, height);
  fprintf(out, "%s\notherwise h0\n", height.after ? height.after : "");
  CHECK(fclose(out) == 0);

  odds_Crop crop = compile(text);
  free(text);
  return crop;
}

// Times are the processor's, and are judged by the cross's, so that a slow or busy machine passes.
typedef struct { odds_Progeny progeny; clock_t time; } TimedCross;

static TimedCross self_hybrid(Height height) {
  odds_Crop crop = compile_height(height);
  odds_Plant parent = read_plant(&crop, hybrid);
  clock_t start = clock();
  odds_Progeny progeny = cross(&crop, &parent, &parent);
  clock_t time = clock() - start;
  odds_drop_Plant(&parent);
  odds_drop_Crop(&crop);
  return (TimedCross){progeny, time};
}

static bool is_soon(const char *what, clock_t time, clock_t cross_time) {
  double seconds = (double)time / CLOCKS_PER_SEC, crossing = (double)cross_time / CLOCKS_PER_SEC;
  fprintf(stderr, "%.2f s, where the cross took %.2f s: %s\n", seconds, crossing, what);
  return seconds < 2 * crossing;
}

// Checks the condition, and that working it out took less than twice as long as the cross.
#define CHECK_SOON(timed, condition) do { \
    clock_t start = clock(); \
    CHECK(condition); \
    CHECK(is_soon(#condition, clock() - start, (timed).time)); \
  } while (0)

static bool has_phenotypes(const odds_Progeny *progeny, size_t count, const char *likeliest, const char *chance) {
  odds_PhenotypeList list = odds_Progeny_phenotypes(progeny);
  bool is_same = list.size == count && is_text(list.data[0].traits, likeliest) &&
                 is_fraction(&list.data[0].chance, chance);
  odds_drop_PhenotypeList(&list);
  return is_same;
}

static void adds_up_eight_genes(Height height) {
  const char *middle = "30662301970739/200000000000000";
  TimedCross selfed = self_hybrid(height);
  CHECK_SOON(selfed, sows(plan_for(&selfed.progeny, "height=h8"), 19, middle));
  CHECK_SOON(selfed, sows(plan_for(&selfed.progeny, "height=h0"), 51, "22876792454961/400000000000000"));
  CHECK_SOON(selfed, bought(&selfed.progeny, "height=h8", one_plant, 20) == 964151);
  CHECK_SOON(selfed, has_phenotypes(&selfed.progeny, 17, "height=h8", middle));
  odds_drop_Progeny(&selfed.progeny);
}

static void adds_up_ten_genes(Height height) {
  const char *middle = "116866448601701149/1000000000000000000";
  TimedCross selfed = self_hybrid(height);
  CHECK_SOON(selfed, sows(plan_for(&selfed.progeny, "height=h10"), 25, middle));
  CHECK_SOON(selfed, bought(&selfed.progeny, "height=h10", one_plant, 25) >= 950000);
  CHECK_SOON(selfed, has_phenotypes(&selfed.progeny, 21, "height=h10", middle));
  odds_drop_Progeny(&selfed.progeny);
}

static void the_first_rule_that_applies_decides(void) {
  TimedCross first = self_hybrid((Height){.genes = 8, .before = "if I=i/i then dwarf"});
  CHECK_SOON(first, sows(plan_for(&first.progeny, "height=dwarf"), 11, "1/4"));
  odds_drop_Progeny(&first.progeny);

  TimedCross last = self_hybrid((Height){.genes = 8, .after = "if I=i/i then dwarf"});
  CHECK_SOON(last, kind_of(plan_for(&last.progeny, "height=dwarf A=A/_")) == odds_Plan_impossible);
  odds_drop_Progeny(&last.progeny);
}

int main(int argc, char **argv) {
  CHECK(argc == 2);
  for (Style style = 0; style < style_count; style++) {
    if (strcmp(argv[1], "10") == 0) {
      adds_up_ten_genes((Height){.genes = 10, .style = style});
    } else {
      // The links are all alike, so the last eight genes give the same answers as the first.
      adds_up_eight_genes((Height){.genes = 8, .style = style});
      adds_up_eight_genes((Height){.first_gene = 2, .genes = 8, .style = style});
    }
  }

  adds_up_eight_genes((Height){.genes = 8, .spare_versions = 100});
  the_first_rule_that_applies_decides();
}
