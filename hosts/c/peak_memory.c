// Tests the largest cross's answers, and that the process's peak memory is within the argument, in GB.
#include "checks.h"
#include <sys/resource.h>

// Six of the gaps are worked out, which makes the chances long.
static const char links[] =
    "link B C 0.15253865629102581\nlink E F 0.19452323777604319\nlink H I 0.06136833878997957\n"
    "link A C 0.24248466780599357\nlink B D 0.37014428974307491\nlink D F 0.33677081339546651\n"
    "link E G 0.27564420048340503\nlink G I 0.37576887774031501\nlink H J 0.34044344784040883\n";

static odds_Crop compile_rusts(void) {
  char description[3000], *end = description;
  for (int gene = 'A'; gene <= 'J'; gene++) {
    end += sprintf(end, "gene %c %c %c y z\ntrait rust_race_%c\n", gene, gene, gene - 'A' + 'a', gene);
    end += sprintf(end, "if %c=%c/y then resistant\nif %c=%c/z then tolerant\n", gene, gene, gene, gene);
    end += sprintf(end, "if %c=y/_ then intermediate\notherwise susceptible\n", gene);
  }

  strcpy(end, links);
  return compile(description);
}

int main(int argc, char **argv) {
  CHECK(argc == 2);
  odds_Crop crop = compile_rusts();
  odds_Progeny progeny = cross_texts(&crop, "A=A/a B=B/b C=C/c D=D/d E=E/e F=F/f G=G/g H=H/h I=I/i J=J/j",
                                     "A=y/z B=y/z C=y/z D=y/z E=y/z F=y/z G=y/z H=y/z I=y/z J=y/z");
  CHECK(odds_Progeny_phenotypes(&progeny).size == 1048576);
  CHECK(sows(plan_for(&progeny, "rust_race_A=resistant"), 11, "1/4"));

  // Linux counts this in KiB.
  struct rusage usage;
  CHECK(getrusage(RUSAGE_SELF, &usage) == 0);
  double peak = usage.ru_maxrss * 1024 / 1e9;
  fprintf(stderr, "The peak was %.2f GB, and README.md gives %s GB\n", peak, argv[1]);
  CHECK(peak <= atof(argv[1]));
}
