// What the tests of the C interface share.
#include "odds.h"
#include <stdio.h>
#include <stdlib.h>
#include <string.h>

#define CHECK(condition) \
  ((condition) ? (void)0 : (fprintf(stderr, "line %d: %s\n", __LINE__, #condition), exit(1)))

static odds_Bytes bytes(const char *text) {
  return (odds_Bytes){(const uint8_t *)text, strlen(text)};
}

static const odds_Ratio usual = {95, 100};

static bool is_text(odds_Text text, const char *expected) {
  return text.size == strlen(expected) && memcmp(text.data, expected, text.size) == 0;
}

static bool is_fraction(const odds_Fraction *chance, const char *expected) {
  odds_Text text = odds_Fraction_text(chance);
  bool is_same = is_text(text, expected);
  odds_drop_Text(&text);
  return is_same;
}

static odds_Crop compile(const char *description) {
  odds_CropOrProblem crop = odds_Crop_compile(bytes(description));
  CHECK(crop.kind == odds_CropOrProblem_ok);
  return crop.ok;
}

static odds_Plant read_plant(const odds_Crop *crop, const char *text) {
  odds_PlantOrProblem plant = odds_Crop_read_plant(crop, bytes(text));
  CHECK(plant.kind == odds_PlantOrProblem_ok);
  return plant.ok;
}
