// Tests the library through its C interface.
#include "odds.h"
#include <stdio.h>
#include <stdlib.h>
#include <string.h>

#define CHECK(condition) \
  ((condition) ? (void)0 : (fprintf(stderr, "line %d: %s\n", __LINE__, #condition), exit(1)))

static odds_Bytes bytes(const char *text) {
  return (odds_Bytes){(const uint8_t *)text, strlen(text)};
}

static void reads_a_ratio(void) {
  odds_RatioOrNone ratio = odds_Ratio_parse(bytes("95%"));
  CHECK(ratio.is_some && ratio.value.numerator == 19 && ratio.value.denominator == 20);
  CHECK(!odds_Ratio_parse(bytes("\xff")).is_some);
}

int main(void) {
  reads_a_ratio();
}
