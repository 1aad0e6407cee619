import /tests/helpers { fraction, ratio }

fn seeds(chance: Str, confidence: Str) -> Int? {
  Ratio { numerator, denominator } = ratio(chance)
  seeds_needed(fraction(numerator, denominator), TrialOptions {}, ratio(confidence))
}

// These are in breeders' tables.
expect ["1/2", "1/4", "1/8", "1/16", "1/64"].map(p => seeds(p, "95%")) == [5, 11, 23, 47, 191]
expect ["1/2", "1/4", "1/8", "1/16", "1/64"].map(p => seeds(p, "99%")) == [7, 17, 35, 72, 293]

expect seeds("1", each("1%", "0.999999999999999999")) == 1

// A confidence that's met exactly needs no extra seed, where logarithms in floats may add one.
expect seeds("1/2", "75%") == 2
expect seeds("0.1", "0.271") == 3
expect seeds("0.1", "0.271000000000000001") == 4

// These are ln(20) / -ln(1 - chance), worked out to 100 digits and rounded up.
expect seeds("0.000000001", "95%") == 2_995_732_273
expect seeds("0.000000000000000001", "95%") == 2_995_732_273_553_990_992

expect seeds("1/9000000000000000000", "95%") is none
