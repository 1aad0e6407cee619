import /tests/helpers { fraction, nat }

const eighth = Ratio { numerator: 1, denominator: 8 }

expect Ratio.parse(each("0.125", ".125", "12.5%", "1/8", "25/200")) == eighth
expect Ratio.parse(each("0", "0%", "0/7")) == Ratio { numerator: 0, denominator: 1 }
expect Ratio.parse("0.999999999999999999")?.denominator == 1_000_000_000_000_000_000

expect Ratio.parse(each("", ".", "%", "1/0", "1/", "/2", "1/2/3", "1/2%", "1.2.3")) is none
expect Ratio.parse(each("-0.1", "+1", "0.-1", "1e-3", "0,5", " 1", "5%%")) is none
expect Ratio.parse(each("0.0000000000000000001", "1/9223372036854775808")) is none

expect Ratio.parse("99.9999999999999999%")?.denominator == 1_000_000_000_000_000_000
expect Ratio.parse("0.00000000000000001%") is none
expect Ratio.parse("1/9223372036854775807")?.denominator == Int.max_value()
expect Ratio.parse("9223372036854775808/1") is none

test "a decimal is read without rounding" (millionths: u32) {
  ratio = Ratio.parse("{millionths / 1_000_000}.{(millionths % 1_000_000).zero_pad(6)}")
    else panic("it's a decimal")
  expect ratio.numerator * 1_000_000 == Int(millionths) * ratio.denominator
}

expect fraction(18, 32).text() == "9/16"
expect fraction(4, 4).text() == "1/1"
expect fraction(18, 32).to_float() == 0.5625

fn raised(base: Int, exponent: Size) -> Nat { nat(base).pow(exponent) }

// The digits and doubles from here on were worked out with Python's exact fractions.
test "a fraction that's over 64 bits in lowest terms keeps every digit" {
  common = each(raised(1, 1), raised(2, 64), raised(21, 30), raised(10, 400))
  long = Fraction { numerator: raised(3, 50).mul(common), denominator: raised(7, 40).mul(common) }
  expect long.text() == "717897987691852588770249/6366805760909027985741435139224001"
  expect long.to_float() == 1.1275638281594975e-10
}

test "the zeros inside a long number are written" {
  zeros = each(18, 19, 20, 37, 38, 39, 340)
  denominator = raised(10, zeros + 1).add(nat(1))
  expect Fraction { numerator: raised(10, zeros), denominator }.text()
    == "1{"0".repeat(zeros)}/1{"0".repeat(zeros)}1"
}

// Running Euclid's algorithm backward from 0/1 gives two numbers with no common factor.
test "any common factor is taken out" (quotients: List<u64>, factor: List<u64>) {
  var above = Nat.zero(), below = nat(1)
  for quotient in quotients.first_items(18) {
    (above, below) = (copy below, below.mul(Nat.from_u64(quotient)).add(below).add(above))
  }

  common = Nat.from_limbs(factor.first_items(18)).add(nat(1))
  expect Fraction { numerator: above.mul(common), denominator: below.mul(common) }.text()
    == "{above}/{below}"
}

test "a double is rounded once, by all of the fraction's bits" {
  // This is halfway between 0.5 and the next double.
  tie = Fraction { numerator: raised(2, 199).add(raised(2, 146)), denominator: raised(2, 200) }
  expect tie.to_float() == 0.5
  expect Fraction { ..tie, numerator: tie.numerator.add(nat(1)) }.to_float() == 0.5000000000000001
}

test "a chance that's too small for a double gives zero" {
  (exponent, nearest) = each((1022, 2.2250738585072014e-308), (1074, 5.0e-324), (1136, 0.0))
  expect Fraction { numerator: nat(1), denominator: raised(2, exponent) }.to_float() == nearest
}

expect Fraction { numerator: raised(2, 1024), denominator: nat(1) }.to_float() == F64.infinity()
