const eighth = Ratio { numerator: 1, denominator: 8 }

expect Ratio.parse(each("0.125", ".125", "12.5%", "1/8", "25/200")) == eighth
expect Ratio.parse(each("0", "0%", "0/7")) == Ratio { numerator: 0, denominator: 1 }
expect Ratio.parse("0.999999999999999999")?.denominator == 1_000_000_000_000_000_000

expect Ratio.parse(each("", ".", "%", "1/0", "1/", "/2", "1/2/3", "1/2%", "1.2.3")) is none
expect Ratio.parse(each("-0.1", "+1", "0.-1", "1e-3", "0,5", " 1", "5%%")) is none
expect Ratio.parse(each("0.0000000000000000001", "1/9223372036854775808")) is none

test "a decimal is read without rounding" (millionths: u32) {
  ratio = Ratio.parse("{millionths / 1_000_000}.{(millionths % 1_000_000).zero_pad(6)}")
    else panic("it's a decimal")
  expect ratio.numerator * 1_000_000 == Int(millionths) * ratio.denominator
}

fn fraction(numerator: u64, denominator: u64) -> Fraction {
  Fraction { numerator: Nat.from_u64(numerator), denominator: Nat.from_u64(denominator) }
}

expect fraction(18, 32).text() == "9/16"
expect fraction(4, 4).text() == "1/1"
expect fraction(18, 32).to_float() == 0.5625
