import /tests/helpers { fraction, nat }

// A plain model, which sows one seed at a time and counts the trials that have each number of hits.
fn count_short_trials(seeds: Int, plants: Int, hits: Int, misses: Int) -> Nat {
  var trials = List.filled_by(plants, found => nat(if found == 0 { 1 } else { 0 }))
  for _ in 0..seeds {
    for found in reverse 0..plants {
      trials[found] = trials[found].mul(nat(misses))
      if found > 0 {
        trials[found] = trials[found].add(trials[found - 1].mul(nat(hits)))
      }
    }
  }

  var total = nat(0)
  for count in trials { total = total.add(count) }
  total
}

// Tries the least limit that the model's chance is within, and the one below it.
fn expect_as_model(seeds: Int, plants: Int, hits: Int, misses: Int, out_of: u64) {
  scaled = count_short_trials(seeds, plants, hits, misses).mul(Nat.from_u64(out_of))
  share = scaled.div_rem(nat(hits + misses).pow(seeds)) else panic("a seed hits or misses")
  rounded_down = share.quotient.to_u64() else panic("a chance is at most one")
  least = if share.remainder.is_zero() { rounded_down } else { rounded_down + 1 }

  hit = fraction(hits, hits + misses)
  expect is_shortfall_at_most(seeds, plants, hit, least, out_of)
  expect least == 0 or not is_shortfall_at_most(seeds, plants, hit, least - 1, out_of)
}

test "every small trial ties with its own chance" {
  (hits, misses) = each((0, 1), (1, 0), (1, 1), (1, 2), (2, 1), (3, 7), (6, 15), (20, 1))
  for seeds in 0..=14 {
    for plants in 1..=15 {
      expect_as_model(seeds, plants, hits, misses, u64((hits + misses).pow(seeds)))
    }
  }
}

type FewPlants = Int where 1 <= it <= 40

test "limits just either side are told apart" (seeds: u8, plants: FewPlants, hits: u8, misses: u8) {
  expect_as_model(Int(seeds), plants, Int(hits) + 1, Int(misses), 9_999_999_999_999_999_999)
}

test "the largest tie is settled, even if the chance is far from its lowest terms" {
  half = nat(Int.max_value()).pow(each(0, 19))
  hit = Fraction { numerator: half, denominator: half.shl(1) }
  expect is_shortfall_at_most(1999, 1000, hit, 1, 2)
  expect not is_shortfall_at_most(1999, 1000, hit, (1 << 62) - 1, 1 << 63)
}

test "a chance that misses that tie in its 1,200th bit isn't taken for it" {
  half = nat(Int.max_value()).pow(19)
  denominator = half.shl(1).add(nat(1))
  expect not is_shortfall_at_most(1999, 1000, Fraction { numerator: half, denominator }, 1, 2)
  expect is_shortfall_at_most(
    1999,
    1000,
    Fraction { numerator: half.add(nat(1)), denominator },
    1,
    2,
  )
}

expect is_shortfall_at_most(Int.max_value(), 1000, fraction(1, 2), 1, u64.max_value())
