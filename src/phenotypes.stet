// Groups offspring by the traits that they show.

import big { Nat }
import ./chance { Fraction }
import ./inheritance { Seed, is_share_of }
import ./masking { appearance }
import ./offspring { Offspring, is_distribution }
import ./plant { Plant }
import ./sieve { Sieve }
import ./tally { add_weight, total_weight, weight_in }
import ./traits { Trait }

// A value for every trait, as in "flower=purple pollen=long", and the chance that a seed shows
// them.
pub data Phenotype { traits: Text, chance: Fraction }

// Says that the chances are above zero, share this denominator, and add up to one.
pub spec fn adds_up_to_one(phenotypes: [Phenotype], denominator: Nat) -> Bool {
  phenotypes.sum(phenotype => phenotype.chance.numerator.value()) == denominator.value()
    and every phenotype in phenotypes {
      phenotype.chance.denominator == denominator and phenotype.chance.numerator.value() > 0
    }
}

// Says that whatever a seed can show is listed, with the chance that a seed shows it.
pub spec fn are_phenotypes_of(listed: [Phenotype], seeds: [Seed], traits: [Trait]) -> Bool {
  is_complete = every seed in seeds {
    seed.weight == 0 or any shown in listed { shown.traits.bytes == appearance(traits, seed.plant) }
  }

  is_complete and every shown in listed {
    is_share_of(shown.chance, seeds, plant => appearance(traits, plant) == shown.traits.bytes)
  }
}

// Says that what each offspring shows is listed once, with the total of the offspring that show it.
pub spec fn is_grouping_of(
  phenotypes: [Phenotype],
  offspring: [Offspring],
  traits: [Trait],
) -> Bool {
  phenotypes.all_distinct(phenotype => phenotype.traits)
    and (every kind in offspring {
      any phenotype in phenotypes { phenotype.traits.bytes == appearance(traits, kind.plant) }
    })
    and every phenotype in phenotypes {
      phenotype.chance.numerator.value()
        == weight_showing(offspring, traits, phenotype.traits.bytes)
    }
}

pub spec fn weight_showing(offspring: [Offspring], traits: [Trait], shown: [u8]) -> Int {
  offspring.sum(kind => if appearance(traits, kind.plant) == shown {
    kind.chance.numerator.value()
  } else {
    0
  })
}

// Returns the phenotypes with the likeliest first. Ties keep the order of the offspring.
pub fn list_phenotypes(
  traits: [Trait],
  offspring: [Offspring],
  denominator: Nat,
) -> List<Phenotype> {
  proved require is_distribution(offspring, denominator) and denominator.value() > 0

  claim adds_up_to_one(result, denominator)
  claim is_grouping_of(result, offspring, traits)

  var tally = Map<Text, Nat>(), sieves = traits.map(about => Sieve.new(about)), text = ""
  for at, kind in offspring {
    invariant total_weight(tally) == offspring[..at].sum(done => done.chance.numerator.value())
    invariant are_sieves_of(sieves, traits)
    invariant every _, weight in tally { weight.value() > 0 }
    invariant every shown: Text {
      weight_in(tally, shown) == weight_showing(offspring[..at], traits, shown.bytes)
    }

    invariant every done in offspring[..at] {
      any shown, _ in tally { shown.bytes == appearance(traits, done.plant) }
    }

    describe(edit text, edit sieves, kind.plant)
    add_weight(edit tally, text, kind.chance.numerator)
  }

  prove not denominator.is_zero()
  var phenotypes = tally.entry_list().map(entry => {
    Phenotype { traits: entry.key, chance: Fraction { numerator: entry.value, denominator } }
  })

  prove phenotypes.sum(phenotype => phenotype.chance.numerator.value()) == denominator.value()
  spec unsorted = phenotypes
  phenotypes.sort_with((one, other) => one.chance.numerator.compare(other.chance.numerator) > 0)
  proof permutation_sum(phenotypes, unsorted, phenotype => phenotype.chance.numerator.value())
  phenotypes
}

spec fn are_sieves_of(sieves: [Sieve], traits: [Trait]) -> Bool {
  sieves.size == traits.size and every at, about in traits { identical(sieves[at].about, about) }
}

// One text serves for all the offspring, since growing a new one for each is much slower.
fn describe(edit text: Text, edit sieves: [Sieve], plant: Plant) {
  spec traits = old sieves.map(sieve => sieve.about)

  claim text.bytes == appearance(traits, plant) and are_sieves_of(sieves, traits)

  text.clear()
  for at, edit sieve in sieves {
    invariant text.bytes == appearance(traits[..at], plant) and are_sieves_of(sieves, traits)

    if at > 0 { text.push(' ') }
    text.add(sieve.about.name)
    text.push('=')
    text.add(sieve.value_in(plant))
  }
}
