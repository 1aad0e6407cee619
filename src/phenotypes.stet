// Groups offspring by the traits that they show.

import big { Nat }
import ./chance { Fraction }
import ./offspring { Offspring, is_distribution }
import ./plant { Plant }
import ./tally { add_weight, total_weight }
import ./traits { Trait }

// A value for every trait, as in "flower=purple pollen=long", and the chance that a seed shows
// them.
pub data Phenotype { traits: Text, chance: Fraction }

// Says that the chances are above zero, share this denominator, and add up to one.
pub spec fn adds_up_to_one(phenotypes: [Phenotype], denominator: Nat) -> Bool {
  phenotypes.sum(phenotype => phenotype.chance.numerator.value()) == denominator.value()
    and every phenotype in phenotypes {
      phenotype.chance.denominator == denominator and phenotype.chance.numerator.value() > 0
    }
}

// Returns the phenotypes with the likeliest first. Ties keep the order of the offspring.
pub fn list_phenotypes(
  traits: [Trait],
  offspring: [Offspring],
  denominator: Nat,
) -> List<Phenotype> {
  proved require is_distribution(offspring, denominator) and denominator.value() > 0

  claim adds_up_to_one(result, denominator)

  var tally = Map<Text, Nat>()
  for at, kind in offspring {
    invariant total_weight(tally) == offspring[..at].sum(done => done.chance.numerator.value())
    invariant every _, weight in tally { weight.value() > 0 }

    add_weight(edit tally, describe(traits, kind.plant), kind.chance.numerator)
  }

  var phenotypes = tally.entry_list().map(entry => {
    Phenotype { traits: entry.key, chance: Fraction { numerator: entry.value, denominator } }
  })

  prove phenotypes.sum(phenotype => phenotype.chance.numerator.value()) == denominator.value()
  spec unsorted = phenotypes
  phenotypes.sort_with((one, other) => one.chance.numerator.compare(other.chance.numerator) > 0)
  proof permutation_sum(phenotypes, unsorted, phenotype => phenotype.chance.numerator.value())
  phenotypes
}

fn describe(traits: [Trait], plant: Plant) -> Text {
  traits.map(each => "{each.name}={each.value_in(plant)}").join(" ")
}
