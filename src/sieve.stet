// Finds a trait's value in one plant after another, without trying all of its rules on each.
//
// A plant's first gene rules out some of the rules, its second gene some of the rest, and so on.
// Offspring are sorted, so each mostly begins with the same genes as the last, and that work can
// be kept. Plants in any other order get the same answers, only more slowly.

import ./masking { shown_value }
import ./plant { Pair, Plant }
import ./traits { Rule, Trait }

// It's quicker to try this many rules than to sift them.
const few_rules = 16

pub type Sieve {
  pub readonly about: read Trait,
  // The last plant's first pairs, as many as it took to leave few rules.
  pairs: List<Pair>,
  // Item n has the positions of the rules that the first n pairs don't rule out, in order.
  shortlists: List<List<Size>>,
}

pub fn Sieve.new(about: Trait) -> Sieve {
  Sieve { about, pairs: [], shortlists: [List.filled_by(about.rules.size, at => at)] }
}

pub inline fn Sieve.value_in(edit self, plant: Plant) -> Str {
  claim result.bytes == shown_value(@about, plant)

  if @about.rules.size <= few_rules { @about.value_in(plant) } else { @sifted_value_in(plant) }
}

fn Sieve.sifted_value_in(edit self, plant: Plant) -> Str {
  @sift_for(plant)
  rules = @about.rules
  at = @shortlists[@pairs.size].first_where(at => rules[at].applies_to(plant))
    else return @about.otherwise
  rules[at].value
}

fn Sieve.sift_for(edit self, plant: Plant) {
  var gene = 0
  while gene < @pairs.size and plant.pairs.get(gene) == @pairs[gene] { gene += 1 }
  @pairs.truncate(gene)
  @shortlists.truncate(gene + 1)

  while @shortlists[gene].size > few_rules and plant.pairs.get(gene) is some(pair) {
    @shortlists.push(@shortlists[gene].filter(at => @about.rules[at].allows(gene, pair)))
    @pairs.push(pair)
    gene += 1
  }
}
