// Finds a trait's value in one plant after another, without trying all of its rules on each.
//
// A plant's first gene rules out some of the rules, its second gene some of the rest, and so on.
// Offspring are sorted, so each mostly begins with the same genes as the last, and that work can
// be kept. Plants in any other order get the same answers, only more slowly.

import ./masking { shown_value }
import ./plant { Pair, Plant }
import ./traits { Rule, Trait }

// Sifting doesn't pay for this many rules.
const few_rules = 64

pub type Sieve {
  pub readonly about: read Trait,
  // The pairs of each gene that the plants so far have had. One cross gives only a few, and rules
  // that need others are left out, or those about a late gene would be sifted for every plant.
  seen: List<List<Pair>>,
  // The last plant's first pairs, as many as it took to leave few rules.
  pairs: List<Pair>,
  // Item n has the positions of the rules that the first n pairs don't rule out, in order.
  shortlists: List<List<Size>>,
}
  claim @shortlists.size == @pairs.size + 1
  claim every n, shortlist in @shortlists {
    is_shortlist(shortlist, @about.rules, @seen, @pairs, n)
  }

spec fn is_shortlist(
  shortlist: [Size],
  rules: [Rule],
  seen: [List<Pair>],
  pairs: [Pair],
  n: Int,
) -> Bool {
  shortlist.is_sorted()
    and (every at in shortlist { at < rules.size })
    and every at, rule in rules {
      shortlist.has(at) or not may_apply_among(rule, seen) or is_ruled_out(rule, pairs, n)
    }
}

spec fn is_ruled_out(rule: Rule, pairs: [Pair], n: Int) -> Bool {
  any gene, pair in pairs { gene < n and not may_apply_with(rule, gene, pair) }
}

pub fn Sieve.new(about: Trait) -> Sieve {
  claim identical(result.about, about)

  Sieve { about, seen: [], pairs: [], shortlists: [possible_rules(about.rules, [])] }
}

fn possible_rules(rules: [Rule], seen: [List<Pair>]) -> List<Size> {
  claim is_shortlist(result, rules, seen, [], 0)

  var found = List<Size>()
  for at, rule in rules {
    if may_apply_among(rule, seen) { found.push(at) }
  }

  found
}

pub inline fn Sieve.value_in(edit self, plant: Plant) -> Str {
  claim result.bytes == shown_value(@about, plant) and identical(@about, old @about)

  if @about.rules.size <= few_rules { @about.value_in(plant) } else { @sifted_value_in(plant) }
}

fn Sieve.sifted_value_in(edit self, plant: Plant) -> Str {
  claim result.bytes == shown_value(@about, plant) and identical(@about, old @about)

  if not @has_seen(plant) { @start_again_with(plant) }
  @sift_for(plant)
  rules = @about.rules
  prove every at in @shortlists[@pairs.size] { at < rules.size }
  at = @shortlists[@pairs.size].first_where(at => rules[at].applies_to(plant))
    else return @about.otherwise
  rules[at].value
}

fn Sieve.has_seen(self, plant: Plant) -> Bool {
  plant.pairs.size <= @seen.size and every gene, pair in plant.pairs { @seen[gene].has(pair) }
}

fn Sieve.start_again_with(edit self, plant: Plant) {
  claim identical(@about, old @about) and @has_seen(plant)

  @seen.grow_to(plant.pairs.size, [])
  for gene, pair in plant.pairs { _ = @seen[gene].push_unique(pair) }
  @pairs = []
  @shortlists = [possible_rules(@about.rules, @seen)]
}

fn Sieve.sift_for(edit self, plant: Plant) {
  claim identical(@about, old @about) and @seen == old @seen
  claim every gene, pair in @pairs { plant.pairs.get(gene) == pair }

  var gene = 0
  while gene < @pairs.size and plant.pairs.get(gene) == @pairs[gene] { gene += 1 }
  @pairs.truncate(gene)
  @shortlists.truncate(gene + 1)

  // The last gene is left alone, since its shortlist would serve only this plant.
  while @shortlists[gene].size > few_rules and gene < plant.pairs.size - 1 {
    invariant every shortlist in @shortlists {
      every at in shortlist { at < @about.rules.size }
    }

    pair = plant.pairs[gene]
    @shortlists.push(@shortlists[gene].filter(at => may_apply_with(@about.rules[at], gene, pair)))
    @pairs.push(pair)
    gene += 1
  }
}

// Returns false if the rule can't apply to a plant that has this pair of that gene.
fn may_apply_with(rule: Rule, gene: Int, pair: Pair) -> Bool {
  rule.conditions.all(condition => condition.gene != gene or condition.accepts(pair))
}

// Returns false if the rule can't apply to a plant whose pair of each gene is one of these.
fn may_apply_among(rule: Rule, pairs_by_gene: [List<Pair>]) -> Bool {
  rule.conditions.all(condition => {
    pairs = pairs_by_gene.get(condition.gene) else return false
    pairs.any(pair => condition.accepts(pair))
  })
}
