// Traits, and the rules that decide which value of each a plant shows.

import ./conditions { Condition, read_condition }
import ./gene_map { Gene }
import ./input { refuse, check_name }
import ./masking { applies, shown_value }
import ./plant { Plant }

pub data Rule { conditions: List<Condition>, value: Text }

pub spec fn ask_only_about(rules: [Rule], gene_count: Int) -> Bool {
  every rule in rules {
    every condition in rule.conditions { condition.gene < gene_count }
  }
}

pub fn Rule.applies_to(self, plant: Plant) -> Bool {
  claim result == applies(self, plant)

  @conditions.all(condition => condition.is_met_by(plant))
}

fn Rule.always_masks(self, later: Rule, genes: [Gene]) -> Bool {
  @conditions.all(wider => {
    gene = genes.get(wider.gene) else panic("a rule only asks about its crop's genes")

    // Every plant meets a condition on a gene that has only one version.
    gene.versions.size == 1 or later.conditions.any(condition => condition.implies(wider))
  })
}

pub data Trait {
  name: Text,
  // The values after the trait's name. If there are none, its lines may give any.
  listed: Set<Text>,
  rules: List<Rule>,
  otherwise: Text,
}

spec fn allows(listed: Set<Text>, value: Text) -> Bool { listed.size == 0 or listed.has(value) }

pub spec fn give_only(rules: [Rule], listed: Set<Text>) -> Bool {
  every rule in rules { allows(listed, rule.value) }
}

pub spec fn Trait.keeps_to_its_list(self) -> Bool {
  give_only(@rules, @listed) and allows(@listed, @otherwise)
}

// Returns the first listed value that none of the trait's lines gives.
pub fn Trait.unused_value(self) -> Text? {
  given = Set.of(@rules.map(rule => rule.value) + [@otherwise])
  @listed.difference(given).keys().first()
}

pub fn Trait.has_value(self, value: Str) -> Bool {
  @otherwise == value or @rules.any(rule => rule.value == value)
}

// The first rule that applies decides, and so it masks the genes that later rules ask about.
pub fn Trait.value_in(self, plant: Plant) -> Str {
  claim result.bytes == shown_value(self, plant)

  if @rules.first_where(rule => rule.applies_to(plant)) is some(rule) {
    rule.value
  } else {
    @otherwise
  }
}

// Reads the values from a line such as `trait flower white purple red`.
pub fn read_list(trait_name: Str, words: [Str]) -> Set<Text> {
  var listed = Set<Text>()
  for value in words {
    check_name(value)
    if not listed.add(value) { refuse("{trait_name} lists '{value}' twice") }
  }

  listed
}

// Checks the value that a rule or an `otherwise` gives.
pub fn check_value(trait_name: Str, listed: Set<Text>, value: Str) {
  check_name(value)
  if not listed.is_empty() and not listed.has(value) {
    refuse("{trait_name} doesn't list a value named '{value}'")
  }
}

// Adds a rule, from the rest of a line such as `if Color=C/_ Pigment=p/p then red`.
pub fn add_rule(
  edit rules: List<Rule>,
  trait_name: Str,
  listed: Set<Text>,
  genes: [Gene],
  words: [Str],
) {
  proved require ask_only_about(rules, genes.size), give_only(rules, listed)

  claim never panics
  claim ask_only_about(rules, genes.size) and give_only(rules, listed)

  if words.size < 3 or words[words.size - 2] != "then" {
    refuse("expected 'if GENE=VERSION/VERSION... then VALUE'")
  }

  value = words[words.size - 1]
  check_value(trait_name, listed, value)

  var conditions = List<Condition>()
  for word in words[..words.size - 2] {
    condition = read_condition(genes, word)
    if conditions.any(earlier => earlier.gene == condition.gene) {
      refuse("'{word}' is this rule's second condition on that gene")
    }

    conditions.push(condition)
  }

  // Rules in the wrong order would have a trait that can be bred reported as impossible.
  rule = Rule { conditions, value }
  if rules.any(earlier => earlier.always_masks(rule, genes)) {
    refuse("this rule can never apply, because an earlier one always masks it")
  }

  rules.push(rule)
}
