// Reads one trait of a crop: its `trait` line, its rules and its `otherwise`.

import ./conditions { Condition, read_condition }
import ./gene_map { Gene }
import ./input { Problem, check_name, refuse }
import ./traits { Rule, Trait, ask_only_about, give_only }

// A trait whose `otherwise` line is still to come.
pub type OpenTrait {
  pub readonly name: Text,
  pub readonly line: Int,
  listed: Set<Text>,
  rules: List<Rule> = [],
}

pub spec fn OpenTrait.is_consistent(self, gene_count: Int) -> Bool {
  ask_only_about(@rules, gene_count) and give_only(@rules, @listed)
}

// Begins a trait, from the rest of a line such as `trait flower white purple red`.
pub fn OpenTrait.begin(earlier: [Trait], words: [Str], line: Int) -> OpenTrait {
  name = words.first() else refuse("expected 'trait NAME'")
  check_name(name)
  if earlier.any(known => known.name == name) { refuse("there's already a trait named '{name}'") }

  var listed = Set<Text>()
  for value in words[1..] {
    check_name(value)
    if not listed.add(value) { refuse("{name} lists '{value}' twice") }
  }

  OpenTrait { name, line, listed }
}

// Adds a rule, from the rest of a line such as `if Color=C/_ Pigment=p/p then red`.
pub fn OpenTrait.add_rule(edit self, genes: [Gene], words: [Str]) {
  proved require @is_consistent(genes.size)

  claim never panics
  claim @is_consistent(genes.size)

  if words.size < 3 or words[words.size - 2] != "then" {
    refuse("expected 'if GENE=VERSION/VERSION... then VALUE'")
  }

  value = words[words.size - 1]
  @check_value(value)

  var conditions = List<Condition>()
  for word in words[..words.size - 2] {
    condition = read_condition(genes, word)
    if conditions.any(earlier => earlier.gene == condition.gene) {
      refuse("'{word}' is this rule's second condition on that gene")
    }

    conditions.push(condition)
  }

  // Rules in the wrong order would have a trait that can be bred reported as impossible.
  rule = Rule { conditions, value }
  if @rules.any(earlier => always_masks(earlier, rule, genes)) {
    refuse("this rule can never apply, because an earlier one always masks it")
  }

  @rules.push(rule)
}

fn always_masks(earlier: Rule, later: Rule, genes: [Gene]) -> Bool {
  earlier.conditions.all(wider => {
    gene = genes.get(wider.gene) else panic("a rule only asks about its crop's genes")

    // Every plant meets a condition on a gene that has only one version.
    gene.versions.size == 1 or later.conditions.any(condition => condition.implies(wider))
  })
}

// Ends the trait, from the rest of a line such as `otherwise red`.
pub fn OpenTrait.end(take self, words: [Str]) -> Trait {
  [value] = words else refuse("expected 'otherwise VALUE'")
  @check_value(value)
  Trait { name: @name, listed: @listed, rules: @rules, otherwise: value }
}

// Checks the value that a rule or an `otherwise` gives.
fn OpenTrait.check_value(self, value: Str) {
  check_name(value)
  if not @listed.is_empty() and not @listed.has(value) {
    refuse("{@name} doesn't list a value named '{value}'")
  }
}

// Names the first listed value that none of the trait's lines gives, if there is one.
pub fn unused_value_problem(about: Trait, line: Int) -> Problem? {
  given = Set.of(about.rules.map(rule => rule.value) + [about.otherwise])
  unused = try about.listed.difference(given).keys().first()
  Problem { message: "{about.name} lists '{unused}', but none of its lines gives it", line }
}
