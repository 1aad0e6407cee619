// Traits, and the rules that decide which value of each a plant shows.

import ./conditions { Condition }
import ./masking { applies, shown_value }
import ./plant { Plant }

pub data Rule { conditions: List<Condition>, value: Text }

pub spec fn ask_only_about(rules: [Rule], gene_count: Int) -> Bool {
  every rule in rules {
    every condition in rule.conditions { condition.gene < gene_count }
  }
}

pub fn Rule.applies_to(self, plant: Plant) -> Bool {
  claim result == applies(self, plant)

  @conditions.all(condition => condition.is_met_by(plant))
}

pub data Trait {
  name: Text,
  // The values after the trait's name. If there are none, its lines may give any.
  listed: Set<Text>,
  rules: List<Rule>,
  otherwise: Text,
}

spec fn fits_list(listed: Set<Text>, value: Text) -> Bool { listed.size == 0 or listed.has(value) }

pub spec fn give_only(rules: [Rule], listed: Set<Text>) -> Bool {
  every rule in rules { fits_list(listed, rule.value) }
}

pub spec fn Trait.keeps_to_its_list(self) -> Bool {
  give_only(@rules, @listed) and fits_list(@listed, @otherwise)
}

pub fn Trait.has_value(self, value: Str) -> Bool {
  @otherwise == value or @rules.any(rule => rule.value == value)
}

// The first rule that applies decides, and so it masks the genes that later rules ask about.
pub fn Trait.value_in(self, plant: Plant) -> Str {
  claim result.bytes == shown_value(self, plant)

  if @rules.first_where(rule => rule.applies_to(plant)) is some(rule) {
    rule.value
  } else {
    @otherwise
  }
}
