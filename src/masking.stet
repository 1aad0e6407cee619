// What a trait's rules mean, for the claims. This calls none of the code that it judges.

import ./conditions { Condition }
import ./plant { Plant }
import ./traits { Rule, Trait }

pub spec fn meets(plant: Plant, condition: Condition) -> Bool {
  pair = plant.pairs.get(condition.gene) else return false
  (pair.left == condition.version and pair.right == (condition.other else pair.right))
    or (pair.right == condition.version and pair.left == (condition.other else pair.left))
}

pub spec fn applies(rule: Rule, plant: Plant) -> Bool {
  every condition in rule.conditions { meets(plant, condition) }
}

// Says that the rule at this position applies, and that no earlier one masks it.
spec fn decides(rules: [Rule], at: Int, plant: Plant) -> Bool {
  0 <= at < rules.size
    and applies(rules[at], plant)
    and every earlier in 0..at { not applies(rules[earlier], plant) }
}

// The value of the trait that the plant shows.
pub spec fn shown_value(about: Trait, plant: Plant) -> [u8] {
  claim every at, rule in about.rules {
    if decides(about.rules, at, plant) { result == rule.value.bytes }
  }

  at = about.rules.find_where(rule => applies(rule, plant)) else return about.otherwise.bytes
  about.rules[at].value.bytes
}

// Every trait that the plant shows, as in "flower=purple pollen=long".
pub spec fn appearance(traits: [Trait], plant: Plant) -> [u8] {
  traits.map(about => about.name.bytes + ['='] + shown_value(about, plant)).join(" ")
}
