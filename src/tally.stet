// Adds up the weights of outcomes that can come about in several ways.

import big { Nat }

pub spec fn total_weight<K: Key>(tally: Map<K, Nat>) -> Int {
  tally.entry_list().sum(entry => entry.value.value())
}

pub spec fn weight_in<K: Key>(tally: Map<K, Nat>, outcome: K) -> Int {
  if tally.get(outcome) is some(weight) { weight.value() } else { 0 }
}

pub fn add_weight<K: Key + Copy + Owned>(edit tally: Map<K, Nat>, take outcome: K, weight: Nat) {
  claim total_weight(tally) == total_weight(old tally) + weight.value()

  sum = if tally.get(outcome) is some(so_far) { so_far.add(weight) } else { weight }
  tally[outcome] = sum
}
