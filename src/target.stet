// The traits and genes that a breeder wants in one plant, as in `flower=purple Pollen=L/L`.

import ./conditions { Condition, read_condition }
import ./gene_map { Gene }
import ./input { refuse }
import ./masking { meets, shown_value }
import ./plant { Plant }
import ./sieve { Sieve }
import ./traits { Trait }

pub type Target { wishes: List<Wish> }

type Wish = shows(TraitValue) | carries(Condition)

type TraitValue { about: Trait, value: Text }

// Says that each word of the text gives one wish, about one of these genes or traits.
pub spec fn Target.is_written_as(self, text: Str, genes: [Gene], traits: [Trait]) -> Bool {
  words = text.word_list()
  @wishes.size == words.size
    and every at, wish in @wishes { wish.is_written_as(words[at], genes, traits) }
}

spec fn Wish.is_written_as(self, word: [u8], genes: [Gene], traits: [Trait]) -> Bool {
  match self {
    :shows(TraitValue { about, value }) =>
      traits.has(about) and word == about.name.bytes + ['='] + value.bytes
    :carries(condition) => condition.is_written_as(word, genes)
  }
}

// A name that the crop doesn't have is refused, so that a misspelling isn't taken to be impossible.
pub fn Target.parse(genes: [Gene], traits: [Trait], text: Str) -> Target {
  claim if succeeds { result.is_written_as(text, genes, traits) }

  var wishes = List<Wish>()
  for word in text.words() {
    wish = read_wish(genes, traits, word)
    if wishes.any(earlier => earlier.has_subject_of(wish)) {
      refuse("{word.cut('=').0} is given twice")
    }

    wishes.push(wish)
  }

  if wishes.is_empty() { refuse("no traits are wanted") }
  Target { wishes }
}

fn read_wish(genes: [Gene], traits: [Trait], word: Str) -> Wish {
  claim if succeeds { result.is_written_as(word, genes, traits) }

  if word.has('/') { return :carries(read_condition(genes, word)) }

  (name, after) = word.cut('=')
  value = after else refuse("expected TRAIT=VALUE, and not '{word}'")
  about =
    traits.first_where(known => known.name == name) else refuse("there's no trait named '{name}'")
  if not about.has_value(value) { refuse("{name} has no value named '{value}'") }
  :shows(TraitValue { about, value })
}

// A gene and a trait are different subjects, even if they share a name.
fn Wish.has_subject_of(self, other: Wish) -> Bool {
  match self {
    :shows(ours) => other is :shows(theirs) and ours.about.name == theirs.about.name
    :carries(ours) => other is :carries(theirs) and ours.gene == theirs.gene
  }
}

// This isn't `Matcher.accepts`, so that a slip in that code can't change the claims too.
pub spec fn Target.wants(self, plant: Plant) -> Bool {
  every wish in @wishes {
    match wish {
      :shows(wanted) => shown_value(wanted.about, plant) == wanted.value.bytes
      :carries(condition) => meets(plant, condition)
    }
  }
}

// Tries a target on one plant after another.
pub type Matcher { pub readonly target: read Target, checks: List<Check> }
  claim @checks.size == @target.wishes.size
  claim every at, check in @checks { check.is_for(@target.wishes[at]) }

type Check = shows(Sieve, Str) | carries(Condition)

spec fn Check.is_for(self, wish: Wish) -> Bool {
  match self {
    :shows(sieve, value) =>
      wish is :shows(wanted) and identical(sieve.about, wanted.about) and value == wanted.value
    :carries(condition) => wish is :carries(wanted) and condition == wanted
  }
}

pub fn Matcher.new(target: Target) -> Matcher {
  claim identical(result.target, target)

  checks = target.wishes.map(wish => match wish {
    :shows(wanted) => Check.shows(Sieve.new(wanted.about), wanted.value)
    :carries(condition) => Check.carries(condition)
  })

  Matcher { target, checks }
}

pub fn Matcher.accepts(edit self, plant: Plant) -> Bool {
  claim result == @target.wants(plant) and identical(@target, old @target)

  for edit check in @checks {
    is_met = match edit check {
      :shows(sieve, value) => sieve.value_in(plant) == value
      :carries(condition) => condition.is_met_by(plant)
    }

    if not is_met { return false }
  }

  true
}
