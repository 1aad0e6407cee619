// The traits that a breeder wants in one plant, as in `flower=purple pollen=long`.

import ./input { refuse }
import ./masking { shown_value }
import ./plant { Plant }
import ./traits { Trait }

pub type Target { wishes: List<Wish> }

type Wish { about: Trait, value: Text }

// Says that each word of the text gives one wish, about one of these traits.
pub spec fn Target.is_written_as(self, text: Str, traits: [Trait]) -> Bool {
  words = text.word_list()
  @wishes.size == words.size and every at, wish in @wishes {
    traits.has(wish.about) and words[at] == wish.about.name.bytes + ['='] + wish.value.bytes
  }
}

// A name that the crop doesn't have is refused, so that a misspelling isn't taken to be impossible.
pub fn Target.parse(traits: [Trait], text: Str) -> Target {
  claim if succeeds { result.is_written_as(text, traits) }

  var wishes = List<Wish>()
  for word in text.words() {
    (name, after) = word.cut('=')
    value = after else refuse("expected TRAIT=VALUE, and not '{word}'")
    about =
      traits.first_where(known => known.name == name) else refuse("there's no trait named '{name}'")
    if not about.has_value(value) { refuse("{name} has no value named '{value}'") }
    if wishes.any(wish => wish.about.name == name) { refuse("{name} is given twice") }
    wishes.push(Wish { about, value })
  }

  if wishes.is_empty() { refuse("no traits are wanted") }
  Target { wishes }
}

// This isn't `is_met_by`, so that a slip in that code can't change the claims too.
pub spec fn Target.wants(self, plant: Plant) -> Bool {
  every wish in @wishes { shown_value(wish.about, plant) == wish.value.bytes }
}

pub fn Target.is_met_by(self, plant: Plant) -> Bool {
  claim result == @wants(plant)

  @wishes.all(wish => wish.about.value_in(plant) == wish.value)
}
