// The traits that a breeder wants in one plant, as in `flower=purple pollen=long`.

import ./input { refuse }
import ./plant { Plant }
import ./traits { Trait }

pub type Target { wishes: List<Wish> }

type Wish { about: Trait, value: Text }

// A name that the crop doesn't have is refused, so that a misspelling isn't taken to be impossible.
pub fn Target.parse(traits: [Trait], text: Str) -> Target {
  var wishes = List<Wish>()
  for word in text.words() {
    (name, after) = word.cut('=')
    value = after else refuse("expected TRAIT=VALUE, and not '{word}'")
    about =
      traits.first_where(known => known.name == name) else refuse("there's no trait named '{name}'")
    if not about.has_value(value) { refuse("{name} has no value named '{value}'") }
    if wishes.any(wish => wish.about.name == name) { refuse("{name} is given twice") }
    wishes.push(Wish { about, value })
  }

  if wishes.is_empty() { refuse("no traits are wanted") }
  Target { wishes }
}

pub fn Target.is_met_by(self, plant: Plant) -> Bool {
  @wishes.all(wish => wish.about.value_in(plant) == wish.value)
}
