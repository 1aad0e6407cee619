import random
import ./crop { Crop }

// Each rule has its own value. The last two overlap the others, and say nothing about some genes.
fn crop_with_many_rules() -> Crop {
  pairs = ["0/0", "0/1", "1/1", "2/_"]
  var text = "gene A 0 1 2\ngene B 0 1 2\ngene C 0 1 2\ngene D 0 1 2\ngene E 0 1 2\ntrait t\n"
  for at in 0..900 {
    words = List.filled_by(5, place => "{Char(u8('E' - place))}={pairs[at / 4.pow(place) % 4]}")
    text += "if {words.join(" ")} then v{at}\n"
  }

  Crop.compile("{text}if C=1/_ then late\nif B=0/_ then last\notherwise other")
}

test "a sieve's answer doesn't depend on the plants before" {
  crop = crop_with_many_rules()
  var rng = random.new(each(u64(1), 2, 3))
  var sieve = Sieve.new(crop.traits[0]), plant = crop.read_plant("A=0/0 B=0/0 C=0/0 D=0/0 E=0/0")
  for _ in 0..1000 {
    plant.pairs[rng.below(5)] = Pair { left: rng.below(3), right: rng.below(3) }
    expect sieve.value_in(plant) == crop.traits[0].value_in(plant)
  }
}
