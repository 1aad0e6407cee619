import ./crop { Crop }

type Version = Int where 0 <= it <= 2

// Each rule has its own value. The last two overlap the others, and say nothing about some genes.
fn crop_with_many_rules() -> Crop {
  pairs = ["0/0", "0/1", "1/1", "2/_"]
  var text = "gene A 0 1 2\ngene B 0 1 2\ngene C 0 1 2\ngene D 0 1 2\ntrait t\n"
  for at in 0..200 {
    (a, b, c, d) = (pairs[at % 4], pairs[at / 4 % 4], pairs[at / 16 % 4], pairs[at / 64])
    text += "if D={d} A={a} C={c} B={b} then v{at}\n"
  }

  Crop.compile("{text}if C=1/_ then late\nif A=0/_ then last\notherwise other")
}

test "a sieve's answer doesn't depend on the plants before" (
  changes: List<(u8, Version, Version)>,
) {
  crop = crop_with_many_rules()
  var sieve = Sieve.new(crop.traits[0]), plant = crop.read_plant("A=0/0 B=0/0 C=0/0 D=0/0")
  for (gene, left, right) in changes {
    plant.pairs[gene % 4] = Pair { left, right }
    expect sieve.value_in(plant) == crop.traits[0].value_in(plant)
  }
}
