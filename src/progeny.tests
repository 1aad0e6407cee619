fn cross(description: Str, first: Str, second: Str) -> Progeny {
  crop = Crop.compile(description)
  Progeny.of(crop, crop.read_plant(first), crop.read_plant(second))
}

fn Progeny.offspring_lines(self) -> List<Text> {
  @offspring().map(kind => "{@crop.write_plant(kind.plant)} {kind.chance.text()}")
}

expect cross("gene A A a", "A=A/a", "A=a/A").offspring_lines()
  == ["A=A/A 1/4", "A=A/a 1/2", "A=a/a 1/4"]

expect cross("gene S 1 2 3 4 5", "S=4/1", "S=2/5").offspring_lines()
  == ["S=1/2 1/4", "S=1/5 1/4", "S=2/4 1/4", "S=4/5 1/4"]

const two_genes = "gene A A a\ngene B B b\n"
const hybrid = "A=A/a B=B/b"

test "two unlinked genes give Mendel's nine kinds" {
  lines = cross(two_genes + each("", "link A B 50%"), hybrid, hybrid).offspring_lines()
  expect lines.size == 9
  expect lines[4] == "A=A/a B=B/b 1/4"
}

test "linked genes give ten, since the double hybrids breed in two ways" {
  lines = cross(two_genes + "link A B 10%", hybrid, hybrid).offspring_lines()
  expect lines.size == 10
  expect lines[4..6] == ["A=A/a B=B/b 81/200", "A=A/a B=b/B 1/200"]
}

expect cross(two_genes + "link A B 0%", hybrid, "A=a/a B=b/b").offspring_lines()
  == ["A=A/a B=B/b 1/2", "A=a/a B=b/b 1/2"]

test "an offspring can be the next parent" {
  crop = Crop.compile(two_genes + "link A B 10%")
  first = Progeny.of(crop, crop.read_plant("A=a/a B=B/B"), crop.read_plant("A=A/A B=b/b"))
  second = Progeny.of(crop, first.offspring()[0].plant, crop.read_plant("A=a/a B=b/b"))
  expect second.offspring().map(kind => kind.chance.text()) == ["1/20", "9/20", "9/20", "1/20"]
}

test "a parent from another crop is refused" {
  crop = Crop.compile(two_genes)
  ours = crop.read_plant(hybrid)
  stranger = Crop.compile("gene A A a").read_plant("A=A/a")
  expect Progeny.of(crop, ours, stranger) fails Problem { .. }
  expect Progeny.of(crop, stranger, ours) fails Problem { .. }
}
