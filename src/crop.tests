import ./gene_map { Gap }
import /tests/helpers { nat, problem_with }

test "a map has its genes in order, and neighbors are unlinked unless it says so" {
  crop =
    Crop.compile("\u{feff}# Peas\r\ngene A A a\r\n\ngene B + b1 b2 # three\ngene C +\nlink B A 12%")
  expect crop.genes.map(gene => gene.name) == ["A", "B", "C"]
  expect crop.genes[1].versions == ["+", "b1", "b2"]
  expect crop.genes[1].gap() == Gap { apart: nat(3), together: nat(22) }
  expect crop.genes.map(gene => gene.gap().is_linked()) == [false, true, false]
}

test "a link can be anywhere from complete to absent" {
  (chance, is_linked) = each(("0", true), ("2/5", true), ("49.99%", true), ("0.5", false))
  crop = Crop.compile("gene A A a\ngene B B b\nlink A B {chance}")
  expect crop.genes[1].gap().is_linked() == is_linked
}

expect problem_with("link A B") == "4: expected 'link GENE GENE CHANCE'"
expect problem_with("link A D 1%") == "4: there's no gene named 'D'"
expect problem_with(each("link A A 1%", "link A A 10%")) == "4: A and A aren't neighbors"
expect problem_with("link A B 50%\nlink B A 2%") == "5: B and A are already linked"
expect problem_with("link A B -1%").starts_with("4: '-1%' isn't a chance")
expect problem_with("link A B {each("50.1%", "2/3", "12")}").contains("is over 50%")

expect problem_with("link A B 10%\nlink A C 51%").starts_with("5: 51% is over 50%")
expect problem_with("link A B 10%\nlink A C 26%\nlink C A 26%") == "6: C and A are already linked"

expect problem_with("gene D D d\nlink A B 10%\nlink B C 20%\nlink A D 38%")
  == "7: A and D aren't neighbors, and a link can skip only one gene"

test "a skipping link needs a line below 50% for one of its gaps" {
  lines = each(
    "link A C 1%",
    "link A C 26%",
    "link A C 50%\nlink A B 50%",
    "link A C 50%\nlink A B 50%\nlink B C 50%",
  )
  expect problem_with(lines) == "4: one of A and C needs its own link to B, below 50%"
}

test "a gap that's only worked out doesn't count as having a line" {
  expect problem_with("gene D D d\nlink A B 10%\nlink A C 26%\nlink B D 35%")
    == "7: one of B and D needs its own link to C, below 50%"
}

test "a skipping link can't be below one of its gaps" {
  expect problem_with("link A B 10%\nlink A C 9.99%")
    == "5: A and C can't part less often than A and B do"
  expect problem_with("link A C 0\nlink B C 10%")
    == "4: A and C can't part less often than B and C do"
}

const disagrees = "this link disagrees with the links from A and C to B, which give exactly"

test "three figures have to agree exactly" {
  (gap, figure) = each(
    ("0", "1/10"),
    ("16%", "57/250"),
    ("0.200000000000000001", "325000000000000001/1250000000000000000"),
    ("50%", "1/2"),
  )
  expect problem_with("link A B 10%\nlink A C 26%\nlink B C {gap}") == "5: {disagrees} {figure}"
  expect problem_with("link A B 50%\nlink A C 26%\nlink B C 20%") == "5: {disagrees} 1/2"
}

test "a skipping link that disagrees with both gaps' lines is told what would fit" {
  (lines, line, figure) = each(
    ("link A B 12.3%\nlink B C 8.1%\nlink A C 18.4%", 6, "92037/500000"),
    ("link A B 10%\nlink B C 20%\nlink A C 25%", 6, "13/50"),
    ("link A B 10%\nlink B C 20%\nlink A C 5%", 6, "13/50"),
    ("link A C 40%\nlink A B 10%\nlink B C 50%", 4, "1/2"),
    ("link A B 0\nlink B C 0\nlink C A 1%", 6, "0/1"),
  )
  expect problem_with(lines) == "{line}: {disagrees} {figure}"
}

test "of two skipping links that work out one gap differently, the later is refused" {
  skips = each("link A C 26%\nlink B D 36%", "link B D 36%\nlink A C 26%")
  expect problem_with("gene D D d\n{skips}\nlink A B 10%\nlink C D 25%")
    == "6: this link gives B and C a different chance than another link does"
}

test "a skipping link is judged after each line by itself, and before what a trait lacks" {
  expect problem_with("link A C 26%\nlink A B ten").starts_with("5: 'ten' isn't a chance")
  expect problem_with("link A C 26%\ntrait t").starts_with("4: one of A and C")
  expect problem_with("trait t x y\notherwise x\nlink A C 26%").starts_with("6: one of A and C")
}

expect Crop.compile("# nothing") fails Problem { message: "the map has no genes", line: 0 }
expect Crop.compile([0xe9]) fails Problem { message: "the text isn't UTF-8", line: 0 }

test "a map has ten genes at most" {
  seven_more = List.filled_by(7, i => "gene G{i} x y").join("\n")
  expect problem_with(seven_more) == "accepted"
  expect problem_with("{seven_more}\ngene Z z") == "11: a map can have at most 10 genes"
}

expect problem_with("trait t\notherwise x\ngene D D d") == "accepted"
expect problem_with("trait") == "4: expected 'trait NAME'"
expect problem_with("trait a b") == "4: a has no 'otherwise' line"
expect problem_with("trait t\nif A=a/a then x") == "4: t has no 'otherwise' line"
expect problem_with("trait t\n{each("trait u", "gene D d")}") == "5: t has no 'otherwise' line"
expect problem_with("trait t\notherwise x\ntrait t") == "6: there's already a trait named 't'"
expect problem_with("trait t\notherwise x\nif A=a/a then y") == "6: 'if' has to be inside a trait"
expect problem_with("otherwise x") == "4: 'otherwise' has to be inside a trait"
expect problem_with("trait t\notherwise dark red") == "5: expected 'otherwise VALUE'"
expect problem_with("trait t\nif A=_/_ then x") == "5: 'A=_/_' has to name a version"
expect problem_with("trait t\nif A=A/b then x") == "5: A has no version named 'b'"
expect problem_with("trait t\nif A=A/_ A=a/_ then x").contains("second condition on that gene")

expect problem_with("trait t\nif {each("then x", "A=a/a x", "A=a/a then")}")
  .starts_with("5: expected 'if")
