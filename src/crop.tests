import ./gene_map { Gap }
import /tests/helpers { nat, problem_with }

test "a map has its genes in order, and neighbors are unlinked unless it says so" {
  crop =
    Crop.compile("\u{feff}# Peas\r\ngene A A a\r\n\ngene B + b1 b2 # three\ngene C +\nlink B A 12%")
  expect crop.genes.map(gene => gene.name) == ["A", "B", "C"]
  expect crop.genes[1].versions == ["+", "b1", "b2"]
  expect crop.genes[1].gap() == Gap { apart: nat(3), together: nat(22) }
  expect crop.genes.map(gene => gene.gap().is_linked()) == [false, true, false]
}

test "a link can be anywhere from complete to absent" {
  (chance, is_linked) = each(("0", true), ("2/5", true), ("49.99%", true), ("0.5", false))
  crop = Crop.compile("gene A A a\ngene B B b\nlink A B {chance}")
  expect crop.genes[1].gap().is_linked() == is_linked
}

expect problem_with("link A B") == "4: expected 'link GENE GENE CHANCE'"
expect problem_with("link A D 1%") == "4: there's no gene named 'D'"
expect problem_with(each("link A A 1%", "link A A 10%")) == "4: A and A aren't neighbors"
expect problem_with("link A B 50%\nlink B A 2%") == "5: B and A are already linked"
expect problem_with("link A B -1%").starts_with("4: '-1%' isn't a chance")
expect problem_with("link A B {each("50.1%", "2/3", "12")}").contains("is over 50%")

expect Crop.compile("# nothing") fails Problem { message: "the map has no genes", line: 0 }
expect Crop.compile([0xe9]) fails Problem { message: "the text isn't UTF-8", line: 0 }

test "a map has ten genes at most" {
  seven_more = List.filled_by(7, i => "gene G{i} x y").join("\n")
  expect problem_with(seven_more) == "accepted"
  expect problem_with("{seven_more}\ngene Z z") == "11: a map can have at most 10 genes"
}

expect problem_with("trait t\notherwise x\ngene D D d") == "accepted"
expect problem_with("trait") == "4: expected 'trait NAME'"
expect problem_with("trait a b") == "4: a has no 'otherwise' line"
expect problem_with("trait t\nif A=a/a then x") == "4: t has no 'otherwise' line"
expect problem_with("trait t\n{each("trait u", "gene D d")}") == "5: t has no 'otherwise' line"
expect problem_with("trait t\notherwise x\ntrait t") == "6: there's already a trait named 't'"
expect problem_with("trait t\notherwise x\nif A=a/a then y") == "6: 'if' has to be inside a trait"
expect problem_with("otherwise x") == "4: 'otherwise' has to be inside a trait"
expect problem_with("trait t\notherwise dark red") == "5: expected 'otherwise VALUE'"
expect problem_with("trait t\nif A=_/_ then x") == "5: 'A=_/_' has to name a version"
expect problem_with("trait t\nif A=A/b then x") == "5: A has no version named 'b'"
expect problem_with("trait t\nif A=A/_ A=a/_ then x").contains("second condition on that gene")

expect problem_with("trait t\nif {each("then x", "A=a/a x", "A=a/a then")}")
  .starts_with("5: expected 'if")
