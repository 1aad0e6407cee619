// Tests a crop's gene lines, and its links between neighbors.

import ./gene_map { Gap }
import /tests/helpers { nat, problem_with }

test "a map has its genes in order, and neighbors are unlinked unless it says so" {
  crop =
    Crop.compile("\u{feff}# Peas\r\ngene A A a\r\n\ngene B + b1 b2 # three\ngene C +\nlink B A 12%")
  expect crop.genes.map(gene => gene.name) == ["A", "B", "C"]
  expect crop.genes[1].versions == ["+", "b1", "b2"]
  expect crop.genes[1].gap() == Gap { apart: nat(3), together: nat(22) }
  expect crop.genes.map(gene => gene.gap().is_linked()) == [false, true, false]
}

test "a link can be anywhere from complete to absent" {
  (chance, is_linked) = each(("0", true), ("2/5", true), ("49.99%", true), ("0.5", false))
  crop = Crop.compile("gene A A a\ngene B B b\nlink A B {chance}")
  expect crop.genes[1].gap().is_linked() == is_linked
}

expect problem_with("genes D D d") == "4: a line can't begin with 'genes'"
expect problem_with(each("gene", "gene D")) == "4: expected 'gene NAME VERSION...'"
expect problem_with("gene A x") == "4: there's already a gene named 'A'"
expect problem_with("gene D d d") == "4: D already has a version named 'd'"

expect problem_with("link A B") == "4: expected 'link GENE GENE CHANCE'"
expect problem_with("link A D 1%") == "4: there's no gene named 'D'"
expect problem_with(each("link A A 1%", "link A A 10%")) == "4: A and A aren't neighbors"
expect problem_with("link A B 50%\nlink B A 2%") == "5: B and A are already linked"
expect problem_with("link A B -1%").starts_with("4: '-1%' isn't a chance")
expect problem_with("link A B {each("50.1%", "2/3", "12")}").contains("is over 50%")

expect Crop.compile("# nothing") fails Problem { message: "the map has no genes", line: 0 }
expect Crop.compile([0xe9]) fails Problem { message: "the text isn't UTF-8", line: 0 }

test "a map has ten genes at most" {
  seven_more = List.filled_by(7, i => "gene G{i} x y").join("\n")
  expect problem_with(seven_more) == "accepted"
  expect problem_with("{seven_more}\ngene Z z") == "11: a map can have at most 10 genes"
}

test "a gene has to come before any line that names it" {
  (lines, line) = each(("link A B 10%", 2), ("trait t\nif B=b/b then x\notherwise y", 3))
  expect Crop.compile("gene A A a\n{lines}\ngene B B b") fails Problem {
    message: "there's no gene named 'B'",
    line,
  }
}
