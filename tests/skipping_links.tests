// Tests links that skip a gene: the odds that they give, and then the ones that are refused. These
// are worked examples, and generated_links.tests has the rules for any set of links.

import /odds { Progeny }
import ./helpers { advice, buys, cross, kinds_text, problem_with, selfed, three_genes }

const hybrid = "A=A/a B=B/b C=C/c"
const tester = "A=a/a B=b/b C=c/c"

fn cross_of_three(links: Str) -> Progeny { cross(three_genes + links, hybrid, tester) }

fn cross_of_four(links: Str) -> Progeny {
  cross("{three_genes}gene D D d\n{links}", "{hybrid} D=D/d", "{tester} D=d/d")
}

test "the gap with no line is worked out, and not by subtracting" {
  progeny = cross_of_three(each("link A B 10%\nlink A C 26%", "link A C 26%\nlink A B 10%"))
  wanted = "A=a/a B=B/b C=c/c"
  expect advice(progeny, wanted) == "299 seeds at 1/100"
  expect advice(progeny, wanted, 3, "80%") == "785 seeds at 1/100"
  expect buys(progeny, 500, wanted, 3, "80%") == 763_072
  expect advice(progeny, "A=A/a C=c/c") == "22 seeds at 13/100"
}

test "any two of the three figures give the same offspring as all three" {
  progeny = cross_of_three(
    each(
      "link C A 0.26\nlink B C 1/5",
      "link A B 10%\nlink A C 26%\nlink B C 20%",
      "link A B 10%\nlink B C 20%",
    )
  )
  expect progeny.offspring().size == 8
  expect kinds_text(progeny) == kinds_text(cross_of_three("link A B 10%\nlink A C 26%"))
  expect advice(progeny, "A=A/a B=b/b") == "59 seeds at 1/20"
}

test "a gap that's worked out needn't be a decimal" {
  progeny = cross_of_three("link A B 12%\nlink A C 20%")
  expect advice(progeny, "B=B/b C=c/c") == "56 seeds at 1/19"
  expect advice(progeny, "A=A/a C=c/c") == "29 seeds at 1/10"
}

// The fraction and the seed counts were worked out in Python.
test "a gap that's worked out is exact, even if it needs over 64 bits" {
  progeny = cross_of_three(
    "link A B 1000000000000000000/9223372036854775807\nlink A C 0.260000000000000001"
  )
  expect advice(progeny, "B=B/b C=c/c")
    == "30 seeds at 1398076729582241719043372036854775807/14446744073709551614000000000000000000"
  expect advice(progeny, "A=A/a C=c/c") == "22 seeds at 260000000000000001/2000000000000000000"
}

test "a gap that works out as 0 never parts" {
  progeny = cross_of_three("link A B 10%\nlink A C 10%")
  expect progeny.offspring().size == 4
  expect advice(progeny, "B=B/b C=c/c") == "impossible"
}

test "a gap that works out as 50% is unlinked" {
  progeny = selfed(three_genes + "link A B 10%\nlink A C 50%\n" + each("", "link B C 50%"), hybrid)
  expect progeny.offspring().size == 30
  expect kinds_text(progeny) == kinds_text(selfed(three_genes + "link A B 10%", hybrid))
  expect advice(progeny, "B=b/b C=c/c") == "47 seeds at 1/16"
}

test "one gap's line serves the skipping links on both sides of it" {
  progeny = cross_of_four("link A C 26%\nlink B D 35%\nlink B C 20%")
  expect advice(progeny, "A=A/a D=d/d") == "15 seeds at 19/100"
}

test "two skipping links may work out the same gap, if they agree" {
  progeny = cross_of_four("link A B 10%\nlink C D 25%\nlink A C 26%\nlink B D 35%")
  expect advice(progeny, "B=B/b C=c/c") == "29 seeds at 1/10"
}

expect problem_with("link A B 10%\nlink A C 51%").starts_with("5: 51% is over 50%")
expect problem_with("link A B 10%\nlink A C 26%\nlink C A 26%") == "6: C and A are already linked"

expect problem_with("gene D D d\nlink A B 10%\nlink B C 20%\nlink A D 38%")
  == "7: A and D aren't neighbors, and a link can skip only one gene"

test "a skipping link needs a line below 50% for one of its gaps" {
  lines = each(
    "link A C 1%",
    "link A C 26%",
    "link A C 50%\nlink A B 50%",
    "link A C 50%\nlink A B 50%\nlink B C 50%",
  )
  expect problem_with(lines) == "4: one of A and C needs its own link to B, below 50%"
}

test "a gap that's only worked out doesn't count as having a line" {
  expect problem_with("gene D D d\nlink A B 10%\nlink A C 26%\nlink B D 35%")
    == "7: one of B and D needs its own link to C, below 50%"
}

test "a skipping link can't be below one of its gaps" {
  expect problem_with("link A B 10%\nlink A C 9.99%")
    == "5: A and C can't part less often than A and B do"
  expect problem_with("link A C 0\nlink B C 10%")
    == "4: A and C can't part less often than B and C do"
}

const disagrees = "this link disagrees with the links from A and C to B, which give exactly"

test "three figures have to agree exactly" {
  (gap, figure) = each(
    ("0", "1/10"),
    ("16%", "57/250"),
    ("0.200000000000000001", "325000000000000001/1250000000000000000"),
    ("50%", "1/2"),
  )
  expect problem_with("link A B 10%\nlink A C 26%\nlink B C {gap}") == "5: {disagrees} {figure}"
  expect problem_with("link A B 50%\nlink A C 26%\nlink B C 20%") == "5: {disagrees} 1/2"
}

test "a skipping link that disagrees with both gaps' lines is told what would fit" {
  (lines, line, figure) = each(
    ("link A B 12.3%\nlink B C 8.1%\nlink A C 18.4%", 6, "92037/500000"),
    ("link A B 10%\nlink B C 20%\nlink A C 25%", 6, "13/50"),
    ("link A B 10%\nlink B C 20%\nlink A C 5%", 6, "13/50"),
    ("link A C 40%\nlink A B 10%\nlink B C 50%", 4, "1/2"),
    ("link A B 0\nlink B C 0\nlink C A 1%", 6, "0/1"),
  )
  expect problem_with(lines) == "{line}: {disagrees} {figure}"
}

test "the figure that a refusal offers is accepted" {
  progeny = cross_of_three("link A B 12.3%\nlink B C 8.1%\nlink A C 92037/500000")
  expect advice(progeny, "A=A/a C=c/c") == "32 seeds at 92037/1000000"
}

test "a figure is offered even if it's too long to write, and the link can then be left out" {
  gaps = "link A B 0.1000000001\nlink B C 0.2000000001"
  figure = "13000000006999999999/50000000000000000000"
  expect problem_with("{gaps}\nlink A C 30%") == "6: {disagrees} {figure}"
  expect problem_with("{gaps}\nlink A C {figure}")
    == "6: '{figure}' isn't a chance such as 0.12, 12% or 3/25, or it has too many digits"
  expect advice(cross_of_three(gaps), "A=A/a C=c/c")
    == "22 seeds at 13000000006999999999/100000000000000000000"
}

test "of two skipping links that work out one gap differently, the later is refused" {
  skips = each("link A C 26%\nlink B D 36%", "link B D 36%\nlink A C 26%")
  expect problem_with("gene D D d\n{skips}\nlink A B 10%\nlink C D 25%")
    == "6: this link gives B and C a different chance than another link does"
}

test "a skipping link is judged after each line by itself, and before what a trait lacks" {
  expect problem_with("link A C 26%\nlink A B ten").starts_with("5: 'ten' isn't a chance")
  expect problem_with("link A C 26%\ntrait t").starts_with("4: one of A and C")
  expect problem_with("trait t x y\notherwise x\nlink A C 26%").starts_with("6: one of A and C")
}
