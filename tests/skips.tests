// Tests links that skip a gene, from text to answer.

import /src/crop { Crop }
import /odds { Progeny }
import ./helpers { advice, buys, cross, kinds_text, selfed, three_genes }

const hybrid = "A=A/a B=B/b C=C/c"
const tester = "A=a/a B=b/b C=c/c"

fn cross_of_three(links: Str) -> Progeny { cross(three_genes + links, hybrid, tester) }

fn cross_of_four(links: Str) -> Progeny {
  cross("{three_genes}gene D D d\n{links}", "{hybrid} D=D/d", "{tester} D=d/d")
}

test "the gap with no line is worked out, and not by subtracting" {
  progeny = cross_of_three(each("link A B 10%\nlink A C 26%", "link A C 26%\nlink A B 10%"))
  wanted = "A=a/a B=B/b C=c/c"
  expect advice(progeny, wanted) == "299 seeds at 1/100"
  expect advice(progeny, wanted, 3, "80%") == "785 seeds at 1/100"
  expect buys(progeny, 500, wanted, 3, "80%") == 763_072
  expect advice(progeny, "A=A/a C=c/c") == "22 seeds at 13/100"
}

test "any two of the three figures give the same offspring as all three" {
  progeny = cross_of_three(
    each(
      "link C A 0.26\nlink B C 1/5",
      "link A B 10%\nlink A C 26%\nlink B C 20%",
      "link A B 10%\nlink B C 20%",
    )
  )
  expect progeny.offspring().size == 8
  expect kinds_text(progeny) == kinds_text(cross_of_three("link A B 10%\nlink A C 26%"))
  expect advice(progeny, "A=A/a B=b/b") == "59 seeds at 1/20"
}

test "the figure that a refusal offers is accepted" {
  progeny = cross_of_three("link A B 12.3%\nlink B C 8.1%\nlink A C 92037/500000")
  expect advice(progeny, "A=A/a C=c/c") == "32 seeds at 92037/1000000"
}

test "a gap that's worked out needn't be a decimal" {
  progeny = cross_of_three("link A B 12%\nlink A C 20%")
  expect advice(progeny, "B=B/b C=c/c") == "56 seeds at 1/19"
  expect advice(progeny, "A=A/a C=c/c") == "29 seeds at 1/10"
}

// The fraction and the seed counts were worked out in Python.
test "a gap that's worked out is exact, even if it needs over 64 bits" {
  progeny = cross_of_three(
    "link A B 1000000000000000000/9223372036854775807\nlink A C 0.260000000000000001"
  )
  expect advice(progeny, "B=B/b C=c/c")
    == "30 seeds at 1398076729582241719043372036854775807/14446744073709551614000000000000000000"
  expect advice(progeny, "A=A/a C=c/c") == "22 seeds at 260000000000000001/2000000000000000000"
}

test "a gap that works out as 0 never parts" {
  progeny = cross_of_three("link A B 10%\nlink A C 10%")
  expect progeny.offspring().size == 4
  expect advice(progeny, "B=B/b C=c/c") == "impossible"
}

test "a gap that works out as 50% is unlinked" {
  progeny = selfed(three_genes + "link A B 10%\nlink A C 50%\n" + each("", "link B C 50%"), hybrid)
  expect progeny.offspring().size == 30
  expect kinds_text(progeny) == kinds_text(selfed(three_genes + "link A B 10%", hybrid))
  expect advice(progeny, "B=b/b C=c/c") == "47 seeds at 1/16"
}

test "one gap's line serves the skipping links on both sides of it" {
  progeny = cross_of_four("link A C 26%\nlink B D 35%\nlink B C 20%")
  expect advice(progeny, "A=A/a D=d/d") == "15 seeds at 19/100"
}

test "two skipping links may work out the same gap, if they agree" {
  progeny = cross_of_four("link A B 10%\nlink C D 25%\nlink A C 26%\nlink B D 35%")
  expect advice(progeny, "B=B/b C=c/c") == "29 seeds at 1/10"
}

test "plants that were kept stay accepted when a skipping link is added" {
  before = Crop.compile(three_genes + "link A B 10%")
  after = Crop.compile(three_genes + "link A B 10%\nlink A C 26%")
  progeny = Progeny.of(after, before.read_plant(hybrid), before.read_plant(tester))
  expect advice(progeny, "A=A/a C=c/c") == "22 seeds at 13/100"
  expect after.write_plant(cross_of_three("link A B 10%").offspring()[0].plant) == hybrid
}
