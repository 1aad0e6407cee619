// Tests targets: which offspring meet one, when one is impossible, and which are refused.

import /src/input { Problem }
import ./helpers {
  advice, cross, pea_hybrid, pea_tester, ratio, selfed, sweet_pea, two_genes, two_traits,
}

const hybrid = "A=A/a B=B/b"

test "a target has all the traits that it names, and any value of the others" {
  progeny = selfed(two_genes + two_traits, hybrid)
  expect advice(progeny, "color=green seed=wrinkled") == "47 seeds at 1/16"
  expect advice(progeny, "color=green") == "11 seeds at 1/4"
}

test "a target may name genes, alone or among traits, and a masked gene still counts" {
  progeny = selfed(sweet_pea, pea_hybrid)
  expect advice(progeny, "flower=purple") == "4 seeds at 9/16"
  expect advice(progeny, "Color=C/C Pigment=P/P") == "47 seeds at 1/16"
  expect advice(progeny, "flower=white Pigment=_/P") == "15 seeds at 3/16"
}

test "a gene and a trait may share a name" {
  progeny = selfed("gene C C c\ntrait C\nif C=c/c then white\notherwise red", "C=C/c")
  expect advice(progeny, each("C=red C=c/_", "C=c/_ C=red")) == "5 seeds at 1/2"
}

test "sides don't matter in a target, even for linked genes" {
  wanted = "Pigment={each("P/p", "p/P")} Pollen={each("L/l", "l/L")}"
  expect advice(selfed(sweet_pea, pea_hybrid), wanted) == "6 seeds at 493/1250"
}

test "an offspring's own text plans for both of its arrangements" {
  progeny = selfed(two_genes + "link A B 10%", hybrid)
  expect advice(progeny, each("A=A/a B=B/b", "A=A/a B=b/B")) == "6 seeds at 41/100"
}

test "words that no offspring meets together are impossible" {
  expect advice(selfed(sweet_pea, pea_hybrid), "flower=purple Color=c/c") == "impossible"
  expect advice(cross(sweet_pea, pea_hybrid, pea_tester), "Color=C/C") == "impossible"
}

test "a trait that one parent always overrides is impossible, and its opposite is certain" {
  progeny = cross(two_genes + two_traits, "A=A/A B=B/b", hybrid)
  expect advice(progeny, "seed=wrinkled") == "impossible"
  expect advice(progeny, "seed=round") == "1 seeds at 1/1"
}

test "a target that needs a crossover is impossible only if there never is one" {
  (apart, expected) = each(
    ("0", "impossible"),
    ("1%", "598 seeds at 1/200"),
    ("0.000000000000000001", "5991464547107981986 seeds at 1/2000000000000000000"),
    ("1/2000000000000000000", "too rare at 1/4000000000000000000"),
  )
  progeny = cross("{two_genes}link A B {apart}\n{two_traits}", hybrid, "A=a/a B=b/b")
  expect advice(progeny, "seed=round color=green") == expected
}

test "a target that's written wrongly is refused, and not called impossible" {
  (wanted, message) = each(
    (" ", "no traits are wanted"),
    ("green", "expected TRAIT=VALUE, and not 'green'"),
    ("colour=green", "there's no trait named 'colour'"),
    ("color=round", "color has no value named 'round'"),
    ("color=green color=yellow", "color is given twice"),
  )
  progeny = selfed(two_genes + two_traits, hybrid)
  expect progeny.plan(wanted, ratio("95%")) fails Problem { message, line: 0 }
}

test "a gene that's written wrongly in a target is refused" {
  (wanted, message) = each(
    ("Color=C/x", "Color has no version named 'x'"),
    ("Color=C/", "Color has no version named ''"),
    ("Color=C/c/c", "Color has no version named 'c/c'"),
    ("Hue=C/c", "there's no gene named 'Hue'"),
    ("flower=C/c", "there's no gene named 'flower'"),
    ("Color=C", "there's no trait named 'Color'"),
    ("C/c", "expected GENE=VERSION/VERSION, and not 'C/c'"),
    ("Color=_/_", "'Color=_/_' has to name a version"),
    ("Color=C/_ Color=c/_", "Color is given twice"),
    ("Color=C/c flower=red Color=C/c", "Color is given twice"),
  )
  progeny = selfed(sweet_pea, pea_hybrid)
  expect advice(progeny, wanted) fails Problem { message, line: 0 }
}
