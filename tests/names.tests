// Tests what a gene, a version, a trait or a value may be named. Two names that look the same are
// in look_alikes.tests.

import /src/crop { Crop }
import /src/input { Problem }
import ./helpers { flowers, places_for_two_names, problem_with, with_names }

expect problem_with(each("gene D _", "gene D D/d", "gene D=E d")).contains("can't be a name")

expect problem_with("trait t x {each("_", "x=y", "x/y")}\notherwise x").contains("can't be a name")

expect problem_with(each("trait t=u", "trait t\notherwise x=y", "trait t\nif A=a/a then x=y"))
  .contains("can't be a name")

expect problem_with("gene D D\u{a0}d")
  == "4: a name can't contain U+00A0, which is a space or a control character"

test "values that contain # are refused, and aren't cut down to one value" {
  expect Crop.compile(flowers("shade#1", "shade#2")) fails Problem { line: 4, message: _ }
}

test "a name is kept whole, or refused for a character that names can't have" {
  description = places_for_two_names[each(0..places_for_two_names.size)]
  c = Char(each(u8('!')..=u8('~')))
  name = each("red{c}2", "red{c}")
  crop = Crop.compile(with_names(description, "white", name)) catch _ {
    expect c is '=' | '/' | '#'
    return
  }

  names = crop.genes.flat_map(gene => gene.versions + [gene.name]) + crop.traits.flat_map(
    about => about.rules.map(rule => rule.value) + [about.name, about.otherwise]
  )
  expect names.has(name) and c is not '=' | '/' | '#'
}

test "only a version is kept from being named gene, link or trait" {
  description = places_for_two_names[each(0..places_for_two_names.size)]
  name = each("gene", "link", "trait", "Link", "linked", "genes", "if", "then", "otherwise")
  text = each(with_names(description, name, "red"), with_names(description, "red", name))
  if description == "gene A X Y" and name is "gene" | "link" | "trait" {
    expect Crop.compile(text) fails Problem { line: 1, message: _ }
  } else {
    expect Crop.compile(text) succeeds
  }
}

expect Crop.compile("gene Stem Link linked").genes[0].versions == ["Link", "linked"]
