// Shows that extending paths a gene at a time gives each gamete the weight that the links do.

part of gametes

// The weight of the paths that take these versions, and end on this side.
spec fn weight_along(paths: [Path], versions: [Int], side: Bool) -> Int {
  paths.sum(path => if path.versions == versions and path.is_on_left == side {
    path.weight.value()
  } else {
    0
  })
}

// Says that the longer paths carry the others' weight across the gap, to this pair.
spec fn is_extension(longer: [Path], paths: [Path], gap: Gap, pair: Pair) -> Bool {
  every versions: List<Int> {
    every side: Bool {
      weight_along(longer, versions, side) == weight_across(paths, gap, pair, versions, side)
    }
  }
}

spec fn weight_across(paths: [Path], gap: Gap, pair: Pair, versions: [Int], side: Bool) -> Int {
  if versions.last() != version_on(side, pair) { return 0 }
  before = versions[..versions.size - 1]
  weight_along(paths, before, side) * gap.together.value()
    + weight_along(paths, before, not side) * gap.apart.value()
}

// The weight of taking these versions of the first genes, and the last of them from this side.
spec fn weight_so_far(genes: [Gene], parent: Plant, versions: [Int], side: Bool) -> Int {
  last = versions.size - 1
  if last < 0 {
    return if side { 1 } else { 0 }
  }

  if last >= min(genes.size, parent.pairs.size)
      or versions[last] != version_on(side, parent.pairs[last]) {
    return 0
  }

  weight_so_far(genes, parent, versions[..last], side) * gap_weight(genes[last], true)
    + weight_so_far(genes, parent, versions[..last], not side) * gap_weight(genes[last], false)
}

// What one choice of sides adds to that.
spec fn share(sides: [Bool], genes: [Gene], parent: Plant, versions: [Int], side: Bool) -> Int {
  if takes(sides, parent, versions) and (sides.last() else true) == side {
    sides_weight(sides, genes)
  } else {
    0
  }
}

spec fn takes(sides: [Bool], parent: Plant, versions: [Int]) -> Bool {
  sides.size == versions.size <= parent.pairs.size
    and every at in 0..sides.size { versions[at] == version_on(sides[at], parent.pairs[at]) }
}

// Going a gene at a time gives the same weight as adding up every choice of sides.
proof fn shares_add_up(genes: [Gene], parent: Plant, versions: [Int], side: Bool) {
  require starts_unlinked(genes), versions.size <= genes.size == parent.pairs.size
  decreases versions.size

  claim weight_so_far(genes, parent, versions, side)
    == all_sides(versions.size).sum(sides => share(sides, genes, parent, versions, side))

  if versions.size > 0 {
    last = versions.size - 1
    before = versions[..last]
    shorter = all_sides(last)
    shares_add_up(genes, parent, before, side)
    shares_add_up(genes, parent, before, not side)

    fits = versions[last] == version_on(side, parent.pairs[last])
    stay = if fits { gap_weight(genes[last], true) } else { 0 }
    cross = if fits { gap_weight(genes[last], false) } else { 0 }

    prove shorter.sum(sides => share(sides + [not side], genes, parent, versions, side)) == 0
    sum_of_mixture(
      shorter,
      sides => share(sides + [side], genes, parent, versions, side),
      sides => share(sides, genes, parent, before, side),
      stay,
      sides => share(sides, genes, parent, before, not side),
      cross,
    )
    sum_by_last_side(versions.size, side, sides => share(sides, genes, parent, versions, side))
  }
}

proof fn sum_by_last_side(count: Int, side: Bool, f: fn(List<Bool>) -> Int) {
  require count > 0

  claim all_sides(count).sum(f)
    == all_sides(count - 1).sum(sides => f(sides + [side]))
      + all_sides(count - 1).sum(sides => f(sides + [not side]))
}

proof fn sum_of_mixture<T: Exact>(
  items: [T],
  mixed: fn(T) -> Int,
  f: fn(T) -> Int,
  a: Int,
  g: fn(T) -> Int,
  b: Int,
) {
  require every item in items { mixed(item) == f(item) * a + g(item) * b }

  claim items.sum(mixed) == items.sum(f) * a + items.sum(g) * b
}

proof fn both_ends_give_the_gamete(genes: [Gene], parent: Plant, gamete: Gamete) {
  require starts_unlinked(genes), genes.size == parent.pairs.size

  claim gamete_weight(gamete, genes, parent)
    == if gamete.versions.size == genes.size {
      weight_so_far(genes, parent, gamete.versions, true)
        + weight_so_far(genes, parent, gamete.versions, false)
    } else {
      0
    }

  if gamete.versions.size == genes.size {
    shares_add_up(genes, parent, gamete.versions, true)
    shares_add_up(genes, parent, gamete.versions, false)
    prove every sides in all_sides(genes.size) {
      (gamete_on(sides, parent) == gamete) == takes(sides, parent, gamete.versions)
    }
  }
}
