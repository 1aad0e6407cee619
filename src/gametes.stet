// The eggs or pollen that one plant makes, and how likely each kind is.

part proofs/gametes

import big { Nat }
import ./gene_map { Gap, Gene, starts_unlinked }
import ./inheritance { all_sides, gamete_on, gamete_weight, gap_weight, sides_weight, version_on }
import ./plant { Pair, Plant }
import ./tally { add_weight, total_weight, weight_in }

// One version of each gene, in map order.
pub data Gamete { versions: List<Int> }

pub spec fn comes_from(versions: [Int], pairs: [Pair]) -> Bool {
  versions.size == pairs.size and every at in 0..versions.size { pairs[at].has(versions[at]) }
}

// A gamete's chance is its weight divided by this.
pub spec fn whole(genes: [Gene]) -> Int {
  claim result > 0

  last = genes.last() else return 1
  whole(genes[..genes.size - 1]) * last.gap().out_of()
}

pub fn gamete_denominator(genes: [Gene]) -> Nat {
  claim result.value() == whole(genes)

  var product = Nat.from_u64(1)
  for gene in genes {
    product = product.mul(gene.gap().apart.add(gene.gap().together))
  }

  product
}

// Returns the weight of each gamete that the plant can make.
pub fn gametes(genes: [Gene], parent: Plant) -> Map<Gamete, Nat> {
  require parent.pairs.size == genes.size
  proved require starts_unlinked(genes)

  claim every gamete: Gamete {
    weight_in(result, gamete) == gamete_weight(gamete, genes, parent)
  }

  claim total_weight(result) == whole(genes)
  claim every gamete, weight in result {
    comes_from(gamete.versions, parent.pairs) and weight.value() > 0
  }

  // The first gene is never linked to one before it, so the side that a path starts on is
  // forgotten.
  var paths: List<Path> = [Path { versions: [], is_on_left: true, weight: Nat.from_u64(1) }]
  for at, gene in genes {
    invariant paths.sum(path => path.weight.value()) == whole(genes[..at])
    invariant every path in paths { path.is_possible(parent.pairs[..at]) }
    invariant every versions: List<Int> {
      every side: Bool {
        if versions.size == at {
          weight_along(paths, versions, side) == weight_so_far(genes, parent, versions, side)
        }
      }
    }

    paths = extend_paths(paths, gene.gap(), parent.pairs[..at + 1])
  }

  var tally = Map<Gamete, Nat>()
  for at, path in paths {
    invariant total_weight(tally) == paths[..at].sum(done => done.weight.value())
    invariant every gamete: Gamete {
      weight_in(tally, gamete)
        == weight_along(paths[..at], gamete.versions, true)
          + weight_along(paths[..at], gamete.versions, false)
    }

    invariant every gamete, weight in tally {
      comes_from(gamete.versions, parent.pairs) and weight.value() > 0
    }

    add_weight(edit tally, Gamete { versions: path.versions }, path.weight)
  }

  prove every gamete: Gamete {
    weight_in(tally, gamete) == gamete_weight(gamete, genes, parent)
  } by {
    both_ends_give_the_gamete(genes, parent, gamete)
  }

  tally
}

// A way along a parent's genes, which takes either the left or the right version of each.
data Path { versions: List<Int>, is_on_left: Bool, weight: Nat }

spec fn Path.is_possible(self, pairs: [Pair]) -> Bool {
  comes_from(@versions, pairs) and @weight.value() > 0
}

// Takes each path on to the last of `pairs`, both by staying on its side and by crossing over.
fn extend_paths(paths: [Path], gap: Gap, pairs: [Pair]) -> List<Path> {
  require pairs.size > 0
  proved require every path in paths { path.is_possible(pairs[..pairs.size - 1]) }

  claim result.sum(path => path.weight.value())
    == paths.sum(path => path.weight.value()) * gap.out_of()
  claim every path in result { path.is_possible(pairs) }
  claim is_extension(result, paths, gap, pairs[pairs.size - 1])

  pair = pairs[pairs.size - 1]
  var longer = List<Path>()
  for at, path in paths {
    invariant longer.sum(each => each.weight.value())
      == paths[..at].sum(each => each.weight.value()) * gap.out_of()
    invariant every each in longer { each.is_possible(pairs) }
    invariant is_extension(longer, paths[..at], gap, pair)

    longer.push(path.step(pair, path.is_on_left, gap.together))

    // A path of no weight would list offspring that can't occur.
    if not gap.apart.is_zero() { longer.push(path.step(pair, not path.is_on_left, gap.apart)) }
  }

  longer
}

fn Path.step(self, pair: Pair, is_on_left: Bool, factor: Nat) -> Path {
  require not factor.is_zero()

  claim result.weight.value() == @weight.value() * factor.value()

  Path {
    versions: @versions + [if is_on_left { pair.left } else { pair.right }],
    is_on_left,
    weight: @weight.mul(factor),
  }
}
