// What a gene map means, for the claims. This calls none of the code that it judges.
//
// A parent makes a gamete by taking its left or its right version of each gene. Those choices are
// the gamete's sides, where true is left. A chance is a weight, divided by the total of all
// weights.

import ./gametes { Gamete }
import ./gene_map { Gene }
import ./plant { Pair, Plant }

// The odds that a gamete takes this gene from the same side as the gene before it, or the other.
pub spec fn gap_weight(gene: Gene, stays: Bool) -> Int {
  link = gene.link else return 1
  if stays { link.out_of - link.apart } else { link.apart }
}

// Every way to choose a side at each of `count` genes.
pub spec fn all_sides(count: Int) -> [List<Bool>] {
  claim every sides in result { sides.size == max(count, 0) }

  if count <= 0 { return [[]] }
  shorter = all_sides(count - 1)
  shorter.map(sides => sides + [true]) + shorter.map(sides => sides + [false])
}

// Either side of the first gene is as likely as the other, and the gaps are independent.
pub spec fn sides_weight(sides: [Bool], genes: [Gene]) -> Int {
  claim result >= 0

  last = sides.size - 1
  if not 0 < last < genes.size { return 1 }
  sides_weight(sides[..last], genes) * gap_weight(genes[last], sides[last] == sides[last - 1])
}

pub spec fn version_on(is_left: Bool, pair: Pair) -> Int {
  if is_left { pair.left } else { pair.right }
}

pub spec fn gamete_on(sides: [Bool], parent: Plant) -> Gamete {
  places = range_list(0, parent.pairs.size)
  Gamete { versions: places.map(at => version_on(sides.get(at) == true, parent.pairs[at])) }
}

// The weight of all the ways in which the parent makes this gamete.
pub spec fn gamete_weight(gamete: Gamete, genes: [Gene], parent: Plant) -> Int {
  all_sides(genes.size)
    .sum(sides => if gamete_on(sides, parent) == gamete { sides_weight(sides, genes) } else { 0 })
}
