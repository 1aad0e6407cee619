// A plant's genes, and how they're written, as in `Color=C/c Pollen=l/L`.

import ./gene_map { Fingerprint, Gene, find_gene, fingerprint_of }
import ./input { refuse }

// A plant's two copies of a gene, as positions in that gene's list of versions.
pub data Pair { left: Int, right: Int }

Pair is Ordered

pub fn Pair.has(self, version: Int) -> Bool { @left == version or @right == version }

// Returns true if the pair has these two versions, on either side.
pub fn Pair.is_made_of(self, one: Int, other: Int) -> Bool {
  (@left == one and @right == other) or (@left == other and @right == one)
}

pub data Plant {
  // A pair for each gene, in map order. The left versions of linked genes lie on one chromosome,
  // and the right versions on the other.
  pairs: List<Pair>,
  // The gene list that the plant was read or bred with. Its positions mean nothing in any other.
  fingerprint: Fingerprint,
}

Plant is Ordered

// Says that the plant belongs to this gene list, and has each of its genes and no other, with two
// of that gene's versions. This isn't `fits`, so that a slip there can't change the claims too.
pub spec fn is_plant_of(plant: Plant, genes: [Gene]) -> Bool {
  plant.fingerprint == fingerprint_of(genes)
    and plant.pairs.size == genes.size
    and every at, gene in genes { is_pair_of(plant.pairs[at], gene) }
}

spec fn is_pair_of(pair: Pair, gene: Gene) -> Bool {
  gene.versions.get(pair.left) is not none and gene.versions.get(pair.right) is not none
}

fn fits(plant: Plant, genes: [Gene]) -> Bool {
  plant.pairs.size == genes.size and every at, pair in plant.pairs {
    0 <= pair.left < genes[at].versions.size and 0 <= pair.right < genes[at].versions.size
  }
}

// C can keep a Plant from another crop, or fill one in, so each export that takes one checks it.
pub fn check_fits(plant: Plant, genes: [Gene], fingerprint: Fingerprint) {
  proved require fingerprint == fingerprint_of(genes)

  claim succeeds == is_plant_of(plant, genes)

  if plant.fingerprint != fingerprint {
    refuse("the plant is from another gene list, so read it again from its text")
  }

  if not fits(plant, genes) {
    refuse("the plant doesn't have this crop's genes and versions")
  }
}

// Splits a word such as `Color=C/c` into its gene's position and its two versions' names.
pub fn split_pair(genes: [Gene], word: Str) -> (Size, Str, Str) {
  claim if succeeds { result.0 < genes.size }

  if word.cut('=') is (name, some(versions)) and versions.cut('/') is (left, some(right)) {
    return (find_gene(genes, name), left, right)
  }

  refuse("expected GENE=VERSION/VERSION, and not '{word}'")
}

pub fn find_version(gene: Gene, name: Str) -> Int {
  gene.versions.find_where(version => version == name)
    else refuse("{gene.name} has no version named '{name}'")
}

// Reads a plant, which has to give every gene once, in any order.
pub fn read_plant(genes: [Gene], fingerprint: Fingerprint, text: Str) -> Plant {
  proved require fingerprint == fingerprint_of(genes)

  claim if succeeds { is_plant_of(result, genes) }

  var given = Map<Int, Pair>()
  for word in text.words() {
    invariant every place, known in genes {
      if given.get(place) is some(pair) { is_pair_of(pair, known) }
    }

    (at, left, right) = split_pair(genes, word)
    gene = genes[at]
    if given.has(at) { refuse("{gene.name} is given twice") }
    given[at] = Pair { left: find_version(gene, left), right: find_version(gene, right) }
  }

  var pairs = List<Pair>()
  for at, gene in genes {
    invariant pairs.size == at and every done in 0..at { is_pair_of(pairs[done], genes[done]) }

    pairs.push(given.get(at) else refuse("{gene.name} isn't given"))
  }

  Plant { pairs, fingerprint }
}

pub fn write_plant(genes: [Gene], fingerprint: Fingerprint, plant: Plant) -> Text {
  proved require fingerprint == fingerprint_of(genes)

  check_fits(plant, genes, fingerprint)

  var words = List<Text>()
  for at, gene in genes {
    pair = plant.pairs[at]
    words.push("{gene.name}={gene.versions[pair.left]}/{gene.versions[pair.right]}")
  }

  words.join(" ")
}
