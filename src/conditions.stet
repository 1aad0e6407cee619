// What a trait's rule or a target asks of one gene.

import ./gene_map { Gene }
import ./input { refuse }
import ./plant { Pair, Plant, find_version, split_pair }

// Asks a gene for one version and any other, as in `Color=C/_`, or for two, as in `Color=c/c`.
pub data Condition { gene: Size, version: Int, other: Int? }

// Says that the word names this gene and these versions, in either order.
pub spec fn Condition.is_written_as(self, word: [u8], genes: [Gene]) -> Bool {
  gene = genes.get(@gene) else return false
  one = gene.versions.get(@version) else return false
  second = gene.versions.get(@other else @version) else return false
  other = if @other is none { "_".bytes } else { second.bytes }
  word == gene.name.bytes + ['='] + one.bytes + ['/'] + other
    or word == gene.name.bytes + ['='] + other + ['/'] + one.bytes
}

pub fn Condition.is_met_by(self, plant: Plant) -> Bool {
  @accepts(plant.pairs.get(@gene) else panic("a plant has every gene of its crop"))
}

pub fn Condition.accepts(self, pair: Pair) -> Bool {
  if @other is some(other) { pair.is_made_of(@version, other) } else { pair.has(@version) }
}

// Returns true if every plant that meets this condition also meets `wider`.
pub fn Condition.implies(self, wider: Condition) -> Bool {
  if @gene != wider.gene { return false }
  other = @other else return wider == self
  wider.accepts(Pair { left: @version, right: other })
}

// Reads a word such as `Color=C/_`, from a rule or a target.
pub fn read_condition(genes: [Gene], word: Str) -> Condition {
  claim if succeeds { result.is_written_as(word, genes) }

  (gene, left, right) = split_pair(genes, word)
  (named, other) = if left == "_" { (right, left) } else { (left, right) }
  if named == "_" { refuse("'{word}' has to name a version") }

  Condition {
    gene,
    version: find_version(genes[gene], named),
    other: if other == "_" { none } else { find_version(genes[gene], other) },
  }
}
