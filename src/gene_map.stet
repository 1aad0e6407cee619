// A crop's genes in map order, and how tightly each is linked to the one before it.

import big { Nat }
import sha256 { sha256 }
import ./chance { Ratio }
import ./input { check_name, refuse }

// Each gene can multiply the kinds of offspring by four, so this allows about a million.
export const max_genes = 10

// The odds that two genes are inherited apart or together. They part at most half the time.
pub data Gap { apart: Nat, together: Nat }
  where not together.is_zero() and apart.compare(together) <= 0

const unlinked = Gap { apart: Nat.from_u64(1), together: Nat.from_u64(1) }

pub fn Gap.is_linked(self) -> Bool { @apart.compare(@together) < 0 }

pub spec fn Gap.out_of(self) -> Int { @apart.value() + @together.value() }

pub data Gene { name: Text, versions: List<Text>, link: Gap? = none }

// Returns the gap between this gene and the one before it.
pub fn Gene.gap(self) -> read Gap { @link else unlinked }

// The first gene has no gene before it to be linked to.
pub spec fn starts_unlinked(genes: [Gene]) -> Bool { genes.size == 0 or genes[0].link is none }

// A link between the two genes on either side of the one at `middle`.
pub data Skip { middle: Size, gap: Gap, line: Int }

pub spec fn lie_within(skips: [Skip], gene_count: Int) -> Bool {
  every skip in skips { 0 < skip.middle < gene_count - 1 }
}

// Stands for a gene list, which is the genes' names and each gene's versions, in order. It's a hash
// and not the list itself, since each of a cross's million offspring has one.
pub data Fingerprint { sha256: [u8; 32] }

Fingerprint is Ordered

// No name has a space or a line break, so two lists never give the same text to hash.
pub fn fingerprint_of(genes: [Gene]) -> Fingerprint {
  lines = genes.map(gene => "{gene.name} {gene.versions.join(" ")}")
  Fingerprint { sha256: sha256(lines.join("\n")) }
}

pub fn find_gene(genes: [Gene], name: Str) -> Size {
  claim if succeeds { result < genes.size }

  genes.find_where(gene => gene.name == name) else refuse("there's no gene named '{name}'")
}

// Adds a gene, from the rest of a line such as `gene Color C c`.
pub fn add_gene(edit genes: List<Gene>, words: [Str]) {
  if words.size < 2 { refuse("expected 'gene NAME VERSION...'") }
  for word in words { check_name(word) }

  name = words[0]
  if genes.any(gene => gene.name == name) { refuse("there's already a gene named '{name}'") }
  if genes.size >= max_genes { refuse("a map can have at most {max_genes} genes") }

  var versions = List<Text>()
  for version in words[1..] {
    // These are the lines that can follow a gene's, and one that ran on would be lost here.
    if version is "gene" | "link" | "trait" {
      refuse("'{version}' can't be a version's name, so it has to begin a new line")
    }

    if versions.has(version) { refuse("{name} already has a version named '{version}'") }
    versions.push(version)
  }

  genes.push(Gene { name, versions })
}

// Links two genes, from the rest of a line such as `link Color Pollen 12%`. A link that skips a
// gene is only set aside, since the lines for its gaps may be still to come.
pub fn add_link(edit genes: List<Gene>, edit skips: List<Skip>, words: [Str], line: Int) {
  [first, second, chance] = words else refuse("expected 'link GENE GENE CHANCE'")
  (one, other) = (find_gene(genes, first), find_gene(genes, second))
  later = max(one, other)
  both = "{first} and {second}"
  match (one - other).abs() {
    0 => refuse("{both} aren't neighbors")
    1 => {
      if genes[later].link is not none { refuse("{both} are already linked") }
      genes[later].link = read_gap(chance)
    }
    2 => {
      middle = later - 1
      if skips.any(skip => skip.middle == middle) { refuse("{both} are already linked") }
      skips.push(Skip { middle, gap: read_gap(chance), line })
    }
    else => refuse("{both} aren't neighbors, and a link can skip only one gene")
  }
}

fn read_gap(text: Str) -> Gap {
  chance = Ratio.parse(text)
    else refuse("'{text}' isn't a chance such as 0.12, 12% or 3/25, or it has too many digits")
  if chance.numerator > chance.denominator / 2 {
    refuse("{text} is over 50%, which is the chance for genes that aren't linked at all")
  }

  Gap {
    apart: Nat.from_u64(u64(chance.numerator)),
    together: Nat.from_u64(u64(chance.denominator - chance.numerator)),
  }
}
