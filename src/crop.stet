// Compiles the description of a crop.

import ./gene_map { Gene, add_gene, add_link }
import ./input { Problem, as_text, refuse }
import ./plant { Plant, read_plant, write_plant }

// A compiled gene map.
pub type Crop { pub readonly genes: List<Gene> }

// Compiles a description, in the format that README.md gives.
export fn Crop.compile(description: [u8]) -> Crop fails Problem {
  var genes = List<Gene>()
  for index, line in as_text(description).lines() {
    read_line(edit genes, line) catch problem { fail Problem { ..problem, line: index + 1 } }
  }

  if genes.is_empty() { refuse("the map has no genes") }
  Crop { genes }
}

fn read_line(edit genes: List<Gene>, line: Str) {
  (before_comment, _) = line.cut('#')
  words = before_comment.words().list()
  keyword = words.first() else return
  match keyword {
    "gene" => add_gene(edit genes, words[1..])
    "link" => add_link(edit genes, words[1..])
    else => refuse("a line can't begin with '{keyword}'")
  }
}

// Reads a plant such as "Color=C/c Pollen=l/L". Of linked genes, the versions before the slashes
// are on one chromosome, and those after them on the other.
export fn Crop.read_plant(self, text: [u8]) -> Plant fails Problem {
  read_plant(@genes, as_text(text))
}

// Writes a plant as `read_plant` reads it.
export fn Crop.write_plant(self, plant: Plant) -> Text fails Problem { write_plant(@genes, plant) }
