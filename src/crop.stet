// Compiles the description of a crop.

import ./gene_map { Gene, add_gene, add_link }
import ./input { Problem, as_text, refuse }

// A compiled gene map.
pub type Crop { pub readonly genes: List<Gene> }

// Compiles a description, in the format that README.md gives.
export fn Crop.compile(description: [u8]) -> Crop fails Problem {
  var genes = List<Gene>()
  for index, line in as_text(description).lines() {
    read_line(edit genes, line) catch problem { fail Problem { ..problem, line: index + 1 } }
  }

  if genes.is_empty() { refuse("the map has no genes") }
  Crop { genes }
}

fn read_line(edit genes: List<Gene>, line: Str) {
  (before_comment, _) = line.cut('#')
  words = before_comment.words().list()
  keyword = words.first() else return
  match keyword {
    "gene" => add_gene(edit genes, words[1..])
    "link" => add_link(edit genes, words[1..])
    else => refuse("a line can't begin with '{keyword}'")
  }
}
