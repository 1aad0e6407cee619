// Compiles the description of a crop.

import ./gene_map {
  Fingerprint, Gene, Skip, add_gene, add_link, fingerprint_of, lie_within, starts_unlinked,
}
import ./input { Problem, as_text, check_is_one_line, check_name, refuse }
import ./masking { shown_value }
import ./plant { Plant, is_plant_of, read_plant, write_plant }
import ./skips { follow_skips }
import ./spellings { Spellings }
import ./trait_reader { OpenTrait, unused_value_problem }
import ./traits { Trait, ask_only_about }

// A compiled gene map, with its trait rules.
pub type Crop {
  pub readonly genes: List<Gene>,
  pub readonly fingerprint: Fingerprint,
  pub readonly traits: List<Trait>,
}
  claim @fingerprint == fingerprint_of(@genes)
  claim starts_unlinked(@genes)
  claim every about in @traits { ask_only_about(about.rules, @genes.size) }
  claim every about in @traits { about.keeps_to_its_list() }

// Compiles a description, in the format that README.md gives.
export fn Crop.compile(description: [u8]) -> Crop fails Problem {
  claim never panics
  claim terminates

  var draft = Draft {}
  for index, text in as_text(description).lines() {
    line = index + 1
    draft.read_line(text, line) catch problem { fail Problem { ..problem, line } }
  }

  genes = follow_skips(draft.genes, draft.skips)
  if draft.open_trait is some(open) {
    fail Problem { message: "{open.name} has no 'otherwise' line", line: open.line }
  }

  if draft.first_unused is some(problem) { fail problem }
  if genes.is_empty() { refuse("the map has no genes") }
  Crop { genes, fingerprint: fingerprint_of(genes), traits: draft.traits }
}

pub proof fn a_trait_shows_only_what_it_lists(crop: Crop, about: Trait, plant: Plant) {
  require crop.traits.has(about), about.listed.size > 0

  claim any value in about.listed { value.bytes == shown_value(about, plant) }
}

// The part of a description that has been read so far.
type Draft {
  genes: List<Gene> = [],
  skips: List<Skip> = [],
  traits: List<Trait> = [],
  open_trait: OpenTrait? = none,
  spellings: Spellings = Spellings.new(),
  // A listed value that's never given is reported last, so that any unlisted one comes before it.
  first_unused: Problem? = none,
}

spec fn Draft.is_consistent(self) -> Bool {
  starts_unlinked(@genes)
    and lie_within(@skips, @genes.size)
    and (if @open_trait is some(open) { open.is_consistent(@genes.size) })
    and every about in @traits {
      ask_only_about(about.rules, @genes.size) and about.keeps_to_its_list()
    }
}

fn Draft.read_line(edit self, text: Str, line: Int) {
  proved require @is_consistent()

  claim @is_consistent()

  check_is_one_line(text)
  words = words_before_comment(text)
  for word in words { @spellings.add(word, line) }

  keyword = words.first() else return
  if keyword is "gene" | "link" | "trait" and @open_trait is some(open) {
    refuse("{open.name} has no 'otherwise' line")
  }

  match keyword {
    "gene" => add_gene(edit @genes, words[1..])
    "link" => add_link(edit @genes, edit @skips, words[1..], line)
    "trait" => @open_trait = OpenTrait.begin(@traits, words[1..], line)
    "if" => {
      edit open = @open_trait else refuse("'if' has to be inside a trait")
      open.add_rule(@genes, words[1..])
    }
    "otherwise" => @end_trait(words[1..])
    else => refuse("a line can't begin with '{keyword}'")
  }
}

// A # inside a word is refused, since a comment there would make `white#1` and `white#2` one name.
fn words_before_comment(text: Str) -> List<Str> {
  var words = List<Str>()
  for word in text.words() {
    if word.starts_with("#") { break }
    if word.has('#') {
      refuse("'{word}' can't contain #, and a comment needs a space before it")
    }

    words.push(word)
  }

  words
}

fn Draft.end_trait(edit self, words: [Str]) {
  open = @open_trait.take() else refuse("'otherwise' has to be inside a trait")
  line = open.line
  about = open.end(words)
  if @first_unused is none { @first_unused = unused_value_problem(about, line) }
  @traits.push(about)
}

// Reads a plant such as "Color=C/c Pollen=l/L". Of linked genes, the versions before the slashes
// are on one chromosome, and those after them on the other.
export fn Crop.read_plant(self, text: [u8]) -> Plant fails Problem {
  claim never panics
  claim terminates
  claim if succeeds { is_plant_of(result, @genes) }

  read_plant(@genes, @fingerprint, as_text(text))
}

// Writes a plant as `read_plant` reads it. A plant from another gene list is refused.
export fn Crop.write_plant(self, plant: Plant) -> Text fails Problem {
  claim never panics
  claim terminates
  claim succeeds == is_plant_of(plant, @genes)

  write_plant(@genes, @fingerprint, plant)
}
