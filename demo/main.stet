// Imports a glossary whose entries refer to each other as @term, in any order. Each entry is
// printed as soon as a reader could follow all of its references.
import forwardrefs { Mention, Table, Unresolved }

const glossary = """
  hen: a bird that lays an @egg in a @nest
  farm: where a @hen lives
  egg: what a @hen hatches from
  nest: a bed of @straw
  straw: dry stalks
  """

const draft = """
  barn: where a @cow eats @hay
  cow: an animal that eats @hay
  barn: a large shed
  pond: still water
  milk: what a @cow gives
  """

// Keys and values are text, and a location is a line number.
type Glossary = Table<Text, Text, Int>

fn mentions_in(meaning: Str, line_number: Int) -> List<Mention<Text, Int>> {
  meaning.words()
    .filter_map(word => Mention { key: Text(try word.strip_prefix("@")), at: line_number })
}

fn read_terms(source: Str) -> Glossary {
  var table = Glossary.new()
  for index, line in source.lines() {
    line_number = index + 1
    (term, rest) = line.cut_text(": ")
    meaning = rest else continue  // Any other line is a comment.
    groups = table.define(term, meaning, line_number, mentions_in(meaning, line_number)) catch e {
      Console.print("error: {e}")
      continue
    }

    for group in groups {
      Console.print("line {line_number} completes {group.join(" and ")}")
    }
  }

  table
}

// A glossary that's to be published has to be whole.
fn import_glossary(source: Str) {
  meanings = read_terms(source).finish() catch e {
    Console.print("error: {e}")
    return
  }

  Console.print("imported {meanings.size} terms")
}

// A draft keeps the terms that are complete, and says why each of the others was left out.
fn import_draft(source: Str) {
  partial = read_terms(source).finish_partial()
  for missing in partial.missing { Console.print("error: {Unresolved { missing: [missing] }}") }

  for held in partial.held_back {
    (step, end) = (held.first_step, held.ends_at)
    through = if step.key == end { "" } else { ", which leads to {end.value}" }
    Console.print(
      "left out {held.key}: line {step.at} mentions {step.key.value}{through}, which isn't defined"
    )
  }

  Console.print("imported {partial.complete.size.with_noun("term", "terms")} of the draft")
}

fn main() {
  import_glossary(glossary)
  import_draft(draft)
}
