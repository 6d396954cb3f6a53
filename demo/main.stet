// Imports a glossary whose entries refer to each other as @term, in any order. Each entry is
// printed as soon as a reader could follow all of its references.
import forwardrefs { Mention, Table }

const glossary = """
  hen: a bird that lays an @egg in a @nest
  farm: where a @hen lives
  egg: what a @hen hatches from
  nest: a bed of @straw
  straw: dry stalks
  """

const draft = """
  barn: where a @cow eats @hay
  cow: an animal that eats @hay
  barn: a large shed
  """

// Keys and values are text, and a location is a line number.
type Glossary = Table<Text, Text, Int>

fn mentions_in(meaning: Str, line_number: Int) -> List<Mention<Text, Int>> {
  meaning.words()
    .filter_map(word => Mention { key: Text(try word.strip_prefix("@")), at: line_number })
}

fn import_glossary(source: Str) {
  var table = Glossary.new()
  for index, line in source.lines() {
    line_number = index + 1
    (term, rest) = line.cut_text(": ")
    meaning = rest else continue  // Any other line is a comment.
    groups = table.define(term, meaning, line_number, mentions_in(meaning, line_number)) catch e {
      Console.print("error: {e}")
      continue
    }

    for group in groups {
      Console.print("line {line_number} completes {group.join(" and ")}")
    }
  }

  meanings = table.finish() catch e {
    Console.print("error: {e}")
    return
  }

  Console.print("imported {meanings.size} terms")
}

fn main() {
  import_glossary(glossary)
  import_glossary(draft)
}
