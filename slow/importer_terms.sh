#!/bin/sh
# Releases a program whose own claims are written in the table's public terms, and rely on how its
# answers are ordered. Rewording one of the table's claims mustn't cost such a program its proofs.
#
# That takes over a minute, so run this by hand, from the top of the package.
set -eu

. test/new_importer.sh

cat > src/main.stet <<'END'
import scope/forwardrefs { Mention, Partial, Table, is_ascending, uses_among }

type Names = Table<Text, Text, (Text, Int)>
type Place = (Text, Int)

fn use(edit table: Names, key: Text, at: Place) {
  claim table.has_same_graph(old table) and table.has_same_definition(old table, key)

  table.use(key, at)
}

fn define(
  edit table: Names,
  key: Text,
  at: Place,
  mentions: [Mention<Text, Place>],
) -> List<List<Text>> {
  claim if succeeds { table.keeps_cycles_together(result) }
  claim if succeeds { table.puts_dependencies_first(result, old table) }
  claim if succeeds {
    identical(table.uses(key), (old table).uses(key) + uses_among(mentions, key, key))
  }

  claim if succeeds {
    every group in result {
      is_ascending(group) and not group.is_empty() and every a in group {
        every b in group { table.leads_to(a, b) }
      }
    }
  }

  claim if succeeds {
    every j, later in result {
      every earlier in result[..j] {
        every a in earlier {
          every b in later { a != b and not table.refers_to(a, b) }
        }
      }
    }
  }

  table.define(key, "", at, mentions)
}

fn add(edit table: Names, edit other: Names) -> List<List<Text>> {
  claim if succeeds { table.has_both(old table, old other) }
  claim if succeeds { table.are_groups_in_order(result) and table.keeps_cycles_together(result) }
  claim if fails forwardrefs.Conflict(error) {
    (old table).has_duplicates(old other, error.duplicates)
      and (every found in error.duplicates { (old table).is_duplicate(old other, found) })
      and every i in 1..error.duplicates.size {
        error.duplicates[i - 1].key < error.duplicates[i].key
      }
  }

  table.add_table(edit other)
}

fn chain(table: Names, key: Text) -> List<Mention<Text, Place>> {
  claim result.is_empty() == not table.is_waiting(key)
  claim if result.first() is some(step) {
    table.is_used_by(step.key, step.at, key)
      and table.is_next(key, step.key, result.size - 1)
      and not table.waits_within(key, result.size - 1)
  }

  table.why_waiting(key)
}

fn finish(table: Names) -> Map<Text, Text> {
  claim if succeeds {
    every i in 1..result.size { result.key_at(i - 1) < result.key_at(i) }
  }

  (copy table).finish()
}

fn finish_partial(table: Names) -> Partial<Text, Text, Place> {
  claim every key, _ in result.complete { table.is_complete(key) }
  claim every missing in result.missing { table.is_missing(missing.key) }
  claim every held in result.held_back {
    table.is_held_back(held) and table.has_chain(held.key, held.first_step, held.ends_at.value)
  }

  claim every i in 1..result.complete.size {
    result.complete.key_at(i - 1) < result.complete.key_at(i)
  }

  claim every i in 1..result.held_back.size {
    result.held_back[i - 1].key < result.held_back[i].key
  }

  claim every i in 1..result.missing.size { result.missing[i - 1].key < result.missing[i].key }

  (copy table).finish_partial()
}

fn main() {
  var table = Names.new(), other = Names.new()
  use(edit table, "hen", ("farm", 1))
  _ = define(edit table, "hen", ("farm", 2), [Mention { key: "egg", at: ("farm", 2) }])
  Console.print("{chain(table, "hen").size} {finish_partial(table).held_back.size}")
  _ = define(edit other, "egg", ("coop", 1), [])
  Console.print("{add(edit table, edit other)} {finish(table).keys()}")
}
END

stet release
out/main > printed
diff -u - printed <<'END'
1 1
[["hen"]] ["egg", "hen"]
END
