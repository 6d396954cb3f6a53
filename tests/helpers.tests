// Helpers for writing out examples. A place is a number, and "b@3" is a mention of b at place 3.
import forwardrefs { Mention, Partial, Table }

pub type Names = Table<Text, Text, Int>

// A value that can't be copied.
pub unique type Deed { pub name: Text }

pub fn mentions(text: Str) -> List<Mention<Text, Int>> {
  text.words().map(word => {
    (key, at) = word.cut('@')
    Mention { key: Text(key), at: at?.to_int() else panic("a mention has no place") }
  })
}

pub fn define(
  edit table: Names,
  key: Str,
  at: Int,
  mentioned: Str = "",
) -> ignorable List<List<Text>> {
  table.define(key, "the {key}", at, mentions(mentioned))
}

// Returns the message of a definition or an addition that fails, or none if it's accepted.
pub fn refusal<E: Shown>(call: fn() -> List<List<Text>> fails E) -> Text? {
  _ = call() catch error { return "{error}" }
  none
}

// Describes each part of a partial finish on a line of its own.
pub fn lines(partial: Partial<Text, Text, Int>) -> List<Text> {
  partial.complete.map((key, value) => "{key}: {value}")
    + partial.held_back.map(held => {
      step = "{held.first_step.key.value}@{held.first_step.at}"
      "{held.key}@{held.at}: {held.value}, by {step} to {held.ends_at.value}"
    })
    + partial.missing.map(missing => "no {missing.key} at {missing.places}")
}
