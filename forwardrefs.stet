// A write-once map whose keys can be used before they're defined, for importers and document
// builders that meet a reference before the thing that it names.
//
// An entry is complete once it and everything that it leads to are defined. `define` announces the
// entries that it completes, and `finish` gives the whole map or the keys that are missing.

pub module

// This file has the types. Each job is in a part of its own, with its public calls first.
part table/recording, table/adding, table/lookups, table/questions, table/finishing
part table/announcing, table/sorting, table/terms

// These only help to prove the claims in those.
part proofs/recording, proofs/adding, proofs/announcing, proofs/finishing, proofs/sorting
part proofs/equal_keys, proofs/linked_uses, proofs/same_references

import ./completion { Tracker }
import ./links { Link, Links }
import ./paths
import ./tracing

// A key is `:undefined`, or `:waiting` for something that it leads to, or `:complete`.
pub type Status = completion.Status

// A key that a value refers to, and where it does so.
pub data Mention<K, L> { key: K, at: L }

// A place that asked for a key. If it's in a definition, `by` is the key that was being defined.
// A definition's uses share one copy of that key, since it may be long and they may be many.
pub data Use<K: Owned, L> { at: L, by: Frozen<K>? = none }

// An attempt, at `second`, to define a key that was already defined at `first`.
pub data Duplicate<K, L> { key: K, first: L, second: L }

Duplicate<K: Shown, L: Shown> is Shown {
  fn text(self) -> Text { "{@key} is defined at {@first}, and again at {@second}" }
}

// Why one table couldn't be added to another: the keys that both define, sorted.
pub data Conflict<K, L> { duplicates: List<Duplicate<K, L>> }

Conflict<K: Shown, L: Shown> is Shown {
  fn text(self) -> Text { @duplicates.map(duplicate => "{duplicate}").join("; ") }
}

// A key that was asked for but isn't defined, with every place that asked for it.
pub data Missing<K, L> { key: K, places: List<L> }

// Why a table couldn't finish.
pub data Unresolved<K, L> { missing: List<Missing<K, L>> }

Unresolved<K: Shown, L: Shown> is Shown {
  fn text(self) -> Text {
    @missing
      .map(missing => {
        places = missing.places.map(place => "{place}").join(", ")
        "{missing.key} isn't defined, but is used at {places}"
      })
      .join("; ")
  }
}

// An entry that's still waiting, with the first step of its chain and the missing key that the
// chain ends at. Those two keys are shared, since they may be long and may hold back many entries.
pub data HeldBack<K: Owned, V, L> {
  key: K,
  value: V,
  at: L,
  first_step: Mention<Frozen<K>, L>,
  ends_at: Frozen<K>,
}

// What a partial finish gives. Each part is sorted by key.
pub data Partial<K: Key + Owned, V, L> {
  complete: Map<K, V>,
  held_back: List<HeldBack<K, V, L>>,
  missing: List<Missing<K, L>>,
}

// A field named `value` would clash with a Box's own.
type Definition<V, L> { contents: V, at: L }

// The definition is boxed so that a key without one takes no room for a value, which may be large.
type Slot<K: Owned, V, L> { definition: Box<Definition<V, L>>? = none, uses: List<Use<K, L>> = [] }

// Maps keys of type K to values of type V. L is whatever stands for a location, such as a line
// number or a (file, line) pair.
pub type Table<K: Key + Ordered + Copy + Owned, V: Owned, L: Ordered + Copy + Owned> {
  // A key gets its slot when it's first used or defined. The slot's position is its tracker node.
  slots: Map<K, Slot<K, V, L>>,
  tracker: Tracker,
  links: Links,
}
  claim every _, slot in @slots { slot.definition is not none or not slot.uses.is_empty() }
  claim has_one_position_per_key(@slots)  // See proofs/equal_keys.stet.
  claim @tracker.size() == @slots.size and @tracker.is_settled()
  claim every node in 0..@slots.size {
    (@tracker.status(node) == :undefined) == (@slots.value_at(node).definition is none)
  }
  claim tracing.are_in_step(@links, @tracker) and find_their_uses(@links.outgoing(), @slots)

pub fn Table.new() -> Table<K, V, L> {
  claim never panics
  claim terminates
  claim every key: K { result.get(key) is none and result.uses(key).is_empty() }

  Table { slots: Map(), tracker: Tracker.new(), links: Links.new() }
}
