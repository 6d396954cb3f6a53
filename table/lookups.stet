// Looking up what has been recorded for one key.

part of forwardrefs

pub fn Table.status(self, key: K) -> Status {
  claim never panics
  claim terminates
  claim (result == :undefined) == (@get(key) is none)
  claim (result == :complete) == @is_complete(key)

  // All that a complete entry refers to is complete too, and so is defined.
  claim every other: K {
    if result == :complete and @refers_to(key, other) { @is_complete(other) }
  }

  // An entry is complete exactly when it and all that it leads to are defined.
  claim (result == :complete)
    == (@get(key) is not none
      and every other: K { not @leads_to(key, other) or @get(other) is not none })

  node = @slots.position(key) else return :undefined
  proof completion.complete_means_all_defined(@tracker, node)
  @tracker.status(node)
}

// Returns a key's value as soon as it's defined, even if what it mentions isn't.
pub fn Table.get(self, key: K) -> read V? {
  claim never panics
  claim terminates

  @slots.get(key)?.definition?.contents
}

pub fn Table.defined_at(self, key: K) -> read L? {
  claim never panics
  claim terminates

  @slots.get(key)?.definition?.at
}

// Returns every place that has asked for a key, in the order that they were recorded.
pub fn Table.uses(self, key: K) -> [Use<K, L>] {
  claim never panics
  claim terminates

  if @slots.get(key) is some(slot) { slot.uses } else { [] }
}
