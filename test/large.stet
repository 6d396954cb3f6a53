// Fills tables with up to a million keys, in shapes that would overflow the stack of a recursive
// search, or take hours if each definition searched the graph or walked a chain of waits.
//
// It fails if a key costs much more in a large table than in a small one of the same shape.
import forwardrefs { Mention, Table }
import random
import ./growth { check_growth }

// Each shape says what a key mentions.
type Shape = forward_chain | backward_chain | ring | two_way_chain | hub | comb | ratchet | tangle

type Order = ascending | descending | evens_first | shuffled

fn keys_in(order: Order, size: Int) -> List<Int> {
  var keys = List.filled_by(size, key => Int(key)), rng = random.new(2)
  match order {
    :ascending => {}
    :descending => keys.reverse()
    :evens_first => keys.sort_by_int(key => key % 2)
    :shuffled => rng.shuffle(edit keys)
  }

  keys
}

fn mentioned_by(key: Int, shape: Shape, size: Int, edit rng: random.Rng) -> List<Int> {
  half = size / 2
  is_last = key == size - 1
  match shape {
    :forward_chain => if is_last { [] } else { [key + 1] }
    :backward_chain => if key == 0 { [size - 1] } else if is_last { [] } else { [key - 1] }
    :ring => [(key + 1) % size]
    :two_way_chain => [max(key - 1, 0), min(key + 1, size - 1)]
    :hub => if key == 0 { List.filled_by(size, other => size - 1 - other) } else { [] }

    // A long chain that's held back by the last key, and then a mention of each of its links.
    :comb => if is_last {
      []
    } else if key == 0 {
      [size - 1]
    } else if key < half {
      [key - 1]
    } else {
      [size - 1 - key]
    }

    // A long chain whose far end waits on each of the other keys in turn.
    :ratchet => if key == 0 {
      List.filled_by(half, other => size - 1 - other)
    } else if key < half {
      [key - 1]
    } else {
      []
    }
    :tangle => List.filled_by(3, _ => rng.below(size))
  }
}

fn check_complete(shape: Shape, order: Order, size: Int) {
  var table = Table<Int, Int, Int>.new(), rng = random.new(1)
  var is_announced = List.filled(size, false), largest_group = 0
  for key in keys_in(order, size) {
    mentions =
      mentioned_by(key, shape, size, edit rng).map(other => Mention { key: other, at: key })
    for group in table.define(key, -key, key, mentions) {
      largest_group = max(largest_group, group.size)
      for member in group {
        if replace(edit is_announced[member], true) { panic("a key was announced twice") }
      }
    }
  }

  if is_announced.has(false) { panic("a key was never announced") }

  are_groups_right = match shape {
    :ring | :two_way_chain => largest_group == size
    :tangle => largest_group > size / 2
    :forward_chain | :backward_chain | :hub | :comb | :ratchet => largest_group == 1
  }

  if not are_groups_right { panic("the largest group has the wrong size") }

  values = table.finish()
  if values.size != size or values.any((key, value) => value != -key) { panic("the map is wrong") }
}

// Only the even keys are defined. Each odd key is asked for twice, and -1 by every definition.
fn check_missing(order: Order, size: Int) {
  half = size / 2
  var table = Table<Int, Int, Int>.new()
  for n in keys_in(order, half) {
    mentions = [Mention { key: 2 * n + 1, at: n }, Mention { key: -1, at: n }]
    if not table.define(2 * n, 0, n, mentions).is_empty() { panic("a key was announced early") }
    table.use(2 * n + 1, -n)
  }

  _ = table.finish() catch unresolved {
    if unresolved.missing.size != half + 1 { panic("the wrong number of keys are missing") }
    for i, missing in unresolved.missing {
      places: List<Int> = if i == 0 { keys_in(:ascending, half) } else { [1 - i, i - 1] }
      if missing.key != 2 * i - 1 or missing.places != places { panic("a missing key is wrong") }
    }

    if "{unresolved}".count("isn't defined") != half + 1 { panic("the message leaves out a key") }
    return
  }

  panic("it finished")
}

fn main() {
  for order in Order.all {
    // The other orders get fewer keys, to keep this script quick.
    size = if order == :ascending { 1_000_000 } else { 250_000 }
    for shape in Shape.all {
      check_growth("{shape.name}, {order.name}", size, n => check_complete(shape, order, n))
    }

    check_growth("missing keys, {order.name}", size, n => check_missing(order, n))
  }
}
