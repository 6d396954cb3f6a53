// Fills tables with a million keys, in shapes that would overflow the stack of a recursive search,
// or take hours if each definition searched the graph or walked a chain of waits.
import forwardrefs { Mention, Table }
import random

const size = 1_000_000
const half = size / 2

// Keys are defined in ascending order, and each shape says what a key mentions.
type Shape = forward_chain | backward_chain | ring | two_way_chain | hub | comb | ratchet | tangle

fn mentioned_by(key: Int, shape: Shape, edit rng: random.Rng) -> List<Int> {
  is_last = key == size - 1
  match shape {
    :forward_chain => if is_last { [] } else { [key + 1] }
    :backward_chain => if key == 0 { [size - 1] } else if is_last { [] } else { [key - 1] }
    :ring => [(key + 1) % size]
    :two_way_chain => [max(key - 1, 0), min(key + 1, size - 1)]
    :hub => if key == 0 { List.filled_by(size, other => size - 1 - other) } else { [] }

    // A long chain that's held back by the last key, and then a mention of each of its links.
    :comb => if is_last {
      []
    } else if key == 0 {
      [size - 1]
    } else if key < half {
      [key - 1]
    } else {
      [size - 1 - key]
    }

    // A long chain whose far end waits on each of the other keys in turn.
    :ratchet => if key == 0 {
      List.filled_by(half, other => size - 1 - other)
    } else if key < half {
      [key - 1]
    } else {
      []
    }
    :tangle => List.filled_by(3, _ => rng.below(size))
  }
}

fn check(shape: Shape) {
  start = Clock.monotonic()
  var table = Table<Int, Int, Int>.new(), rng = random.new(1)
  var is_announced = List.filled(size, false), largest_group = 0
  for key in 0..size {
    mentions = mentioned_by(key, shape, edit rng).map(other => Mention { key: other, at: key })
    for group in table.define(key, -key, key, mentions) {
      largest_group = max(largest_group, group.size)
      for member in group {
        if replace(edit is_announced[member], true) { panic("a key was announced twice") }
      }
    }
  }

  if is_announced.has(false) { panic("a key was never announced") }

  are_groups_right = match shape {
    :ring | :two_way_chain => largest_group == size
    :tangle => largest_group > half
    :forward_chain | :backward_chain | :hub | :comb | :ratchet => largest_group == 1
  }

  if not are_groups_right { panic("the largest group has the wrong size") }

  values = table.finish()
  if values.size != size or values.any((key, value) => value != -key) { panic("the map is wrong") }
  Console.print("{shape.name}: {Clock.monotonic() - start}")
}

fn main() {
  for shape in Shape.all { check(shape) }
}
