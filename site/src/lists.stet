// A helper for lists that the prelude lacks.

pub spec fn appears_before<T: Equal>(items: [T], first: T, second: T) -> Bool {
  any at in 0..items.size { items[at] == first and not items[..at + 1].has(second) }
}

pub spec fn has_no_repeats<T: Equal>(items: [T]) -> Bool {
  every later in 0..items.size {
    every earlier in 0..later { items[earlier] != items[later] }
  }
}

// Each different item, in order of first appearance.
pub fn without_repeats<T: Equal + Copy>(items: [T]) -> List<T> {
  claim every item in result { items.has(item) }
  claim every item in items { result.has(item) }
  claim every later in 0..result.size {
    every earlier in 0..later { appears_before(items, result[earlier], result[later]) }
  }

  claim has_no_repeats(result)
  claim if has_no_repeats(items) { result == items }

  var kept = List<T>()
  for item in items {
    if not kept.has(item) { kept.push(item) }
  }

  kept
}
