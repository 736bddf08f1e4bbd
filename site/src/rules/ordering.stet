// For proofs that a choice is the first in its list.

pub spec fn is_rising<T: Exact>(items: [T], rank: fn(T) -> Int) -> Bool {
  every later in 0..items.size {
    every earlier in 0..later { rank(items[earlier]) < rank(items[later]) }
  }
}

pub proof fn filter_keeps_order<T: Exact>(items: [T], keep: fn(T) -> Bool, rank: fn(T) -> Int) {
  require is_rising(items, rank)

  claim is_rising(items.filter(keep), rank)

  if items.size > 0 { filter_keeps_order(items[..items.size - 1], keep, rank) }
}
