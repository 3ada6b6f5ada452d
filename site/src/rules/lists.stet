// Helpers for lists of any kind, and the facts about them that proofs need.

// Where an item first comes, or the list's size if it's missing.
pub fn place_in<T: Equal>(items: [T], item: T) -> Size {
  claim result <= items.size and not items[..result].has(item)
  claim result == items.size or items[result] == item

  items.find(item) else items.size
}

// Keeps the first of each. A link that was made by hand can repeat a qualification, a shift or a
// row. Its answers are kept as they came, so whatever names them in turn goes through this.
pub fn once_each<T: Equal + Copy + Owned>(items: [T]) -> List<T> {
  claim every it: T { result.has(it) == items.has(it) }
  claim every later in 0..result.size {
    every earlier in 0..later { result[earlier] != result[later] }
  }

  var found = List<T>()
  for item in items { found.push_unique(item) }

  found
}

expect once_each([2, 1, 2, 3, 1]) == [2, 1, 3]

pub fn inserting<T: Equal + Copy + Owned>(others: [T], at: Size, item: T) -> List<T> {
  require at <= others.size and not others.has(item)
  claim every it: T { result.has(it) == (it == item or others.has(it)) }
  claim result.filter(it => it != item) == others
  claim place_in(result, item) == at
  claim every it in others {
    place_in(result, it) == place_in(others, it) + if place_in(others, it) < at { 0 } else { 1 }
  }

  others[..at] + [item] + others[at..]
}

pub proof fn leaving_out_keeps_order<T: Equal + Copy + Owned>(
  items: [T],
  gone: T,
  one: T,
  other: T,
) {
  require one != gone and other != gone

  spec rest = items.filter(it => it != gone)
  claim (place_in(rest, one) < place_in(rest, other))
    == (place_in(items, one) < place_in(items, other))

  if items.size > 0 { leaving_out_keeps_order(items[1..], gone, one, other) }
}

// It makes no difference which of two items is left out first.
pub proof fn leaving_out_two<T: Equal + Copy + Owned>(items: [T], one: T, other: T) {
  spec rest = items.filter(it => it != one and it != other)
  claim items.filter(it => it != one).filter(it => it != other) == rest
  claim items.filter(it => it != other).filter(it => it != one) == rest
}
