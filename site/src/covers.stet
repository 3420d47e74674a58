// Picks as few items as possible, so that each of some lists has at least one of them.

pub spec fn is_cover<T: Equal>(items: [T], lists: [List<T>]) -> Bool {
  every list in lists {
    any item in list { items.has(item) }
  }
}

// This tries every way, since taking the most useful item first can end up needing more of them.
// The items come in the order of the first list that needs each.
pub fn smallest_cover<T: Equal + Copy>(lists: [List<T>]) -> List<T> {
  require lists.all(list => not list.is_empty())
  decreases (lists.size, 1)
  claim is_cover(result, lists)
  claim every other: List<T> {
    if is_cover(other, lists) { result.size <= other.size }
  }

  first = lists.first() else return []
  tries = first.map(item => smallest_cover_with(item, lists))
  tries.min_by(cover => cover.size) else panic("no list is empty")
}

fn smallest_cover_with<T: Equal + Copy>(item: T, lists: [List<T>]) -> List<T> {
  proved require lists.size > 0 and lists[0].has(item) and lists.all(list => not list.is_empty())
  decreases (lists.size, 0)
  claim is_cover(result, lists)
  claim every other: List<T> {
    if is_cover(other, lists) and other.has(item) { result.size <= other.size }
  }

  remaining = lists.filter(list => not list.has(item))
  rest = smallest_cover(remaining)

  // Without this item, any other cover that has it would still do for the remaining lists.
  prove every other: List<T> {
    if is_cover(other, lists) and other.has(item) { rest.size < other.size }
  } by {
    fewer = other.filter(it => it != item)
    prove is_cover(fewer, remaining)
    prove fewer.size < other.size
  }

  [item] + rest
}

expect smallest_cover<Int>([]) == []

// 0 is in the most lists, but then both of the others would still be needed.
expect smallest_cover<Int>([[0, 1], [0, 1], [0, 2], [0, 2], [1], [2]]) == [1, 2]
