// Picks as few items as possible, so that each of some lists has at least one of them.

// This tries every way, since taking the most useful item first can end up needing more of them.
// The items come in the order of the first list that needs each.
pub fn smallest_cover<T: Equal + Copy>(lists: [List<T>]) -> List<T> {
  require lists.all(list => not list.is_empty())

  first = lists.first() else return []
  tries = first.map(item => smallest_cover_with(item, lists))
  tries.min_by(cover => cover.size) else panic("no list is empty")
}

fn smallest_cover_with<T: Equal + Copy>(item: T, lists: [List<T>]) -> List<T> {
  [item] + smallest_cover(lists.filter(list => not list.has(item)))
}

expect smallest_cover<Int>([]) == []

// 0 is in the most lists, but then both of the others would still be needed.
expect smallest_cover<Int>([[0, 1], [0, 1], [0, 2], [0, 2], [1], [2]]) == [1, 2]
