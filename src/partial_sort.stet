// Picks the first few items of a long list. sorted.select_nth is faster, but isn't proved to be
// right or not to panic.

// Puts the `count` least items first, in order, and leaves the rest in any order. Most items of a
// long list are compared just once.
pub fn sort_first<T: Any>(edit items: [T], count: Size, before: fn(T, T) -> Bool) {
  claim is_permutation(items, old items)
  claim if is_strict_weak_order(old items, before) {
    every at, item in items {
      every earlier in 0..min(at, count) { not before(item, items[earlier]) }
    }
  }

  if count == 0 { return }
  room = min(2 * count, items.size)
  items[..room].sort_with(before)
  if room == items.size { return }

  // items[..count] are the least at the last sort, and items[count..end] have beaten one of them.
  var end = count
  for at in room..items.size {
    invariant count <= end < room and is_permutation(items, old items)
    invariant if is_strict_weak_order(old items, before) {
      (every kept in 0..end { not before(items[count - 1], items[kept]) })
        and every passed in end..at { not before(items[passed], items[count - 1]) }
    }

    if not before(items[at], items[count - 1]) { continue }
    items.swap(end, at)
    end += 1
    if end == room {
      items[..end].sort_with(before)
      end = count
    }
  }

  items[..end].sort_with(before)
}
