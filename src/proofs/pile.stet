// What a pile's index says about its slots, and where that puts an item in the list.

part of pile

spec fn has_key<K: Key + Copy, T: Keyed<K> + Copy>(slot: T?, key: K) -> Bool {
  slot is some(item) and item.key() == key
}

// `found` is the first slot that has the key, starting at `from`.
spec fn is_first<K: Key + Copy, T: Keyed<K> + Copy>(
  slots: [T?],
  key: K,
  from: Int,
  found: Size?,
) -> Bool {
  (every at, slot in slots {
    if from <= at < (found else slots.size) { not has_key(slot, key) }
  }) and if found is some(at) { from <= at < slots.size and has_key(slots[at], key) }
}

spec fn are_linked<K: Key + Copy, T: Keyed<K> + Copy>(
  slots: [T?],
  index: Map<K, Size?>,
  next: [Size?],
  from: Int,
) -> Bool {
  every at, slot in slots {
    if at >= from and slot is some(item) and index.has(item.key()) {
      next.get(at) is some(found) and is_first(slots, item.key(), at + 1, found)
    }
  }
}

proof fn splits_at<K: Key + Copy, T: Keyed<K> + Copy>(pile: Pile<K, T>, key: K, at: Size) {
  require is_first(pile.slots, key, 0, at)

  spec before = pile.slots[..at].filter_map(slot => slot)
  claim pile.slots[at] is some(item)
    and pile.items() == before + [item] + pile.slots[at + 1..].filter_map(slot => slot)
  claim pile.place_of(key) == before.size
}
