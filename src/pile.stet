// A list whose first item with some key can be found, changed or removed without a search.

part proofs/pile

pub trait Keyed<K> { key(self) -> read K }

pub type Pile<K: Key + Copy, T: Keyed<K> + Copy> {
  // A removed item leaves its slot empty, so that no other moves.
  slots: List<T?>,
  // The first slot that has each key of the index. Any other key has to be searched for.
  index: Map<K, Size?>,
  // For each slot whose key is in the index, the next that has the same.
  next: List<Size?>,
}
  claim @next.size == @slots.size
  claim every key, first in @index { is_first(@slots, key, 0, first) }
  claim are_linked(@slots, @index, @next, 0)

// The list that it stands for.
pub spec fn Pile.items(self) -> [T] { @slots.filter_map(slot => slot) }

pub spec fn Pile.place_of(self, key: K) -> Int? { @items().find_where(item => item.key() == key) }

// Indexes only the keys that will be wanted, since a few of them then cost little.
pub fn Pile.new(items: [T], keys: [K]) -> Pile<K, T> {
  claim result.items() == items

  slots: List<T?> = items.map(item => some(item))
  var index = Map<K, Size?>(), next = List<Size?>.filled(slots.size, none)
  for key in keys { index[key] = none }
  for at in reverse 0..slots.size {
    invariant next.size == slots.size and are_linked(slots, index, next, at)
    invariant every key, first in index { is_first(slots, key, at, first) }

    if slots[at] is some(item) and edit index.get(item.key()) is some(first) {
      next[at] = first
      first = at
    }
  }

  Pile { slots, index, next }
}

fn Pile.slot_of(self, key: read K) -> Size? {
  claim is_first(@slots, key, 0, result)

  if @index.get(key) is some(first) { return first }
  @slots.find_where(slot => slot is some(item) and item.key() == key)
}

pub fn Pile.first(self, key: read K) -> read T? {
  claim (result is none) == (@place_of(key) is none)
  claim if @place_of(key) is some(at) { result == @items()[at] }

  at = try @slot_of(key)
  proof splits_at(self, key, at)
  @slots[at]
}

// Returns whether a test holds for all the items that have a key.
pub fn Pile.all_with(self, key: read K, holds_for: pure fn(T) -> Bool) -> Bool {
  claim result == @items().all(item => item.key() != key or holds_for(item))

  first = @index.get(key) else return not @slots.any(
    slot => slot is some(item) and item.key() == key and not holds_for(item)
  )

  var place = first
  while place is some(at) {
    invariant if place is some(current) { current < @slots.size and has_key(@slots[current], key) }
    invariant every earlier, slot in @slots {
      if earlier < (place else @slots.size) and slot is some(item) and item.key() == key {
        holds_for(item)
      }
    }

    if @slots[at] is some(item) and not holds_for(item) { return false }
    place = @next[at]
  }

  true
}

pub fn Pile.remove_first(edit self, key: read K) {
  claim if (old self).place_of(key) is some(at) { @items() == (old self).items().without(at) }

  at = @slot_of(key) else return
  proof splits_at(self, key, at)
  spec before = @slots[..at]
  spec after = @slots[at + 1..]
  @slots[at] = none
  prove @slots[..at] == before and @slots[at + 1..] == after
  if edit @index.get(key) is some(first) { first = @next[at] }
}

// Puts an item in the place of the first that has its key.
pub fn Pile.replace_first(edit self, take item: T) {
  claim if (old self).place_of((old item).key()) is some(at) {
    @items() == (old self).items().with_item_at(at, old item)
  }

  at = @slot_of(item.key()) else return
  proof splits_at(self, item.key(), at)
  spec before = @slots[..at]
  spec after = @slots[at + 1..]
  @slots[at] = item
  prove @slots[..at] == before and @slots[at + 1..] == after
  prove @items() == before.filter_map(slot => slot) + [old item] + after.filter_map(slot => slot)
}

pub fn Pile.push(edit self, take item: T) {
  claim @items() == (old self).items() + [old item]

  // Linking it behind other items with its key would take a walk to the last of them. That key
  // leaves the index instead, and is searched for. It costs `record` nothing, since a fill is
  // rejected if its reference is in use.
  if @index.get(item.key()) is some(first) {
    if first is none { @index[item.key()] = @slots.size } else { @index.swap_remove(item.key()) }
  }

  @slots.push(item)
  @next.push(none)
}

pub fn Pile.into_list(take self) -> List<T> {
  claim result == (old self).items()

  var items = List<T>()
  items.reserve(@slots.size)
  for slot in take @slots {
    if take slot is some(item) { items.push(item) }
  }

  items
}
