// A SortedMap takes up to twice the memory of its entries, depending on the order that they came
// in.
must only panic explicitly

import sorted { SortedMap }

// Leaves a map as small as it can be. Each block is freed as it's moved, so this needs no room.
pub fn pack<K: Key + Ordered + Copy, V: Copy>(edit map: SortedMap<K, V>) {
  proved require map.is_valid()
  claim map.is_valid()
  claim every key: K { identical(map.get(key), (old map).get(key)) }

  var rest = replace(edit map, SortedMap.new())
  while rest.pop_first() is some(entry) {
    invariant map.is_valid() and rest.is_valid()
    invariant every key: K {
      identical(if rest.has(key) { rest.get(key) } else { map.get(key) }, (old map).get(key))
    }

    _ = map.put(entry.key, entry.value)
  }
}
