// Pairing off two lists, one for one.

// Returns the positions of the keys that find an equal partner. Each partner goes to the first that
// asks for it.
pub fn paired<K: Key + Copy>(keys: [K], partners: [K]) -> List<Int> {
  claim every at in result { 0 <= at < keys.size and partners.has(keys[at]) }
  claim every key in keys {
    if partners.has(key) {
      any at in result { keys[at] == key }
    }
  }

  var waiting = Map<K, Int>(), found = List<Int>()
  for at, partner in partners {
    invariant every key: K { waiting.has(key) == partners[..at].has(key) }
    invariant every _, count in waiting { count > 0 }

    waiting.get_or_insert(partner, 0) += 1
  }

  for at, key in keys {
    invariant every other: K { waiting.has(other) == partners.has(other) }
    invariant every done in found { 0 <= done < at and waiting.has(keys[done]) }
    invariant every other, count in waiting {
      found.any(done => keys[done] == other) or (count > 0 and not keys[..at].has(other))
    }

    if edit waiting.get(key) is some(count) and count > 0 {
      count -= 1
      found.push(at)
    }
  }

  found
}
