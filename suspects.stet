// Turns the items that a caller suspects into positions to probe.

// Returns each suspect's first position and then the one before it, in the order that they were
// first named. One at the start of the list goes ahead of the rest, since it's also an end.
pub fn positions_to_try<Item: Key + Copy + Owned>(items: [Item], suspects: [Item]) -> List<Size> {
  claim every at in result { at < items.size }

  if suspects.is_empty() { return [] }
  var firsts = Map<Item, Size?>()
  for suspect in suspects { firsts[suspect] = none }

  for at, item in items {
    invariant every _, first in firsts {
      if first is some(found) { found < at }
    }

    if edit firsts.get(item) is some(first) and first is none { first = at }
  }

  var positions = List<Size>()
  for _, first in firsts {
    at = first else continue
    if at == 0 { positions.insert(0, at) } else { positions.extend([at, at - 1]) }
  }

  positions
}
