// Finds the items that a list has more than once, since one probe answers for all their positions.

pub type Repeats<Item: Key + Owned> { positions: Map<Item, List<Size>> }

pub fn Repeats.new<Item: Key + Copy + Owned>(items: [Item]) -> Repeats<Item> {
  var positions = Map<Item, List<Size>>(), first_seen = Map<Item, Size>()
  first_seen.reserve(items.size)
  for at, item in items {
    first = first_seen.get_or_insert(item, at)
    if first != at { positions.get_or_insert_by(item, () => [first]).push(at) }
  }

  Repeats { positions }
}

// Returns all of a repeated item's positions, and none for an item that's listed once.
pub fn Repeats.positions_of(self, item: Item) -> [Size] { @positions.get(item) else [] }
