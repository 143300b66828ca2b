// Finds the items that a list has more than once, since one probe answers for all their positions.

pub type Repeats {
  // For each position, where its item is first listed.
  pub readonly firsts: List<Size>,

  // All the positions of each repeated item, by its first one.
  groups: Map<Size, List<Size>>,
}
  claim are_groups_of(@groups, @firsts, @firsts.size)
  claim every at, first in @firsts { first <= at and @firsts[first] == first }

pub fn Repeats.new<Item: Key + Copy + Owned>(items: [Item]) -> Repeats {
  claim result.are_of(items)

  var firsts = List<Size>(), first_seen = Map<Item, Size>()
  firsts.reserve(items.size)
  first_seen.reserve(items.size)
  for at, item in items {
    invariant every seen, first in first_seen { first < at and items[first] == seen }
    invariant every earlier in 0..at { first_seen.get(items[earlier]) == firsts[earlier] }

    firsts.push(first_seen.get_or_insert(item, at))
  }

  grouped(firsts)
}

fn grouped(take firsts: List<Size>) -> Repeats {
  proved require every at, first in firsts { first <= at and firsts[first] == first }
  claim result.firsts == old firsts

  var groups = Map<Size, List<Size>>()
  for at, first in firsts {
    invariant are_groups_of(groups, firsts, at)

    if first < at { groups.get_or_insert_by(first, () => [first]).push(at) }
  }

  Repeats { firsts, groups }
}

// Returns all the positions of the item that's at this one, or none if it's only listed here.
pub fn Repeats.positions_of(self, at: Size) -> [Size] {
  proved require at < @firsts.size
  claim every other in result {
    other < @firsts.size and (other == @firsts[at] or @firsts[other] == @firsts[at])
  }

  claim every other, first in @firsts {
    if first == @firsts[at] and first < other { result.has(first) and result.has(other) }
  }

  @groups.get(@firsts[at]) else []
}

// Whether two positions have the same first position just when they have the same item.
pub spec fn Repeats.are_of<Item: Key>(self, items: [Item]) -> Bool {
  @firsts.size == items.size
    and (every at, first in @firsts { first <= at and items[first] == items[at] })
    and every at, item in items {
      every other in 0..items.size {
        if items[other] == item { @firsts[other] == @firsts[at] }
      }
    }
}

// Returns the list with this value at every position of the item that's at `at`.
pub spec fn Repeats.with_value<T: Exact>(self, list: [T], at: Int, value: T) -> [T] {
  range_list(0, list.size)
    .map(other => if @firsts.get(other) == @firsts.get(at) { value } else { list[other] })
}

spec fn are_groups_of(groups: Map<Size, List<Size>>, firsts: [Size], end: Int) -> Bool {
  (every first, group in groups {
    group.has(first)
      and every at in group { at < firsts.size and (at == first or firsts[at] == first) }
  })
    and every at, first in firsts {
      if first < at < end { groups.get(first) is some(group) and group.has(at) }
    }
}
