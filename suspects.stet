// The first stage of a search that has suspects: the ends of the list, and then each suspect and
// the item before it.
import ./planner { Planner }
import ./progress { Progress }

pub type Suspects {
  pub readonly item_count: Size,

  // A suspect at the start of the list is also an end, so it goes before the other end.
  has_first_item: Bool,

  // The other positions that haven't been tried, with the next one last.
  positions: List<Size>,
}
  claim @item_count > 0 and every at in @positions { at < @item_count }

// Each suspect counts once, at its first position. Returns none if the list has none of them.
pub fn Suspects.find<Item: Key + Copy + Owned>(items: [Item], suspects: [Item]) -> Suspects? {
  claim if result is some(found) { found.item_count == items.size }

  if suspects.is_empty() { return none }
  var firsts = Map<Item, Size?>()
  for suspect in suspects { firsts[suspect] = none }

  for at, item in items {
    invariant every _, first in firsts {
      if first is some(found) { found < at }
    }

    if edit firsts.get(item) is some(first) and first is none { first = at }
  }

  var positions = List<Size>(), has_first_item = false
  for _, first in firsts {
    at = first else continue
    if at == 0 { has_first_item = true } else { positions.extend([at, at - 1]) }
  }

  if positions.is_empty() and not has_first_item { return none }
  positions.reverse()
  Suspects { item_count: items.size, has_first_item, positions }
}

// Returns the position to probe, or none when this stage is over.
//
// A suspect is passed over for the same reasons as any other item. A resumed search finds that they
// still hold, so it needs no record of which suspects have been tried.
pub fn Suspects.next(edit self, edit planner: Planner, edit progress: Progress) -> Size? {
  proved require planner.has_all_work(progress) and progress.item_count() == @item_count
  claim planner.has_all_work(progress) and progress.has_same_facts(old progress)
  claim @item_count == old @item_count
  claim if result is some(at) { progress.is_worth_probing(at) }

  if replace(edit @has_first_item, false) and progress.admits_suspect(0) { return 0 }

  // This is asked each time, since a repeated item's answer can make an end worth probing again.
  if planner.next_end(edit progress) is some(end) { return end }

  for _ in 0..@positions.size {
    at = @positions.pop() else break
    if progress.admits_suspect(at) { return at }
  }

  none
}
