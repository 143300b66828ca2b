// These fall on both sides of the edges of blocks, and leave some blocks empty.
type Place { block: Int where 0 <= it <= 4, offset: Int where -2 <= it <= 2 }

fn Place.position(self) -> Size { max(@block * block_width + @offset, 0) }

test "a set agrees with a sorted list, as positions come and go" (
  changes: List<Place>,
  asked: Place,
) {
  var set = PositionSet(), members = List<Size>()
  for change in changes {
    at = change.position()
    if members.find(at) is some(index) {
      set.remove(at)
      members.remove(index)
    } else {
      set.add(at)
      members.push(at)
      members.sort()
    }

    for rank in 0..=members.size { expect set.at_rank(rank) == members.get(rank) }
    limit = asked.position()
    expect set.last_up_to(limit) == members.last_where(member => member <= limit)
  }
}
