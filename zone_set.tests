// These fall on both sides of the edges of blocks, and leave some blocks empty.
type Place { block: Int where 0 <= it <= 4, offset: Int where -2 <= it <= 2 }

fn Place.position(self) -> Size { max(@block * block_width + @offset, 0) }

// A change that has a width puts a zone at its place, and one that has none removes any there.
type Change { place: Place, width: Width? }
type Width = Int where 1 <= it <= 3 * block_width

test "a set agrees with a sorted list, as zones come and go" (changes: List<Change>, asked: Place) {
  var set = ZoneSet(), zones = List<Span>()
  for change in changes {
    first = change.place.position()
    was_there = zones.any(zone => zone.first == first)
    zones.retain(zone => zone.first != first)
    if change.width is some(width) {
      zone = Span { first, last: first + width - 1 }
      set.put(zone)
      zones.push(zone)
      zones.sort_by(member => member.first)
    } else if was_there {
      set.remove(first)
    }

    expect set.size == zones.size and set.firsts() == zones.map(zone => zone.first)
    for rank in 0..=zones.size { expect set.at_rank(rank) == zones.get(rank) }
    at = asked.position()
    nearest = zones.last_where(zone => zone.first <= at)
    expect set.zone_at(at) == if nearest is some(zone) and at <= zone.last { zone } else { none }
  }
}
