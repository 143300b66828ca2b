// A set of zones that can be counted off in the list's order. Each is named by its first position.
import ./span { Span }

// The zones are kept in blocks by position, so that adding one moves few of the others.
const block_width = 4096

pub type ZoneSet { blocks: List<List<Span>> = [], pub readonly size: Int = 0 }
  claim every index, block in @blocks { is_block(block, index) }
  claim @size == @blocks.sum(block => block.size)

pub fn ZoneSet.new() -> ZoneSet {
  claim result.size == 0 and every first: Int { not result.has(first) }

  ZoneSet {}
}

// Replaces any zone that has the same first position.
pub fn ZoneSet.put(edit self, zone: Span) {
  claim @size == old @size + if (old self).has(zone.first) { 0 } else { 1 }
  claim every first: Int {
    @has(first) == (first == zone.first or (old self).has(first))
  }

  proof blocks_limit_size(self)
  index = zone.first / block_width
  if index >= @blocks.size { @blocks.grow_to(index + 1, []) }
  edit block = @blocks[index]
  place = block.partition_point(member => member.first < zone.first)
  if place < block.size and block[place].first == zone.first {
    block[place] = zone
  } else {
    block.insert(place, zone)
    @size += 1
  }
}

pub fn ZoneSet.remove(edit self, first: Size) {
  proved require @has(first)
  claim @size == old @size - 1
  claim every other: Int { @has(other) == (other != first and (old self).has(other)) }

  edit block = @blocks[first / block_width]
  _ = block.remove(block.partition_point(member => member.first < first))
  @size -= 1
}

// Returns the zone that has `rank` others before it.
pub fn ZoneSet.at_rank(self, rank: Size) -> Span? {
  claim if result is some(zone) { @has(zone.first) } else { rank >= @size }

  var left = rank
  for index, block in @blocks {
    invariant left == rank - @blocks[..index].sum(earlier => earlier.size)

    if left < block.size { return block[left] }
    left -= block.size
  }

  none
}

// Returns the last zone that doesn't start after this position, if it reaches that far.
pub fn ZoneSet.zone_at(self, at: Size) -> Span? {
  claim if result is some(zone) { @has(zone.first) }

  for block in reverse @blocks.first_items(at / block_width + 1) {
    zone = block.get(block.partition_point(member => member.first <= at) - 1) else continue
    return if at <= zone.last { zone } else { none }
  }

  none
}

pub fn ZoneSet.firsts(self) -> List<Size> {
  @blocks.flat_map(block => block.map(zone => zone.first))
}

pub spec fn ZoneSet.has(self, first: Int) -> Bool {
  first >= 0
    and @blocks.get(first / block_width) is some(block)
    and block.any(zone => zone.first == first)
}

spec fn is_block(block: [Span], index: Int) -> Bool {
  (every zone in block { zone.first / block_width == index }) and every j in 0..block.size {
    every i in 0..j { block[i].first < block[j].first }
  }
}

// No two zones of a block start at the same position, so the count can't overflow.
proof fn blocks_limit_size(set: ZoneSet) {
  claim set.size <= set.blocks.size * block_width

  prove every index, block in set.blocks { block.size <= block_width } by {
    pigeonhole_in_range(block, zone => zone.first, index * block_width, (index + 1) * block_width)
  }
}
