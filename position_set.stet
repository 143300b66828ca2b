// A set of positions that can be counted off in order.

// The members are kept in blocks by position, so that adding one moves few of the others.
const block_width = 4096

pub type PositionSet { blocks: List<List<Size>> = [] }
  claim every index, block in @blocks { is_block(block, index) }

pub fn PositionSet.new() -> PositionSet {
  claim result.count() == 0 and every at: Int { not result.has(at) }

  PositionSet {}
}

pub fn PositionSet.add(edit self, at: Size) {
  proved require not @has(at)
  claim @count() == (old self).count() + 1
  claim every other: Int { @has(other) == (other == at or (old self).has(other)) }

  if at / block_width >= @blocks.size { @blocks.grow_to(at / block_width + 1, []) }
  edit block = @blocks[at / block_width]
  block.insert(block.partition_point(member => member < at), at)
}

pub fn PositionSet.remove(edit self, at: Size) {
  proved require @has(at)
  claim @count() == (old self).count() - 1
  claim every other: Int { @has(other) == (other != at and (old self).has(other)) }

  edit block = @blocks[at / block_width]
  block.remove(block.partition_point(member => member < at))
}

// Returns the member that has `rank` others before it.
pub fn PositionSet.at_rank(self, rank: Size) -> Size? {
  claim if result is some(at) { @has(at) } else { rank >= @count() }

  var left = rank
  for block in @blocks {
    if left < block.size { return block[left] }
    left -= block.size
  }

  none
}

// Returns the last member that isn't after this position.
pub fn PositionSet.last_up_to(self, at: Size) -> Size? {
  for block in reverse @blocks.first_items(at / block_width + 1) {
    if block.get(block.partition_point(member => member <= at) - 1) is some(found) { return found }
  }

  none
}

pub spec fn PositionSet.has(self, at: Int) -> Bool {
  at >= 0 and @blocks.get(at / block_width) is some(block) and block.any(member => member == at)
}

pub spec fn PositionSet.count(self) -> Int { @blocks.sum(block => block.size) }

spec fn is_block(block: [Size], index: Int) -> Bool {
  (every at in block { at / block_width == index }) and every j in 0..block.size {
    every i in 0..j { block[i] < block[j] }
  }
}
