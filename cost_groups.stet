// Sorts costs into groups of similar ones: 0, 1, 2 to 3, 4 to 7, 8 to 15 and so on.

// A set of those groups.
pub type CostGroups { bits: u64 }

pub fn CostGroups.new() -> CostGroups { CostGroups { bits: 0 } }

// Adds the group that this cost is in.
pub fn CostGroups.add(edit self, cost: Size) { @bits |= bit_of(cost) }

pub fn CostGroups.has(self, cost: Size) -> Bool { @bits & bit_of(cost) != 0 }

fn bit_of(cost: Size) -> u64 { u64(1) << cost.bit_width() }
