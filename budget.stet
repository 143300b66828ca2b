// How much one search may spend.

// A limit on the number of probes, or on the total cost of the items that are probed.
pub type Budget = unlimited | probes(Size) | cost(Size)

pub fn Budget.can_afford(self, cost: Size) -> Bool {
  match self {
    :unlimited => true
    :probes(left) => left > 0
    :cost(left) => cost <= left
  }
}

// Takes one probe of this cost out of the budget.
pub fn Budget.spend(edit self, cost: Size) {
  require @can_afford(cost)

  self = match self {
    :unlimited => :unlimited
    :probes(left) => :probes(left - 1)
    :cost(left) => :cost(left - cost)
  }
}
