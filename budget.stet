// How much one search may spend.

pub type Budget = unlimited | probes(Size)

pub fn Budget.can_afford(self) -> Bool { self is not :probes(0) }

// Takes one probe out of the budget.
pub fn Budget.spend(edit self) {
  require @can_afford()

  self = match self {
    :unlimited => :unlimited
    :probes(left) => :probes(left - 1)
  }
}
