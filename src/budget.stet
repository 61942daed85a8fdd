// How much more searching may be done. A step is about one comparison of two blocks. Counting steps
// and not time means that an order gets the same plan however busy the machine is.

pub data Budget { steps: Int }

// The budget for a search that's short enough to run to its end.
pub const unlimited_steps = Int.max_value()

// It would take centuries of searching to get here.
pub fn too_many_steps() -> never { panic("the count of steps overflowed") }

pub fn Budget.spend(edit self, steps: Int) {
  @steps = @steps.checked_sub(steps) else too_many_steps()
}

pub fn Budget.add(edit self, steps: Int) {
  @steps = @steps.checked_add(steps) else too_many_steps()
}

// `share` began with `given` steps, which were lent from this budget.
pub fn Budget.settle(edit self, given: Int, share: Budget) {
  @spend(given.checked_sub(share.steps) else too_many_steps())
}

pub fn Budget.is_spent(self) -> Bool { @steps <= 0 }
