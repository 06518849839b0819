// Limits a search by its work and not by the clock, so that a trip always gets the same answer.
//
// A step is about the work of looking at one party or one space, so a charge with no comment just
// counts those. Other work is weighted by roughly how long it takes, so that a given effort lasts
// about as long in any search. Making a list, using a map or sorting an item is tens of steps, and
// arithmetic on one number is a fraction of one.
//
// The weights are estimates, and no plan's soundness rests on them. But changing one moves the
// point at which a search stops, and so may change the answer at a given effort.

// `left` may go below zero, since a search only looks at it between pieces of work.
pub type Effort { pub readonly left: Int }

pub fn Effort.new(steps: Int) -> Effort { Effort { left: steps } }

pub fn Effort.spend(edit self, steps: Int) { @left -= steps }

pub fn Effort.is_spent(self) -> Bool { @left <= 0 }

// A search that pays before it works asks this, so that it can use its last step.
pub fn Effort.is_overspent(self) -> Bool { @left < 0 }

// Lets `work` use up to so many steps of what's left. Whatever it doesn't use comes back.
pub fn Effort.lend<T>(edit self, steps: Int, work: fn(edit Effort) -> T) -> T {
  @lend_all_but(max(@left - steps, 0), work)
}

// The same, but it says how many steps to hold back.
pub fn Effort.lend_all_but<T>(edit self, reserve: Int, work: fn(edit Effort) -> T) -> T {
  @left -= reserve
  answer = work(edit self)
  @left += reserve
  answer
}
