// How far a search may go. The editor takes it further at each press of +, and a check goes all the
// way at once.
part of analysis

// How many combinations a search may find before it stops to let the user carry on editing.
pub const first_budget = 100_000

// How many times a search can be taken further. Each doubles the time and the memory that it takes.
const max_doublings = 4

pub fn Analysis.is_at_search_limit(self) -> Bool { @doublings == max_doublings }

// Searches again, for up to twice as many combinations.
pub fn Analysis.searched_further(self) -> Analysis {
  proved require not @is_at_search_limit()
  claim result.machine == @machine and result.doublings == @doublings + 1
  claim result.budget >= 2 * @budget
  claim result.search.has_every_combination()
    or result.search.visits.size >= 2 * @search.visits.size

  // How far a condition's search got plays no part, or one condition could change another's
  // verdict.
  budget = 2 * max(@budget, @search.visits.size)
  analyze(copy @machine, budget, @doublings + 1)
}

// Searches further for as long as that's allowed and would help.
pub fn Analysis.up_to_the_limit(take machine: Machine, budget: Size = first_budget) -> Analysis {
  require budget <= first_budget
  claim result.machine == old machine
  claim result.is_finished() or result.budget >= 16 * budget

  var checked = Analysis.of(machine, budget)
  while not checked.is_finished() and not checked.is_at_search_limit() {
    invariant checked.budget >= budget << checked.doublings

    checked = checked.searched_further()
  }

  checked
}

// Whether a search may reach this many combinations. It goes a little past its budget, since it
// tries every event in a combination before it stops.
spec fn is_allowed(machine: Machine, count: Int, doublings: Size) -> Bool {
  overrun = machine.events.size
  doublings <= max_doublings and count + overrun <= (first_budget + 2 * overrun) << doublings
}
