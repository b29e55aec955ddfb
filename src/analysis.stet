// A table together with all that's known about it. Keeping them in one value means that no result
// can outlive the table that it's about.
part search_limit

import ./behavior { acts_like, after_events, at_startup, is_unreachable, leads_to_state }
import ./changes { names_of }
import ./coverage
import ./failures {
  Failure, Found, Problem, cannot_happen, is_accounted_for, is_shortest, is_stopped,
}
import ./firmware { MissingSwitch }
import ./machine { Combination, Machine }
import ./refusal { Refusal }
import ./search { Search, explore, is_reachable, misses_nothing }
import ./twins { Twin, are_twins, breaks_the_same_conditions }

pub type Analysis {
  pub readonly machine: Machine,
  // The table's search had this to itself, and so did each condition's.
  pub readonly budget: Size,
  // How many times the search has been taken further.
  pub readonly doublings: Size,
  pub readonly search: Search,
  pub readonly failures: List<Failure>,
  // The conditions whose own search stopped early.
  pub readonly stopped: List<Size>,
  pub readonly twins: List<Twin>,
  // For each state, whether the search got there.
  pub readonly is_reached: List<Bool>,
}
  claim @search.is_of(@machine)
  claim every failure in @failures { is_shortest(@machine, failure) }
  claim if @search.has_every_combination() {
    every problem: Problem {
      is_accounted_for(@machine, @failures, problem) or is_stopped(@stopped, problem)
    }
  }
  // A condition without `since` is decided whenever the table's search finishes.
  claim every condition in @stopped {
    @machine.conditions.get(condition) is some(forbidden) and behavior.has_since(forbidden)
  }
  claim every twin in @twins { are_twins(@machine, twin) }
  claim every visit in @search.visits { @is_reached.get(visit.combination.state) == true }
  claim @is_reached.size == @machine.states.size
  claim every state, is_reached in @is_reached {
    if is_reached { not is_unreachable(@machine, state) }
  }
  // However it's taken further, a search stops at about 1,600,000 combinations.
  claim @search.visits.size <= 1_600_000 + 32 * @machine.events.size
  claim @budget <= 1_600_000 + 32 * @machine.events.size
  claim is_allowed(@machine, max(@budget, @search.visits.size), @doublings)

pub fn Analysis.of(take machine: Machine, budget: Size = first_budget) -> Analysis {
  require budget <= first_budget
  claim result.machine == old machine and result.budget == budget and result.doublings == 0

  analyze(machine, budget, 0)
}

fn analyze(take machine: Machine, budget: Size, doublings: Size) -> Analysis {
  proved require is_allowed(machine, max(budget, 1) + machine.events.size, doublings)
  claim result.machine == old machine and result.budget == budget and result.doublings == doublings
  claim result.search.has_every_combination() or result.search.visits.size >= budget
  claim result.search.visits.size <= max(budget, 1) + result.machine.events.size

  search = explore(machine, budget)
  var is_reached = List.filled(machine.states.size, false)
  for position, visit in search.visits {
    proof is_reachable(machine, search, position)
    is_reached[visit.combination.state] = true
  }

  Found { failures, stopped } = failures.find(machine, search, budget)
  twins = twins.find(machine)
  Analysis { machine, budget, doublings, search, failures, stopped, twins, is_reached }
}

// Every combination has been found and every condition decided, so a larger budget would add
// nothing.
pub fn Analysis.is_finished(self) -> Bool {
  @search.has_every_combination() and @stopped.is_empty()
}

// `failure` and `twin` hold positions in the analysis's lists.
pub type Finding =
  | failure(Size)
  | undecided(condition: Size)
  | twin(Size)
  | unreachable(state: Size)
  | holds(condition: Size)

// Returns everything that there is to report, the most serious first.
pub fn Analysis.findings(self) -> List<Finding> {
  claim every finding in result { @is_to_report(finding) }
  claim every finding: Finding {
    if @is_to_report(finding) { result.has(finding) }
  }

  claim is_in_order(result)

  // Once the search has finished, nothing can go wrong that the list doesn't have, as a failure or
  // as an undecided condition.
  claim if @search.has_every_combination() {
    every problem: Problem {
      cannot_happen(@machine, problem)
        or (problem is :broken(condition)
          and @stopped.has(condition)
          and result.has(:undecided(condition)))
        or any finding in result {
          finding is :failure(position) and @failures.get(position)?.problem == problem
        }
    }
  }

  var findings = List.filled_by(@failures.size, position => Finding.failure(position))
  verdicts = List.filled_by(@machine.conditions.size, condition => @verdict(condition))
  for condition, verdict in verdicts {
    invariant @has_all_before(findings, :undecided(condition))

    if verdict is :undecided { findings.push(:undecided(condition)) }
  }

  for position in 0..@twins.size {
    invariant @has_all_before(findings, :twin(position))

    findings.push(:twin(position))
  }

  for state in 0..@machine.states.size {
    invariant @has_all_before(findings, :unreachable(state))

    if @is_known_unreachable(state) { findings.push(:unreachable(state)) }
  }

  for condition, verdict in verdicts {
    invariant @has_all_before(findings, :holds(condition))

    if verdict is :holds { findings.push(:holds(condition)) }
  }

  findings
}

pub spec fn Analysis.is_to_report(self, finding: Finding) -> Bool {
  match finding {
    :failure(position) => position < @failures.size
    :twin(position) => position < @twins.size
    :unreachable(state) => state < @machine.states.size
      and @search.has_every_combination()
      and is_unreachable(@machine, state)
    :holds(condition) => condition < @machine.conditions.size
      and @is_searched_for(condition)
      and cannot_happen(@machine, :broken(condition))
    :undecided(condition) => condition < @machine.conditions.size
      and not @is_searched_for(condition)
      and every failure in @failures { failure.problem != :broken(condition) }
  }
}

// The most serious come first, and none is there twice.
pub spec fn is_in_order(findings: [Finding]) -> Bool {
  every j in 0..findings.size {
    every i in 0..j { findings[i].comes_before(findings[j]) }
  }
}

spec fn Finding.comes_before(self, other: Finding) -> Bool {
  (own, others) = (@place(), other.place())
  own.0 < others.0 or (own.0 == others.0 and own.1 < others.1)
}

spec fn Finding.place(self) -> (Int, Int) {
  match self {
    :failure(position) => (0, position)
    :undecided(condition) => (1, condition)
    :twin(position) => (2, position)
    :unreachable(state) => (3, state)
    :holds(condition) => (4, condition)
  }
}

spec fn Analysis.has_all_before(self, findings: [Finding], next: Finding) -> Bool {
  is_in_order(findings)
    and (every finding in findings { @is_to_report(finding) and finding.comes_before(next) })
    and every finding: Finding {
      if @is_to_report(finding) and finding.comes_before(next) { findings.has(finding) }
    }
}

pub fn Analysis.condition_of(self, finding: Finding) -> Size? {
  match finding {
    :holds(condition) | :undecided(condition) => condition
    :failure(at) => if @failures[at].problem is :broken(condition) { condition } else { none }
    :twin(_) | :unreachable(_) => none
  }
}

pub type Verdict = holds | broken | undecided

pub fn Analysis.verdict(self, condition: Size) -> Verdict {
  claim if result is :holds { cannot_happen(@machine, :broken(condition)) }
  claim if result is :broken { not cannot_happen(@machine, :broken(condition)) }
  claim (result is :broken) == any failure in @failures { failure.problem == :broken(condition) }
  claim if result is not :broken { (result is :holds) == @is_searched_for(condition) }

  if @failures.any(failure => failure.problem == :broken(condition)) { return :broken }
  if @search.has_every_combination() and not @stopped.has(condition) { :holds } else { :undecided }
}

// Neither the table's search nor the condition's own stopped early.
pub spec fn Analysis.is_searched_for(self, condition: Size) -> Bool {
  @search.has_every_combination() and not @stopped.has(condition)
}

pub fn Analysis.is_known_unreachable(self, state: Size) -> Bool {
  claim result == (@search.has_every_combination() and is_unreachable(@machine, state))

  proof reached_is_exact(self, state)
  @search.has_every_combination() and not @is_reached[state]
}

// Counts the cells of the states that the search got to, which is all of them once it has finished.
pub fn Analysis.reachable_cell_count(self) -> Int {
  claim if @search.has_every_combination() {
    result
      == @machine.events.size
        * range_list(0, @machine.states.size).count(state => not is_unreachable(@machine, state))
  }

  prove every state in 0..@machine.states.size {
    if @search.has_every_combination() { @is_reached[state] == not is_unreachable(@machine, state) }
  } by {
    reached_is_exact(self, state)
  }

  @is_reached.count(is_reached => is_reached) * @machine.events.size
}

// One step of a sequence. `state` and `event` are its cell, and are none for startup. `after` is
// none if that cell is empty.
pub data Step { state: Size? = none, event: Size? = none, after: Combination? }

// Returns startup, and then a step for each event of the failure at this position.
pub fn Analysis.replay(self, position: Size) -> List<Step> {
  claim position < @failures.size and is_replay(@machine, result, @failures[position].events)

  var steps: List<Step> = [Step { after: @machine.start() }]
  for event in @failures[position].events {
    before = steps[steps.size - 1].after else panic("only the last event can be unhandled")
    steps.push(Step { state: before.state, event, after: @machine.step(before, event) })
  }

  steps
}

// The steps are startup and then each event in turn, with the cell that it meets and where it
// leads.
pub spec fn is_replay(machine: Machine, steps: [Step], events: [Size]) -> Bool {
  steps.size == events.size + 1
    and steps[0].state is none
    and steps[0].event is none
    and steps[0].after == at_startup(machine)
    and every done, event in events {
      steps[done + 1].event == event
        and steps[done + 1].state is some(state)
        and leads_to_state(machine, events[..done], state)
        and steps[done + 1].after == after_events(machine, events[..done + 1])
    }
}

// Returns the table with the twin at this position merged into its original.
pub fn Analysis.merged(self, position: Size) -> Machine {
  claim if succeeds {
    acts_like(result, @machine) and breaks_the_same_conditions(result, @machine)
  }

  claim if succeeds {
    position < @twins.size
      and names_of(result, :state) == names_of(@machine, :state).without(@twins[position].state)
  }

  twins.merge(@machine, @twins[position])
}

pub fn Analysis.test_sequences(self) -> List<List<Size>> {
  claim succeeds == @search.has_every_combination()
  claim if succeeds {
    every state in 0..@machine.states.size { coverage.covers_row(@machine, result, state) }
  }

  claim if succeeds {
    every events in result { behavior.can_be_run(@machine, events) }
  }

  claim if succeeds {
    every missing: MissingSwitch { firmware.is_caught(@machine, missing, result) }
  }

  if not @search.has_every_combination() {
    fail Refusal { message: "the search isn't finished, so tests could miss cells" }
  }

  coverage.plan(@machine, @search)
}

proof fn reached_is_exact(analysis: Analysis, state: Size) {
  claim if analysis.search.has_every_combination() and analysis.is_reached.get(state) == false {
    is_unreachable(analysis.machine, state)
  }

  prove every events: List<Size> {
    if analysis.search.has_every_combination() and leads_to_state(analysis.machine, events, state) {
      analysis.is_reached.get(state) == true
    }
  } by {
    misses_nothing(analysis.machine, analysis.search, events)
  }
}
