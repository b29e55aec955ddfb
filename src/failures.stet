// Finds the conditions that can be broken and the empty cells that can be reached.
import ./behavior { after_events, breaks, ends_in_cell, has_since }
import ./formula { Formula }
import ./machine { Combination, Machine }
import ./memory { Observation, is_true_at }
import ./search { Search, explore_since, misses_nothing }

pub type Problem = broken(condition: Size) | unhandled(state: Size, event: Size)

// `events` reproduces the problem from startup.
pub data Failure { problem: Problem, events: List<Size> }

pub spec fn reproduces(machine: Machine, events: [Size], problem: Problem) -> Bool {
  match problem {
    :broken(condition) =>
      machine.conditions.get(condition) is some(forbidden) and breaks(machine, events, forbidden)
    :unhandled(state, event) => machine.states.get(state) is some(row)
      and row.cells.get(event) is some(:empty)
      and ends_in_cell(machine, events, state, event)
  }
}

pub spec fn is_shortest(machine: Machine, failure: Failure) -> Bool {
  reproduces(machine, failure.events, failure.problem) and every other: List<Size> {
    if reproduces(machine, other, failure.problem) { failure.events.size <= other.size }
  }
}

pub spec fn cannot_happen(machine: Machine, problem: Problem) -> Bool {
  every events: List<Size> { not reproduces(machine, events, problem) }
}

pub spec fn is_accounted_for(machine: Machine, failures: [Failure], problem: Problem) -> Bool {
  (any failure in failures { failure.problem == problem }) or cannot_happen(machine, problem)
}

// `stopped` has the conditions whose own search used up its budget without breaking them.
pub data Found { failures: List<Failure>, stopped: List<Size> }

pub spec fn is_stopped(stopped: [Size], problem: Problem) -> Bool {
  problem is :broken(condition) and stopped.has(condition)
}

// Returns the broken conditions and then the unhandled cells, each in the table's order. Each
// condition that has `since` gets the whole budget for a search of its own.
pub fn find(machine: Machine, search: Search, budget: Size) -> Found {
  proved require search.is_of(machine)
  claim every failure in result.failures { is_shortest(machine, failure) }
  claim if search.has_every_combination() {
    every problem: Problem {
      is_accounted_for(machine, result.failures, problem) or is_stopped(result.stopped, problem)
    }
  }

  claim every condition in result.stopped {
    machine.conditions.get(condition) is some(forbidden) and has_since(forbidden)
  }

  var failures = List<Failure>(), stopped = List<Size>()
  for condition, forbidden in machine.conditions {
    if forbidden.has_since() {
      match explore_since(machine, forbidden, budget) {
        :broken(events) => failures.push(Failure { problem: :broken(condition), events })
        :undecided => stopped.push(condition)
        :holds => {}
      }
    } else if broken_condition(machine, search, condition) is some(failure) {
      failures.push(failure)
    }
  }

  for state in 0..machine.states.size {
    invariant if search.has_every_combination() {
      (every done in 0..machine.conditions.size {
        is_accounted_for(machine, failures, :broken(done)) or stopped.has(done)
      })
        and every done in 0..state {
          every event in 0..machine.events.size {
            is_accounted_for(machine, failures, :unhandled(done, event))
          }
        }
    }

    failures.append(unhandled_events(machine, search, state))
  }

  Found { failures, stopped }
}

// The table's search is enough for a condition that has no `since`.
fn broken_condition(machine: Machine, search: Search, condition: Size) -> Failure? {
  proved require search.is_of(machine)
  proved require machine.conditions.get(condition) is some(own) and not has_since(own)
  claim match result {
    some(failure) => failure.problem == :broken(condition) and is_shortest(machine, failure)
    none => not search.has_every_combination() or cannot_happen(machine, :broken(condition))
  }

  forbidden = machine.conditions[condition]
  events = if forbidden.is_plain() {
    to_breaking_combination(machine, search, forbidden)
  } else {
    to_breaking_step(machine, search, forbidden)
  }

  Failure { problem: :broken(condition), events: try events }
}

// It's a shortest sequence that breaks the condition, or else the search has seen none.
spec fn is_best(machine: Machine, search: Search, forbidden: Formula, found: List<Size>?) -> Bool {
  (found is none or (found is some(events) and breaks(machine, events, forbidden)))
    and every other: List<Size> {
      if breaks(machine, other, forbidden) {
        if found is some(events) {
          events.size <= other.size
        } else {
          not search.has_every_combination()
        }
      }
    }
}

fn to_breaking_combination(machine: Machine, search: Search, forbidden: Formula) -> List<Size>? {
  proved require search.is_of(machine)
  claim is_best(machine, search, forbidden, result)

  found = search.visits.find_where(
    visit => forbidden.evaluate_plain(visit.combination.state, visit.combination.outputs)
  )
  prove every other: List<Size> {
    if breaks(machine, other, forbidden) {
      if found is some(at) {
        search.visits[at].depth <= other.size
      } else {
        not search.has_every_combination()
      }
    }
  } by {
    misses_nothing(machine, search, other)
  }

  search.events_to(machine, try found)
}

// Judges startup and each step that the search tried, even one that found nothing new.
fn to_breaking_step(machine: Machine, search: Search, forbidden: Formula) -> List<Size>? {
  proved require search.is_of(machine) and not has_since(forbidden)
  claim is_best(machine, search, forbidden, result)

  if is_true_at(forbidden, Observation { after: machine.start() }) { return [] }
  prove not breaks(machine, [], forbidden)
  for position in 0..search.expanded {
    invariant every done in 0..position {
      is_safe_from(machine, forbidden, search.visits[done].combination, machine.events.size)
    }

    before = search.visits[position].combination
    for event in 0..machine.events.size {
      invariant is_safe_from(machine, forbidden, before, event)

      after = machine.step(before, event) else continue
      if is_true_at(forbidden, Observation { before, event, after }) {
        prove every other: List<Size> {
          if breaks(machine, other, forbidden) { search.visits[position].depth < other.size }
        } by {
          misses_nothing(machine, search, other[..max(other.size - 1, 0)])
        }

        return search.events_to(machine, position) + [event]
      }
    }
  }

  prove every other: List<Size> {
    if breaks(machine, other, forbidden) { not search.has_every_combination() }
  } by {
    misses_nothing(machine, search, other[..max(other.size - 1, 0)])
  }

  none
}

// However this combination is reached, none of the first `event_count` events then breaks it.
spec fn is_safe_from(
  machine: Machine,
  forbidden: Formula,
  from: Combination,
  event_count: Int,
) -> Bool {
  every events: List<Size> {
    if events.last() is some(last)
        and last < event_count
        and after_events(machine, events[..events.size - 1]) == from {
      not breaks(machine, events, forbidden)
    }
  }
}

fn unhandled_events(machine: Machine, search: Search, state: Size) -> List<Failure> {
  proved require search.is_of(machine)
  claim every failure in result { is_shortest(machine, failure) }
  claim if search.has_every_combination() {
    every event in 0..machine.events.size {
      is_accounted_for(machine, result, :unhandled(state, event))
    }
  }

  approach = search.events_to_state(machine, state) else return []
  var failures = List<Failure>()
  for event in 0..machine.events.size {
    if machine.cell(state, event) is :empty {
      failures.push(Failure { problem: :unhandled(state, event), events: approach + [event] })
    }
  }

  failures
}
