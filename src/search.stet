// A breadth-first search of the combinations of state and outputs that startup can lead to.
part since_search, proofs/since_search

import ./behavior { after_event, after_events, at_startup, breaks, leads_to_state, run_of }
import ./formula { Formula }
import ./machine { Combination, Machine }
import ./memory { Memory, Observation, advance, before_startup, memory_of }

// `depth` events lead here from startup. The last is `event`, from the visit at position `parent`.
pub data Visit { combination: Combination, depth: Size, parent: Size, event: Size }

// Every event has been tried in the first `expanded` visits.
pub data Search { visits: List<Visit>, expanded: Size }

// The table's own search didn't stop early. A condition's still may have.
pub fn Search.has_every_combination(self) -> Bool { @expanded == @visits.size }

// Each output can double the number of combinations, so the search stops early once it has found
// `budget` of them.
pub fn explore(machine: Machine, budget: Size) -> Search {
  claim result.is_of(machine)
  claim result.has_every_combination() or result.visits.size >= budget
  claim result.visits.size <= max(budget, 1) + machine.events.size

  start = machine.start()
  var visits: List<Visit> = [Visit { combination: start, depth: 0, parent: 0, event: 0 }]
  var positions = Map<Combination, Size>(), expanded: Size = 0
  positions[start] = 0
  while expanded < visits.size and visits.size < budget {
    // This holds after every round, which is why a search that stops early is still right so far.
    invariant Search { visits, expanded }.is_of(machine)

    expand(machine, edit visits, edit positions, expanded)
    expanded += 1
  }

  Search { visits, expanded }
}

// Tries every event in one visit, and adds the combinations that are new.
fn expand(
  machine: Machine,
  edit visits: List<Visit>,
  edit positions: Map<Combination, Size>,
  parent: Size,
) {
  proved require parent < visits.size and is_tree(machine, visits)
  proved require is_in_order(visits, parent) and is_index(positions, visits)
  claim extends(visits, old visits) and is_tree(machine, visits)
  claim is_in_order(visits, parent) and is_index(positions, visits)
  claim is_expanded(machine, visits, parent)
  claim visits.size <= old visits.size + machine.events.size

  for event in 0..machine.events.size {
    invariant extends(visits, old visits) and is_tree(machine, visits)

    next = machine.step(visits[parent].combination, event) else continue
    if not positions.has(next) {
      positions[next] = visits.size
      visits.push(Visit { combination: next, depth: visits[parent].depth + 1, parent, event })
    }
  }
}

// Returns the events that lead from startup to the visit at this position.
pub fn Search.events_to(self, machine: Machine, position: Size) -> List<Size> {
  proved require @is_of(machine) and position < @visits.size
  claim after_events(machine, result) == @visits[position].combination
  claim result.size == @visits[position].depth

  proof path_leads_there(machine, @visits, position)
  events_along(machine, @visits, position)
}

fn events_along(machine: Machine, visits: [Visit], position: Size) -> List<Size> {
  proved require is_tree(machine, visits) and position < visits.size
  claim result == path(visits, position)

  var backward = List<Size>(), at = position
  while at > 0 {
    invariant path(visits, position) == path(visits, at) + backward.reversed()

    backward.push(visits[at].event)
    at = visits[at].parent
  }

  backward.reversed()
}

// Returns a shortest sequence that leads from startup to this state, if the search has found one.
pub fn Search.events_to_state(self, machine: Machine, state: Size) -> List<Size>? {
  proved require @is_of(machine)
  claim if result is some(events) { leads_to_state(machine, events, state) }
  claim every other: List<Size> {
    if leads_to_state(machine, other, state) {
      if result is some(events) { events.size <= other.size } else { not @has_every_combination() }
    }
  } by {
    misses_nothing(machine, self, other)
  }

  @events_to(machine, try @visits.find_where(visit => visit.combination.state == state))
}

pub spec fn Search.is_of(self, machine: Machine) -> Bool {
  @expanded <= @visits.size
    and is_tree(machine, @visits)
    and is_in_order(@visits, @expanded)
    and every i in 0..@expanded { is_expanded(machine, @visits, i) }
}

// The first visit is startup, and each other is one event on from an earlier one.
spec fn is_tree(machine: Machine, visits: [Visit]) -> Bool {
  visits.size > 0
    and visits[0].combination == at_startup(machine)
    and visits[0].depth == 0
    and every i in 1..visits.size { follows_parent(machine, visits, i) }
}

spec fn follows_parent(machine: Machine, visits: [Visit], i: Int) -> Bool {
  visit = visits.get(i) else return false
  visit.parent < i
    and visit.depth == visits[visit.parent].depth + 1
    and after_event(machine, visits[visit.parent].combination, visit.event) == visit.combination
}

// Depths never fall, and none is more than one past that of the next visit to be expanded.
spec fn is_in_order(visits: [Visit], next: Size) -> Bool {
  (every j in 0..visits.size {
    every i in 0..j { visits[i].depth <= visits[j].depth }
  }) and (next >= visits.size or every visit in visits { visit.depth <= visits[next].depth + 1 })
}

spec fn is_index(positions: Map<Combination, Size>, visits: [Visit]) -> Bool {
  every combination, at in positions { at < visits.size and visits[at].combination == combination }
}

spec fn extends(visits: [Visit], earlier: [Visit]) -> Bool {
  earlier.size <= visits.size and every i in 0..earlier.size { visits[i] == earlier[i] }
}

pub spec fn is_found(visits: [Visit], combination: Combination, max_depth: Int) -> Bool {
  any visit in visits {
    visit.combination == combination and visit.depth <= max_depth
  }
}

spec fn has_successor(machine: Machine, visits: [Visit], i: Int, event: Int) -> Bool {
  visit = visits.get(i) else return false
  next = after_event(machine, visit.combination, event) else return true
  is_found(visits, next, visit.depth + 1)
}

spec fn is_expanded(machine: Machine, visits: [Visit], i: Int) -> Bool {
  every event in 0..machine.events.size { has_successor(machine, visits, i, event) }
}

spec fn path(visits: [Visit], i: Int) -> [Size] {
  claim result.size <= max(i, 0)
  decreases i

  visit = visits.get(i) else return []
  if visit.parent < i { path(visits, visit.parent) + [visit.event] } else { [] }
}

proof fn path_leads_there(machine: Machine, visits: [Visit], i: Int) {
  require is_tree(machine, visits), 0 <= i < visits.size
  claim after_events(machine, path(visits, i)) == visits[i].combination
  claim path(visits, i).size == visits[i].depth
  decreases i

  if i > 0 { path_leads_there(machine, visits, visits[i].parent) }
}

// Whatever a sequence leads to has been found by one that's no longer, unless the search stopped
// before it got that deep.
pub proof fn misses_nothing(machine: Machine, search: Search, events: [Size]) {
  require search.is_of(machine)
  claim if after_events(machine, events) is some(reached) {
    is_found(search.visits, reached, events.size)
      or (search.expanded < search.visits.size
        and search.visits[search.expanded].depth < events.size)
  }

  decreases events.size

  if events.size > 0 { misses_nothing(machine, search, events[..events.size - 1]) }
}

// Some sequence leads to each visit's state.
pub proof fn is_reachable(machine: Machine, search: Search, position: Size) {
  require search.is_of(machine), position < search.visits.size
  claim not behavior.is_unreachable(machine, search.visits[position].combination.state)

  path_leads_there(machine, search.visits, position)
}
