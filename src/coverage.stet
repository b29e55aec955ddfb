// Test sequences that between them try every reachable cell, and every switch that can show.
import ./behavior { can_be_run, ends_in_cell, leads_somewhere_can_be_run, leads_to_state }
import ./firmware { MissingSwitch }
import ./machine { Machine }
import ./search { Search }
import ./switch_coverage

// Each test is a list of events from startup. A cell is a state and an event.
pub fn plan(machine: Machine, search: Search) -> List<List<Size>> {
  proved require search.is_of(machine) and search.has_every_combination()
  claim every state in 0..machine.states.size { covers_row(machine, result, state) }
  claim every events in result { can_be_run(machine, events) }
  claim every missing: MissingSwitch { firmware.is_caught(machine, missing, result) }

  tests = cell_tests(machine, search)
  tests + switch_coverage.plan(machine, search, tests)
}

fn cell_tests(machine: Machine, search: Search) -> List<List<Size>> {
  proved require search.is_of(machine) and search.has_every_combination()
  claim every state in 0..machine.states.size { covers_row(machine, result, state) }
  claim every events in result { can_be_run(machine, events) }

  var tests = List<List<Size>>(), tried = Set<(Size, Size)>()
  for state in 0..machine.states.size {
    approach = search.events_to_state(machine, state) else continue
    for event in 0..machine.events.size {
      invariant every cell in tried { is_tested(machine, tests, cell) }
      invariant every done in 0..state { is_row_tried(machine, tried, done) }
      invariant every done in 0..event { tried.has((state, done)) }

      if not tried.has((state, event)) {
        tests.push(tour_of_cells(machine, approach, (state, event), edit tried))
      }
    }
  }

  tests
}

// Follows `approach` with one cell, and then goes on for as long as it meets untried ones. An empty
// cell ends a test, so it's only ever tried first, and doesn't spoil a test of the others.
fn tour_of_cells(
  machine: Machine,
  approach: [Size],
  first: (Size, Size),
  edit tried: Set<(Size, Size)>,
) -> List<Size> {
  proved require leads_to_state(machine, approach, first.0)
  claim can_be_run(machine, result)
  claim tried.has(first) and every cell in old tried { tried.has(cell) }
  claim every cell in tried { (old tried).has(cell) or tries(machine, result, cell) }

  var events = copy approach, cell = first
  loop {
    invariant leads_to_state(machine, events, cell.0)
    invariant (cell == first or tried.has(first))
      and every earlier in old tried { tried.has(earlier) }

    proof leads_somewhere_can_be_run(machine, events)
    events.push(cell.1)
    tried.add(cell)
    state = machine.next_state(cell.0, cell.1) else return events
    event = event_of_untried_cell(machine, state, tried) else return events
    cell = (state, event)
  }
}

// Events that stay in the state come first, since that saves coming back for them.
fn event_of_untried_cell(machine: Machine, state: Size, tried: Set<(Size, Size)>) -> Size? {
  var leaving: Size? = none
  for event in 0..machine.events.size {
    next = machine.next_state(state, event) else continue
    if tried.has((state, event)) { continue }
    if next == state { return event }
    if leaving is none { leaving = event }
  }

  leaving
}

// Either no sequence leads to the state, or each of its cells is in a test.
pub spec fn covers_row(machine: Machine, tests: [List<Size>], state: Size) -> Bool {
  behavior.is_unreachable(machine, state)
    or every event in 0..machine.events.size { is_tested(machine, tests, (state, event)) }
}

spec fn is_tested(machine: Machine, tests: [List<Size>], cell: (Size, Size)) -> Bool {
  any events in tests { tries(machine, events, cell) }
}

spec fn tries(machine: Machine, events: [Size], cell: (Size, Size)) -> Bool {
  if events.size == 0 { return false }
  ends_in_cell(machine, events, cell.0, cell.1) or tries(machine, events[..events.size - 1], cell)
}

spec fn is_row_tried(machine: Machine, tried: Set<(Size, Size)>, state: Size) -> Bool {
  behavior.is_unreachable(machine, state)
    or every event in 0..machine.events.size { tried.has((state, event)) }
}
