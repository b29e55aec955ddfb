// More test sequences, so that each switch is tried where leaving it out would show.
part proofs/switch_coverage

import ./behavior { after_events, can_be_run }
import ./firmware { MissingSwitch, differs, fails_test }
import ./machine { Combination, Machine, Switch }
import ./search { Search, Visit, misses_nothing }

// Returns the tests to add after `earlier`.
pub fn plan(machine: Machine, search: Search, earlier: [List<Size>]) -> List<List<Size>> {
  proved require search.is_of(machine) and search.has_every_combination()
  proved require every events in earlier { can_be_run(machine, events) }
  claim every events in result { can_be_run(machine, events) }
  claim every missing: MissingSwitch { firmware.is_caught(machine, missing, earlier + result) }

  var tests = List<List<Size>>(), caught = caught_by(machine, earlier)
  positions = first_visits(search.visits)
  for done, position in positions {
    invariant every events in tests { can_be_run(machine, events) }
    invariant every missing in caught {
      is_failed(machine, missing, earlier) or is_failed(machine, missing, tests)
    }

    invariant every at in positions[..done] {
      is_exhausted(machine, search.visits[at].combination, caught)
    }

    while event_of_uncaught_switch(machine, search.visits[position].combination, caught)
        is not none {
      invariant every at in positions[..done] {
        is_exhausted(machine, search.visits[at].combination, caught)
      }

      tests.push(tour_of_switches(machine, search, position, edit caught))
    }
  }

  // Every test checks startup, but a table with no events has had none so far.
  if earlier.is_empty() and machine.startup.switches.has(:on) { tests.push([]) }
  prove every missing: MissingSwitch { firmware.is_caught(machine, missing, earlier + tests) } by {
    catches_all(machine, search, missing, earlier + tests, caught)
  }

  tests
}

fn caught_by(machine: Machine, tests: [List<Size>]) -> Set<MissingSwitch> {
  claim every missing in result { is_failed(machine, missing, tests) }

  var caught = Set<MissingSwitch>()
  for events in tests {
    invariant every missing in caught { is_failed(machine, missing, tests) }

    var current = machine.start()
    for done, event in events {
      invariant after_events(machine, events[..done]) == current

      prove every missing: MissingSwitch {
        if switch_shows(machine, current, event, missing) { fails_test(machine, missing, events) }
      } by {
        fails_where_it_shows(machine, missing, events, done)
      }

      caught.extend(shown_by(machine, current, event))
      current = machine.step(current, event) else break
    }
  }

  caught
}

// Returns the positions of the first visits to each state with each output on, and with it off. Any
// switch that can show at all shows from one of these.
fn first_visits(visits: [Visit]) -> List<Size> {
  claim every at in result { at < visits.size }
  claim every visit in visits { is_represented(visits, result, visit) }

  var positions = List<Size>(), seen = Set<(Size, Size, Bool)>()
  for position, visit in visits {
    invariant every level in seen { has_level(visits, positions, level) }

    for output, is_on in visit.combination.outputs {
      invariant every at in positions { at < visits.size }
      invariant every level in seen { has_level(visits, positions, level) }
      invariant every before in visits[..position] { is_represented(visits, positions, before) }
      invariant every done in 0..output {
        seen.has((visit.combination.state, done, visit.combination.outputs[done]))
      }

      if not seen.has((visit.combination.state, output, is_on)) {
        seen.add((visit.combination.state, output, is_on))
        if positions.last() != position { positions.push(position) }
      }
    }
  }

  positions
}

// Goes to the visit, and then on for as long as some event shows a switch that no test has.
fn tour_of_switches(
  machine: Machine,
  search: Search,
  position: Size,
  edit caught: Set<MissingSwitch>,
) -> List<Size> {
  proved require search.is_of(machine) and position < search.visits.size
  claim can_be_run(machine, result)
  claim every missing in old caught { caught.has(missing) }
  claim every missing in caught {
    (old caught).has(missing) or fails_test(machine, missing, result)
  }

  var events = search.events_to(machine, position)
  var current = copy search.visits[position].combination
  while event_of_uncaught_switch(machine, current, caught) is some(event) {
    invariant after_events(machine, events) == current

    events.push(event)
    prove every missing: MissingSwitch {
      if switch_shows(machine, current, event, missing) { fails_test(machine, missing, events) }
    } by {
      fails_where_it_shows(machine, missing, events, events.size - 1)
    }

    caught.extend(shown_by(machine, current, event))
    current = machine.step(current, event) else panic("an empty cell has no switches")
  }

  proof behavior.leads_somewhere_can_be_run(machine, events)
  events
}

fn event_of_uncaught_switch(
  machine: Machine,
  from: Combination,
  caught: Set<MissingSwitch>,
) -> Size? {
  claim if result is none { is_exhausted(machine, from, caught) }

  for event in 0..machine.events.size {
    if shown_by(machine, from, event).any(missing => not caught.has(missing)) { return event }
  }

  none
}

// Returns the switches of the event's cell that find their output the other way.
fn shown_by(machine: Machine, from: Combination, event: Size) -> List<MissingSwitch> {
  claim every missing: MissingSwitch {
    result.has(missing) == switch_shows(machine, from, event, missing)
  }

  :go(transition) = machine.cell(from.state, event) else return []
  var shown = List<MissingSwitch>()
  for output, switch in transition.switches {
    if switch == (if from.outputs[output] { Switch.off } else { Switch.on }) {
      shown.push(MissingSwitch { cell: (from.state, event), output })
    }
  }

  shown
}
