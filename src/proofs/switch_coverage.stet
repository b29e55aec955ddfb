// Why it's enough to try each switch once from the other way.
part of switch_coverage

// The switch is in the event's cell, and would change its output.
spec fn switch_shows(
  machine: Machine,
  from: Combination,
  event: Size,
  missing: MissingSwitch,
) -> Bool {
  row = machine.states.get(from.state) else return false
  some(:go(transition)) = row.cells.get(event) else return false
  switch = transition.switches.get(missing.output) else return false
  was_on = from.outputs.get(missing.output) else return false
  missing.cell == (from.state, event) and behavior.is_on_after(switch, was_on) != was_on
}

spec fn is_failed(machine: Machine, missing: MissingSwitch, tests: [List<Size>]) -> Bool {
  any events in tests { fails_test(machine, missing, events) }
}

// No event shows a switch from here that isn't caught.
spec fn is_exhausted(machine: Machine, from: Combination, caught: Set<MissingSwitch>) -> Bool {
  every event in 0..machine.events.size {
    every missing: MissingSwitch {
      if switch_shows(machine, from, event, missing) { caught.has(missing) }
    }
  }
}

// `level` is a state, an output and whether that's on.
spec fn has_level(visits: [Visit], positions: [Size], level: (Size, Size, Bool)) -> Bool {
  any at in positions {
    visits.get(at) is some(visit)
      and visit.combination.state == level.0
      and visit.combination.outputs.get(level.1) == level.2
  }
}

spec fn is_represented(visits: [Visit], positions: [Size], visit: Visit) -> Bool {
  every output, is_on in visit.combination.outputs {
    has_level(visits, positions, (visit.combination.state, output, is_on))
  }
}

// Firmware that has got this far without differing is where the table says, so it differs next.
proof fn fails_where_it_shows(machine: Machine, missing: MissingSwitch, events: [Size], done: Int) {
  require 0 <= done < events.size
  claim if after_events(machine, events[..done]) is some(from)
      and switch_shows(machine, from, events[done], missing) {
    fails_test(machine, missing, events)
  }
}

proof fn fails_at_any_step(machine: Machine, missing: MissingSwitch, events: [Size], done: Int) {
  require 0 <= done <= events.size
  claim if differs(machine, missing, events[..done]) { fails_test(machine, missing, events) }
  decreases events.size

  if done < events.size {
    fails_at_any_step(machine, missing, events[..events.size - 1], done)
  }
}

// Firmware that starts up right only differs once its missing switch has shown.
proof fn differs_only_if_caught(
  machine: Machine,
  search: Search,
  missing: MissingSwitch,
  events: [Size],
  caught: Set<MissingSwitch>,
) {
  require search.is_of(machine), search.has_every_combination()
  require every visit in search.visits { is_exhausted(machine, visit.combination, caught) }
  claim if differs(machine, missing, events) {
    caught.has(missing) or differs(machine, missing, [])
  }

  decreases events.size

  if events.size > 0 {
    earlier = events[..events.size - 1]
    differs_only_if_caught(machine, search, missing, earlier, caught)
    misses_nothing(machine, search, earlier)
    prove if differs(machine, missing, events) and not differs(machine, missing, earlier) {
      after_events(machine, earlier) is some(from)
        and switch_shows(machine, from, events[events.size - 1], missing)
    }
  }
}

proof fn catches_all(
  machine: Machine,
  search: Search,
  missing: MissingSwitch,
  tests: [List<Size>],
  caught: Set<MissingSwitch>,
) {
  require search.is_of(machine), search.has_every_combination()
  require every visit in search.visits { is_exhausted(machine, visit.combination, caught) }
  require if caught.has(missing) { is_failed(machine, missing, tests) }
  require tests.size > 0 or not machine.startup.switches.has(:on)
  claim firmware.is_caught(machine, missing, tests)

  if tests.size > 0 { fails_at_any_step(machine, missing, tests[0], 0) }
  prove every events: List<Size> {
    if differs(machine, missing, events) { caught.has(missing) or differs(machine, missing, []) }
  } by {
    differs_only_if_caught(machine, search, missing, events, caught)
  }
}
