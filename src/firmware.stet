// Firmware that follows a table except for one missing switch, and what it takes to catch it, for
// claims to refer to. None of its functions is built into the program.
import ./behavior { after_event, after_events, at_startup }
import ./machine { Combination, Machine }

// The firmware leaves this output alone in this cell, which is a state and an event, or none for
// startup.
pub data MissingSwitch { cell: (Size, Size)?, output: Size }

// Where these events lead the firmware. It's none if one of them meets an empty cell.
pub spec fn runs_to(machine: Machine, missing: MissingSwitch, events: [Size]) -> Combination? {
  last = events.last() else {
    start = at_startup(machine)
    return if missing.cell is none { with_output(start, missing.output, false) } else { start }
  }

  from = try runs_to(machine, missing, events[..events.size - 1])
  next = try after_event(machine, from, last)
  if missing.cell != (from.state, last) { return next }
  with_output(next, missing.output, from.outputs.get(missing.output) == true)
}

spec fn with_output(combination: Combination, output: Size, is_on: Bool) -> Combination {
  if output >= combination.outputs.size { return combination }
  Combination { ..combination, outputs: combination.outputs.with_item_at(output, is_on) }
}

// After these events, the firmware isn't where the table says.
pub spec fn differs(machine: Machine, missing: MissingSwitch, events: [Size]) -> Bool {
  runs_to(machine, missing, events) != after_events(machine, events)
}

// If any sequence could show that the firmware differs, so does some step of some test.
pub spec fn is_caught(machine: Machine, missing: MissingSwitch, tests: [List<Size>]) -> Bool {
  (every events: List<Size> { not differs(machine, missing, events) })
    or any events in tests { fails_test(machine, missing, events) }
}

pub spec fn fails_test(machine: Machine, missing: MissingSwitch, events: [Size]) -> Bool {
  differs(machine, missing, events)
    or (events.size > 0 and fails_test(machine, missing, events[..events.size - 1]))
}
