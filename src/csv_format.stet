// What the file of saved tests has to hold, for claims to refer to. None of this is built into the
// program.
import ./behavior { after_events }
import ./machine { Combination, Machine }

// The tests are numbered from 1.
pub spec fn file(machine: Machine, tests: [List<Size>]) -> [u8] {
  last = tests.last() else return header(machine)
  file(machine, tests[..tests.size - 1]) + rows(machine, tests.size, last)
}

pub spec fn header(machine: Machine) -> [u8] {
  "test,step,event,cell,state".bytes
    + machine.outputs.flat_map(name => ",".bytes + column(name))
    + "\n".bytes
}

// An output's column has its name, unless one of the first five columns does.
pub spec fn column(output: Str) -> [u8] {
  match output {
    "test" | "step" | "event" | "cell" | "state" => "output.".bytes + output.bytes
    else => output.bytes
  }
}

// A test has a row for startup, and one for each of its events.
pub spec fn rows(machine: Machine, number: Int, events: [Size]) -> [u8] {
  earlier = if events.size == 0 { [] } else { rows(machine, number, events[..events.size - 1]) }
  earlier
    + signed_decimal(number)
    + ",".bytes
    + signed_decimal(events.size)
    + ",".bytes
    + last_step(machine, events)
    + ",".bytes
    + expected(machine, after_events(machine, events))
    + "\n".bytes
}

// The last event's name, and the kind of cell that it meets.
spec fn last_step(machine: Machine, events: [Size]) -> [u8] {
  event = events.last() else return ",startup".bytes
  name = machine.events.get(event) else return []
  from = after_events(machine, events[..events.size - 1]) else return []
  row = machine.states.get(from.state) else return []
  name.bytes + match row.cells.get(event) {
    some(:go(_)) => ",transition".bytes
    some(:ignore) => ",ignored".bytes
    some(:empty) | none => ",unhandled".bytes
  }
}

// The state and each output. They're all blank after an empty cell.
pub spec fn expected(machine: Machine, after: Combination?) -> [u8] {
  reached = after else return repeated_byte(',', machine.outputs.size)
  row = machine.states.get(reached.state) else return []
  row.name.bytes + reached.outputs.flat_map(is_on => if is_on { ",1".bytes } else { ",0".bytes })
}
