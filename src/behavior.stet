// What a table means, for claims to refer to. None of this is built into the program.
import ./formula { Formula, Signal }
import ./machine { Combination, Machine, Switch, Transition }

pub spec fn is_on_after(switch: Switch, was_on: Bool) -> Bool {
  switch is :on or (was_on and switch is not :off)
}

pub spec fn applied(transition: Transition, from: Combination) -> Combination {
  outputs = range_list(0, from.outputs.size)
    .map(i => is_on_after(transition.switches.get(i) else :keep, from.outputs[i]))
  Combination { state: transition.next, outputs }
}

pub spec fn at_startup(machine: Machine) -> Combination {
  applied(machine.startup, Combination { state: 0, outputs: machine.outputs.map(_ => false) })
}

// It's none if the cell is empty, or isn't in the table.
pub spec fn after_event(machine: Machine, from: Combination, event: Int) -> Combination? {
  state = try machine.states.get(from.state)
  match try state.cells.get(event) {
    :empty => none
    :ignore => from
    :go(transition) => applied(transition, from)
  }
}

// Where these events lead from startup. It's none if one of them meets an empty cell.
pub spec fn after_events(machine: Machine, events: [Size]) -> Combination? {
  last = events.last() else return at_startup(machine)
  after_event(machine, try after_events(machine, events[..events.size - 1]), last)
}

// One step, and where it left the thermostat. A *run* has one for startup, which has no event, and
// then one for each event.
pub data Snapshot { event: Size?, combination: Combination }

// `every run: AnyRun` covers runs of any length, which `List<Snapshot>` doesn't.
pub spec data AnyRun { steps: [Snapshot] }

// It's empty if one of the events meets an empty cell.
pub spec fn run_of(machine: Machine, events: [Size]) -> [Snapshot] {
  combination = after_events(machine, events) else return []
  earlier = if events.size == 0 { [] } else { run_of(machine, events[..events.size - 1]) }
  earlier + [Snapshot { event: events.last(), combination }]
}

pub spec fn without_last(run: [Snapshot]) -> [Snapshot] { run[..max(run.size - 1, 0)] }

pub spec fn Snapshot.has(self, signal: Signal) -> Bool {
  match signal {
    :state(named) => @combination.state == named
    :output(named) => @combination.outputs.get(named) == true
    :event(named) => @event == named
  }
}

// Before startup, every output is off and we're in no state.
pub spec fn ends_with(run: [Snapshot], signal: Signal) -> Bool {
  run.size > 0 and run[run.size - 1].has(signal)
}

// Whether the formula is true at the run's last step.
pub spec fn is_true(formula: Formula, run: [Snapshot]) -> Bool {
  match formula {
    :signal(named) => ends_with(run, named)
    :rose(named) => ends_with(run, named) and not ends_with(without_last(run), named)
    :fell(named) => ends_with(without_last(run), named) and not ends_with(run, named)
    :negated(inner) => not is_true(inner, run)
    :all_of(parts) => every part in parts { is_true(part, run) }
    :any_of(parts) => any part in parts { is_true(part, run) }
    // The first `length` steps end with `happened`, and `reset` is false from there on.
    :since(happened, reset) => any length in 1..=run.size {
      is_true(happened, run[..length])
        and every later in length..=run.size { not is_true(reset, run[..later]) }
    }
  }
}

// No condition is judged at an empty cell.
pub spec fn breaks(machine: Machine, events: [Size], forbidden: Formula) -> Bool {
  after_events(machine, events) is not none and is_true(forbidden, run_of(machine, events))
}

pub spec fn mentions(formula: Formula, signal: Signal) -> Bool {
  match formula {
    :signal(named) | :rose(named) | :fell(named) => named == signal
    :negated(inner) => mentions(inner, signal)
    :all_of(parts) | :any_of(parts) => any part in parts { mentions(part, signal) }
    :since(happened, reset) => mentions(happened, signal) or mentions(reset, signal)
  }
}

pub spec fn has_since(formula: Formula) -> Bool {
  match formula {
    :signal(_) | :rose(_) | :fell(_) => false
    :negated(inner) => has_since(inner)
    :all_of(parts) | :any_of(parts) => any part in parts { has_since(part) }
    :since(_, _) => true
  }
}

pub spec fn is_unmentioned(machine: Machine, signal: Signal) -> Bool {
  every condition in machine.conditions { not mentions(condition, signal) }
}

// Each event is one of the table's, and only the last can meet an empty cell.
pub spec fn can_be_run(machine: Machine, events: [Size]) -> Bool {
  every done, event in events {
    event < machine.events.size and after_events(machine, events[..done]) is not none
  }
}

pub proof fn leads_somewhere_can_be_run(machine: Machine, events: [Size]) {
  require after_events(machine, events) is not none
  claim can_be_run(machine, events)
  decreases events.size

  if events.size > 0 {
    leads_somewhere_can_be_run(machine, events[..events.size - 1])
  }
}

pub spec fn leads_to_state(machine: Machine, events: [Size], state: Size) -> Bool {
  after_events(machine, events) is some(reached) and reached.state == state
}

pub spec fn is_unreachable(machine: Machine, state: Size) -> Bool {
  every events: List<Size> { not leads_to_state(machine, events, state) }
}

// Whether the last of these events arrives while the thermostat is in this state.
pub spec fn ends_in_cell(machine: Machine, events: [Size], state: Size, event: Size) -> Bool {
  events.last() == event and leads_to_state(machine, events[..events.size - 1], state)
}

// The outputs after these events, from any combination. It's none if one meets an empty cell.
pub spec fn outputs_after(machine: Machine, from: Combination, events: [Size]) -> [Bool]? {
  first = events.first() else return from.outputs
  outputs_after(machine, try after_event(machine, from, first), events[1..])
}

// Whatever outputs are on at first, no sequence gives different outputs from the two states, or
// meets an empty cell from just one of them.
pub spec fn behave_alike(machine: Machine, first: Size, second: Size) -> Bool {
  every from: Combination {
    every events: List<Size> {
      if from.state == first and from.outputs.size == machine.outputs.size {
        outputs_after(machine, from, events)
          == outputs_after(machine, Combination { ..from, state: second }, events)
      }
    }
  }
}

// From startup, every sequence gives the same outputs in both, or meets an empty cell in both.
pub spec fn acts_like(first: Machine, second: Machine) -> Bool {
  every events: List<Size> {
    outputs_after(first, at_startup(first), events)
      == outputs_after(second, at_startup(second), events)
  }
}
