// What the screen and a check should say about a table, as the model finds it.
import ./machine { Machine }
import ./model
import ./notation

pub data Failure { title: Text, events: List<Size> }

// Returns the broken conditions and then the unhandled events.
pub fn failures(machine: Machine) -> List<Failure> {
  var found = List<Failure>()
  for forbidden in machine.conditions {
    events = model.best_breaking(machine, forbidden) else continue
    title = "Broken: never {notation.formula_text(machine, forbidden)}"
    found.push(Failure { title, events })
  }

  best = model.best_sequences(machine)
  for state, row in machine.states {
    (_, events) = best.first_where(((at, _)) => at.state == state) else continue
    for event, cell in row.cells {
      title = "Unhandled: {machine.events[event]} in {row.name}"
      if cell is :empty { found.push(Failure { title, events: events + [event] }) }
    }
  }

  found
}

// Returns a line for startup and for each event.
pub fn steps(machine: Machine, events: [Size], arrow: Str) -> List<Text> {
  List.filled_by(events.size + 1, done => {
    trigger = if done == 0 { Text("startup") } else { machine.events[events[done - 1]] }
    "{done} {trigger} {arrow} {outcome(machine, events[..done])}"
  })
}

fn outcome(machine: Machine, events: [Size]) -> Text {
  at = model.run(machine, events) else return "? EMPTY"
  var lit = List<Text>()
  for output, is_on in at.outputs(machine) {
    if is_on { lit.push(machine.outputs[output]) }
  }

  "{machine.states[at.state].name} [{lit.join(" ")}]"
}

// Returns each line of the screen's list, with what the other pane shows when it's selected.
pub fn findings(machine: Machine) -> List<(Text, List<Text>)> {
  failed = failures(machine).map(failure => {
    title = "Shortest sequence: {failure.events.size.with_noun("event", "events")}"
    ("✗ {failure.title}", [title] + steps(machine, failure.events, "→"))
  })

  var twins = List<(Text, List<Text>)>(), lost = twins, held = twins
  for forbidden in machine.conditions {
    text = "never {notation.formula_text(machine, forbidden)}"
    if not failed.any(((headline, _)) => headline == "✗ Broken: {text}") {
      held.push(("✓ Holds: {text}", ["No sequence of events from startup breaks this condition."]))
    }
  }

  best = model.best_sequences(machine)
  for state, row in machine.states {
    empty_count = row.cells.count(cell => cell is :empty)
    if not best.any(((at, _)) => at.state == state) {
      count = empty_count.with_noun("empty cell", "empty cells")
      note = "No sequence of events leads from startup to {row.name}. It has {count}."
      lost.push(("! Unreachable: {row.name}", [note]))
    }

    if machine.outputs.is_empty() or empty_count == row.cells.size { continue }
    earlier = List.filled_by(state, original => model.behave_alike(machine, original, state))
    if earlier.find(true) is some(original) {
      name = machine.states[original].name
      note = "If both start with the same outputs on, no sequence of events can tell the outputs of {row.name} from those of {name}."
      twins.push(("= Identical: {row.name} and {name}", [note]))
    }
  }

  failed + twins + lost + held
}
