// The sentences that describe a table and what was found in it.
import ./analysis { Analysis, Finding, Step }
import ./machine { Machine }
import ./notation

// More than this wouldn't fit on a line.
const max_listed_combinations = 30

// Returns the names of the outputs that are on.
fn outputs_text(machine: Machine, outputs: [Bool]) -> Text {
  var lit = List<Str>()
  for output, is_on in outputs {
    if is_on { lit.push(machine.outputs[output]) }
  }

  "[{lit.join(" ")}]"
}

pub fn cursor_detail(analysis: Analysis, row: Size?, column: Size?) -> Text {
  machine = analysis.machine
  match (row, column) {
    (none, none) => "Startup → {notation.transition_text(machine, machine.startup)}"
    (none, some(event)) => "Event {machine.events[event]}"
    (some(state), none) => state_detail(analysis, state)
    (some(state), some(event)) => {
      place = "{machine.events[event]} in {machine.states[state].name}"
      match machine.cell(state, event) {
        :empty => "{place} is empty: nobody has decided what happens"
        :ignore => "{place} is ignored on purpose"
        :go(to) => "{place} → {notation.transition_text(machine, to)}"
      }
    }
  }
}

fn state_detail(analysis: Analysis, state: Size) -> Text {
  name = analysis.machine.states[state].name
  if analysis.is_known_unreachable(state) { return "State {name} can't be reached" }
  if not analysis.is_reached[state] { return "State {name} hasn't been reached so far" }
  var settings = List<Text>(), count = 0
  for visit in analysis.search.visits {
    if visit.combination.state != state { continue }
    count += 1
    if count <= max_listed_combinations {
      settings.push(outputs_text(analysis.machine, visit.combination.outputs))
    }
  }

  so_far = if analysis.search.has_every_combination() { "" } else { " so far" }
  total = count.with_noun("setting", "settings")
  "State {name} is reached with {total} of the outputs{so_far}: {settings.join(" ")}"
}

pub fn summary(analysis: Analysis) -> Text {
  if analysis.is_finished() { counts(analysis) } else { "UNFINISHED: {counts(analysis)}" }
}

pub fn counts(analysis: Analysis) -> Text {
  failures = analysis.failures.size.with_noun("failure", "failures")
  combinations = analysis.search.visits.size.with_noun("combination", "combinations")
  if analysis.search.has_every_combination() {
    "{failures} in {combinations}"
  } else {
    "{failures} in the first {combinations}"
  }
}

fn condition_text(machine: Machine, condition: Size) -> Text {
  "never {notation.formula_text(machine, machine.conditions[condition])}"
}

pub fn headline(analysis: Analysis, finding: Finding) -> Text {
  "{mark(finding)} {finding_text(analysis, finding)}"
}

table mark(finding: Finding) -> Str {
  :failure(_)     => "✗"
  :undecided(_)   => "?"
  :twin(_)        => "="
  :unreachable(_) => "!"
  :holds(_)       => "✓"
}

pub fn finding_text(analysis: Analysis, finding: Finding) -> Text {
  machine = analysis.machine
  match finding {
    :failure(position) => match analysis.failures[position].problem {
      :broken(condition) => "Broken: {condition_text(machine, condition)}"
      :unhandled(state, event) =>
        "Unhandled: {machine.events[event]} in {machine.states[state].name}"
    }
    :undecided(condition) => "Undecided: {condition_text(machine, condition)}"
    :twin(position) => {
      twin = analysis.twins[position]
      "Identical: {machine.states[twin.state].name} and {machine.states[twin.original].name}"
    }
    :unreachable(state) => "Unreachable: {machine.states[state].name}"
    :holds(condition) => "Holds: {condition_text(machine, condition)}"
  }
}

// What comes before a step's arrow.
pub fn trigger_text(machine: Machine, step: Step) -> Text {
  if step.event is some(event) { machine.events[event] } else { "startup" }
}

// What comes after a step's arrow.
pub fn outcome_text(machine: Machine, step: Step) -> Text {
  after = step.after else return "? EMPTY"
  "{machine.states[after.state].name} {outputs_text(machine, after.outputs)}"
}

pub fn explanation(analysis: Analysis, finding: Finding) -> Text {
  states = analysis.machine.states
  match finding {
    :failure(position) =>
      "Shortest sequence: {analysis.failures[position].events.size.with_noun("event", "events")}"
    :undecided(_) => if analysis.is_at_search_limit() {
      "The search has reached its limit, and hasn't broken this condition. A sequence that it didn't try still might."
    } else {
      "The search stopped early, and hasn't broken this condition so far. Press + to search further."
    }
    :twin(position) => {
      twin = analysis.twins[position]
      "If both start with the same outputs on, no sequence of events can tell the outputs of {states[twin.state].name} from those of {states[twin.original].name}."
    }
    :unreachable(state) => {
      empty_cells =
        states[state].cells.count(cell => cell is :empty).with_noun("empty cell", "empty cells")
      "No sequence of events leads from startup to {states[state].name}. It has {empty_cells}."
    }
    :holds(_) => "No sequence of events from startup breaks this condition."
  }
}

pub fn tests_summary(analysis: Analysis, test_count: Size) -> Text {
  cells = analysis.reachable_cell_count()
  "saved {test_count.with_noun("test", "tests")} of {cells.with_noun("reachable cell", "reachable cells")}"
}
