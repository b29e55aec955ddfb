// The text file that a table is kept in. examples/thermostat.table shows the format.
import ./machine { Machine }
import ./notation
import ./refusal { Refusal }

pub data BadLine { number: Int, message: Text }
pub data NoStates {}

pub fn write(machine: Machine) -> Text {
  var text = name_line("events", machine.events) + name_line("outputs", machine.outputs)
  text.add("startup {notation.transition_text(machine, machine.startup)}\n")
  if not machine.conditions.is_empty() { text.add("\n") }
  for condition in machine.conditions {
    text.add("never {notation.formula_text(machine, condition)}\n")
  }

  for state in machine.states {
    text.add("\nstate {state.name}\n")
    for event, cell in state.cells {
      text.add("  {machine.events[event]}: {notation.cell_text(machine, cell)}\n")
    }
  }

  text
}

fn name_line(keyword: Str, items: [Text]) -> Text {
  if items.is_empty() { "" } else { "{keyword} {items.join(" ")}\n" }
}

type Line { number: Int, kind: LineKind, rest: Str }
type LineKind = events | outputs | startup | never_line | state | cell(Text)

fn classify(number: Int, text: Str) -> Line {
  if text.cut(':') is (event, some(rest)) {
    return Line { number, kind: :cell(event.trim()), rest }
  }

  keyword = text.words().first() else panic("blank lines are skipped")
  kind: LineKind = match keyword {
    "events" => :events
    "outputs" => :outputs
    "startup" => :startup
    "never" => :never_line
    "state" => :state
    else => fail BadLine {
      number,
      message: "expected events, outputs, startup, never, state or a cell such as 'timer: idle'",
    }
  }

  Line { number, kind, rest: text[keyword.size..].trim() }
}

fn Line.refused(self, refusal: Refusal) -> BadLine {
  BadLine { number: @number, message: refusal.message }
}

// A line can use a name that's declared further down, so all of the names are read first.
pub fn read(text: Str) -> Machine {
  var lines = List<Line>()
  for index, line in text.trim_prefix("\u{feff}").lines() {
    if not line.is_blank() { lines.push(classify(index + 1, line.trim())) }
  }

  var machine = read_names(lines), progress = Progress {}
  for line in lines {
    progress.read_line(edit machine, line) catch e { fail line.refused(e) }
  }

  machine
}

// Returns a machine whose cells are all empty.
fn read_names(lines: [Line]) -> Machine {
  first_state = lines.first_where(line => line.kind is :state) else fail NoStates {}
  var machine = Machine.new(first_state.rest) catch e { fail first_state.refused(e) }
  for line in lines {
    if line.number == first_state.number { continue }
    declare(edit machine, line) catch e { fail line.refused(e) }
  }

  machine
}

fn declare(edit machine: Machine, line: Line) {
  match line.kind {
    :state => machine.add(:state, line.rest)
    :events => for name in line.rest.words() { machine.add(:event, name) }
    :outputs => for name in line.rest.words() { machine.add(:output, name) }
    :startup | :never_line | :cell(_) => {}
  }
}

// `events_seen` has the events for which `state` has had a line.
type Progress { state: Size? = none, events_seen: Set<Size> = Set(), has_startup: Bool = false }

fn Progress.read_line(edit self, edit machine: Machine, line: Line) {
  match line.kind {
    :events | :outputs => {}
    :never_line => machine.add_condition(notation.read_formula(machine, line.rest))
    :startup => {
      if @has_startup { fail Refusal { message: "there's already a startup line" } }
      @has_startup = true
      machine.set_startup(notation.read_transition(machine, line.rest))
    }
    :state => {
      @state = notation.look_up(machine, :state, line.rest)
      @events_seen.clear()
    }
    :cell(name) => {
      state = @state else fail Refusal { message: "a cell has to come after a state line" }
      event = notation.look_up(machine, :event, name)
      if @events_seen.has(event) {
        fail Refusal { message: "this state already has a cell for '{name}'" }
      }

      @events_seen.add(event)
      machine.set_cell(state, event, notation.read_cell(machine, line.rest))
    }
  }
}
