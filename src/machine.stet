// The table of states against events, and what an event does.
//
// States, events and outputs are known by their positions. Outputs are latched: one stays as it is
// until a cell switches it.
part machine_edits

import ./behavior { is_unmentioned }
import ./changes
import ./formula { Formula, Signal, fits_a_larger_table }
import ./names { Kind }
import ./refusal { Refusal }

pub type Switch = keep | on | off

// `switches` has an entry for each output.
pub data Transition { next: Size, switches: List<Switch> }

// `empty` means that nobody has decided what happens, and `ignore` that nothing is meant to.
pub type Cell = empty | ignore | go(Transition)

// `cells` has an entry for each event.
pub data State { name: Text, cells: List<Cell> }

// All that the running thermostat remembers: its state, and whether each output is on.
pub data Combination { state: Size, outputs: List<Bool> }

// At power-up every output is off, and then `startup` is applied. Each of `conditions` is something
// that must never be true.
pub type Machine {
  pub readonly states: List<State>,
  pub readonly events: List<Text>,
  pub readonly outputs: List<Text>,
  pub readonly startup: Transition,
  pub readonly conditions: List<Formula> = [],
}
  claim @startup.fits(@states.size, @outputs.size)
  claim every state in @states { state.cells.size == @events.size }
  claim every state in @states {
    every cell in state.cells { cell.fits(@states.size, @outputs.size) }
  }
  claim every condition in @conditions { condition.fits(@states.size, @events.size, @outputs.size) }
  // The file refers to everything by its name, so it couldn't be read back if two were the same.
  claim are_distinct(@states.map(state => state.name))
    and are_distinct(@events)
    and are_distinct(@outputs)
  claim every state in @states { not @outputs.has(state.name) }

pub spec fn are_distinct(items: [Text]) -> Bool {
  every j in 0..items.size {
    every i in 0..j { items[i] != items[j] }
  }
}

pub spec fn Transition.fits(self, state_count: Int, output_count: Int) -> Bool {
  @next < state_count and @switches.size == output_count
}

pub spec fn Cell.fits(self, state_count: Int, output_count: Int) -> Bool {
  if self is :go(transition) { transition.fits(state_count, output_count) } else { true }
}

pub fn Machine.new(first_state: Str) -> Machine {
  names.check_spelling(first_state)
  Machine {
    states: [State { name: first_state, cells: [] }],
    events: [],
    outputs: [],
    startup: Transition { next: 0, switches: [] },
  }
}

pub fn Machine.cell(self, state: Size, event: Size) -> read Cell { @states[state].cells[event] }

pub fn Machine.name(self, kind: Kind, position: Size) -> Str {
  match kind {
    :state => @states[position].name
    :event => @events[position]
    :output => @outputs[position]
  }
}

pub fn Machine.signal_name(self, signal: Signal) -> Str {
  match signal {
    :state(state) => @name(:state, state)
    :output(output) => @name(:output, output)
    :event(event) => @name(:event, event)
  }
}

pub fn Machine.find(self, kind: Kind, name: Str) -> Size? {
  match kind {
    :state => @states.find_where(state => state.name == name)
    :event => @events.find_where(event => event == name)
    :output => @outputs.find_where(output => output == name)
  }
}

pub fn Machine.set_cell(edit self, state: Size, event: Size, take cell: Cell) {
  require if cell is :go(to) { to.next < @states.size and to.switches.size == @outputs.size }
  claim changes.is_cell_set(old self, self, state, event, old cell)

  @states[state].cells[event] = cell
}

pub fn Machine.set_startup(edit self, take startup: Transition) {
  require startup.next < @states.size and startup.switches.size == @outputs.size
  claim self == Machine { ..old self, startup: old startup }

  @startup = startup
}

pub fn Machine.add_condition(edit self, take condition: Formula) {
  proved require condition.fits(@states.size, @events.size, @outputs.size)
  claim changes.has_conditions(old self, self, old @conditions + [old condition])

  @conditions.push(condition)
}

pub fn Machine.set_condition(edit self, position: Size, take condition: Formula) {
  proved require condition.fits(@states.size, @events.size, @outputs.size)
  claim position < old @conditions.size
    and changes.has_conditions(
      old self,
      self,
      (old @conditions).with_item_at(position, old condition),
    )

  @conditions[position] = condition
}

pub fn Machine.remove_condition(edit self, position: Size) -> Formula {
  claim position < old @conditions.size
    and changes.has_conditions(old self, self, (old @conditions).without(position))

  @conditions.remove(position)
}

pub fn Machine.next_state(self, state: Size, event: Size) -> Size? {
  match @cell(state, event) {
    :empty => none
    :ignore => state
    :go(transition) => transition.next
  }
}

fn Transition.apply(self, from: Combination) -> Combination {
  require from.outputs.size == @switches.size
  claim result == behavior.applied(self, from)

  outputs = List.filled_by(@switches.size, i => match @switches[i] {
    :keep => from.outputs[i]
    :on => true
    :off => false
  })

  Combination { state: @next, outputs }
}

pub fn Machine.start(self) -> Combination {
  claim result == behavior.at_startup(self)

  @startup.apply(Combination { state: 0, outputs: List.filled(@outputs.size, false) })
}

// Returns none if the cell is empty, since nobody has said what the firmware does then.
pub fn Machine.step(self, from: Combination, event: Size) -> Combination? {
  claim (result is none) == (@cell(from.state, event) is :empty)
  claim if @cell(from.state, event) is :ignore { result == from }
  claim result == behavior.after_event(self, from, event)

  match @cell(from.state, event) {
    :empty => none
    :ignore => from
    :go(transition) => transition.apply(from)
  }
}
