// A transition that's being filled in, one key at a time.
import ./machine { Machine, Switch, Transition }

// `output` is the selected line, and is none on the first, which has the next state.
pub type CellForm { pub readonly transition: Transition, pub readonly output: Size? = none }

// A cell that has no transition yet starts as one that stays in its state.
pub fn CellForm.new(machine: Machine, cell: (Size, Size)?) -> CellForm {
  (state, event) = cell else return CellForm { transition: machine.startup }
  if machine.cell(state, event) is :go(transition) { return CellForm { transition } }
  switches = List.filled(machine.outputs.size, Switch.keep)
  CellForm { transition: Transition { next: state, switches } }
}

fn CellForm.line(self) -> Size {
  if @output is some(output) { output + 1 } else { 0 }
}

pub fn CellForm.move_line(edit self, distance: Int) {
  line = (@line() + distance).floor_mod(@transition.switches.size + 1)
  @output = Size.of(line - 1)
}

// Goes round the selected line's choices.
pub fn CellForm.cycle(edit self, machine: Machine, distance: Int) {
  if @output is some(output) {
    position = Int(@transition.switches[output]) + distance
    @transition.switches[output] = Switch.all[position.floor_mod(Switch.all.size)]
  } else {
    @transition.next = (@transition.next + distance).floor_mod(machine.states.size)
  }
}

pub fn CellForm.set_switch(edit self, switch: Switch) {
  if @output is some(output) { @transition.switches[output] = switch }
}

// Chooses the next state whose name begins with this letter, if there is one.
pub fn CellForm.jump_to_state(edit self, machine: Machine, letter: Char) {
  for distance in 1..=machine.states.size {
    state = (@transition.next + distance) % machine.states.size
    if Char(machine.states[state].name[0]).lower_ascii() == letter.lower_ascii() {
      @transition.next = state
      return
    }
  }
}
