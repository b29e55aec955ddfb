// The edits that the user can make. Each goes through `App.replace_machine`.
part of app

// Checks the new table, and keeps the selections inside it.
fn App.replace_machine(edit self, take machine: Machine) {
  @row = moved(@row, 0, machine.states.size)
  @column = moved(@column, 0, machine.events.size)
  @analysis = Frozen.of(Analysis.of(machine))
  @finding = within(@finding, @analysis.findings().size)
  if @focus is :findings { @select_finding(@finding) }
}

fn App.commit(edit self, take machine: Machine) {
  if machine == @machine() { return }
  @past.push(Frozen.of(@machine()))
  @future.clear()
  @replace_machine(machine)
}

pub fn App.undo(edit self) {
  earlier = @past.pop() else return @refuse("there's nothing to undo")
  @future.push(Frozen.of(@machine()))
  @replace_machine(earlier.value)
}

pub fn App.redo(edit self) {
  later = @future.pop() else return @refuse("there's nothing to redo")
  @past.push(Frozen.of(@machine()))
  @replace_machine(later.value)
}

pub fn App.refuse(edit self, reason: Str) { @notice = Notice { text: reason, is_refusal: true } }

// Opens the dialog for the cell that the cursor is on.
pub fn App.open_selected(edit self) {
  if (@row is none) == (@column is none) {
    @dialog = :cell(CellForm.new(@machine(), @selected_cell()))
  }
}

pub fn App.accept_dialog(edit self) {
  dialog = @dialog.take() else return
  var machine = copy @machine()
  match dialog {
    :cell(form) => if @selected_cell() is some((state, event)) {
      machine.set_cell(state, event, :go(form.transition))
    } else {
      machine.set_startup(form.transition)
    }
  }

  @commit(machine)
}

pub fn App.set_selected_cell(edit self, take cell: Cell) {
  (state, event) = @selected_cell() else return @refuse("the cursor isn't on a cell")
  var machine = copy @machine()
  machine.set_cell(state, event, cell)
  @commit(machine)
}
