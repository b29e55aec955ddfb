// The edits that the user can make. Each goes through `App.replace_machine`.
part of app

// Checks the new table, and keeps the selections inside it.
fn App.replace_machine(edit self, take machine: Machine) {
  claim @machine() == old machine and @past == old @past and @future == old @future

  @row = moved(@row, 0, machine.states.size)
  @column = moved(@column, 0, machine.events.size)
  @output = within(@output, machine.outputs.size)
  @revision += 1
  @analysis = Frozen.of(Analysis.of(machine))
  @finding = within(@finding, @analysis.findings().size)
  if @focus is :findings { @select_finding(@finding) }
}

fn App.commit(edit self, take machine: Machine) {
  claim @machine() == old machine
  claim if @machine() == old @machine() {
    @history() == old @history() and @past.size == old @past.size
  } else {
    @history() == (old @history())[..old @past.size + 1] + [@machine()] and @future.is_empty()
  }

  if machine == @machine() { return }
  @past.push(Frozen.of(@machine()))
  @future.clear()
  @replace_machine(machine)
}

// Every table that undo and redo can reach, oldest first. The current one is at `past.size`.
spec fn App.history(self) -> [Machine] {
  @past.map(earlier => earlier.value)
    + [@analysis.machine]
    + @future.reversed().map(later => later.value)
}

pub fn App.undo(edit self) {
  claim @history() == old @history() and @past.size == max(old @past.size - 1, 0)

  earlier = @past.pop() else return @refuse("there's nothing to undo")
  @future.push(Frozen.of(@machine()))
  @replace_machine(earlier.value)
}

pub fn App.redo(edit self) {
  claim @history() == old @history() and @future.size == max(old @future.size - 1, 0)

  later = @future.pop() else return @refuse("there's nothing to redo")
  @past.push(Frozen.of(@machine()))
  @replace_machine(later.value)
}

pub fn App.refuse(edit self, reason: Str) { @notice = Notice { text: reason, is_warning: true } }

pub fn App.open_cell_form(edit self) { @dialog = :cell(CellForm.new(@machine(), @selected_cell())) }

pub fn App.ask_for_new(edit self, subject: Subject) { @dialog = :prompt(Prompt { subject }) }

pub fn App.ask_for_replacement(edit self) {
  (subject, position) = @selected_item() else return
  text = match subject {
    :name(kind) => Text(@machine().name(kind, position))
    :condition => notation.formula_text(@machine(), @machine().conditions[position])
  }

  @dialog = :prompt(Prompt { subject, position, text })
}

pub fn App.accept_dialog(edit self) {
  dialog = @dialog.take() else return
  match dialog {
    :keys => {}
    :cell(form) => @set_transition(form.transition)
    :prompt(prompt) => @answer(prompt) catch refusal {
      @dialog = :prompt(Prompt { ..prompt, complaint: refusal.message })
    }
  }
}

fn App.set_transition(edit self, transition: Transition) {
  if @selected_cell() is not none { return @set_selected_cell(:go(transition)) }
  var machine = copy @machine()
  machine.set_startup(transition)
  @commit(machine)
}

fn App.answer(edit self, prompt: Prompt) {
  var machine = copy @machine()
  text = prompt.text.trim()
  match (prompt.subject, prompt.position) {
    (:name(kind), some(position)) => machine.rename(kind, position, text)
    (:name(kind), none) => machine.add(kind, text)
    (:condition, some(position)) =>
      machine.set_condition(position, notation.read_formula(machine, text))
    (:condition, none) => machine.add_condition(notation.read_formula(machine, text))
  }

  @commit(machine)
  if prompt.position is none { @select_newest(prompt.subject) }
}

fn App.select_newest(edit self, subject: Subject) {
  match subject {
    :name(:state) => (@focus, @row) = (:grid, @machine().states.size - 1)
    :name(:event) => (@focus, @column) = (:grid, @machine().events.size - 1)
    :name(:output) => @output = @machine().outputs.size - 1
    :condition => {
      newest = @machine().conditions.size - 1
      @finding = @analysis.findings()
          .find_where(finding => @analysis.condition_of(finding) == newest)
        else panic("every condition has a finding")
      if @focus is :findings { @select_finding(@finding) }
    }
  }
}

pub fn App.remove_selected(edit self) {
  (subject, position) = @selected_item() else return
  var machine = copy @machine()
  removed = match subject {
    :name(kind) => {
      name = "{kind.name} {machine.name(kind, position)}"
      machine.remove(kind, position) catch refusal { return @refuse(refusal.message) }
      name
    }
    :condition => {
      condition = machine.remove_condition(position)
      "never {notation.formula_text(machine, condition)}"
    }
  }

  @commit(machine)
  @notice = Notice { text: "removed {removed} (u undoes that)" }
}

pub fn App.merge_selected(edit self) {
  some(:twin(position)) = @selected_finding() else return
  twin = @analysis.twins[position]
  text =
    "merged {@machine().name(:state, twin.state)} into {@machine().name(:state, twin.original)}"
  merged = @analysis.merged(position) catch refusal { return @refuse(refusal.message) }
  @commit(merged)
  @notice = Notice { text }
}

pub fn App.set_selected_cell(edit self, take cell: Cell) {
  (state, event) = @selected_cell() else panic("the cursor isn't on a cell")
  var machine = copy @machine()
  machine.set_cell(state, event, cell)
  @commit(machine)
}
