// The boxes that open over the table. While one is open, it gets every key.
import extra/term_ui as ui
import extra/tui { Frame, Style }
import ./app { App }
import ./cell_form { CellForm }
import ./look { fitted }
import ./machine { Machine }

const width = ui.Length.fixed(64)

const key_guide: List<(Text, Text)> = [
  ("arrows hjkl", "move, or step through a failure's sequence"),
  ("tab", "go round the table, the findings and the outputs"),
  ("enter", "edit a cell, or startup in the table's corner"),
  ("i", "ignore this event in this state, on purpose"),
  ("x", "empty a cell, or remove a name or a condition"),
  ("s e o c", "add a state, an event, an output or a condition"),
  ("r", "rename, or reword a condition"),
  ("m", "merge the identical states in a finding"),
  ("u U", "undo, redo"),
  ("t", "save tests that cover the reachable cells"),
  ("+", "search further, if the search stopped early"),
  ("q", "quit (every edit is saved as you make it)"),
  ("", ""),
  ("»", "marks the state that startup leads to"),
  ("▶", "marks the cells in the selected failure"),
  ("[heat fan]", "lists the outputs that are on"),
]

const condition_guide: List<Text> = [
  "Join states and outputs with and, or, not, without and parentheses, as in: (heat or cool) without fan",
  "+x  -x     state or output x has just come on, or gone off",
  "@e         this step's event is e",
  "A since B  A has been true after B last was, as in:",
  "           +comp without (@rested since -comp)",
]

pub fn show(edit app: App) {
  match app.dialog {
    none => {}
    some(:cell(_)) => cell_dialog(edit app)
    some(:keys) => keys_dialog(edit app)
    some(:prompt(_)) => prompt_dialog(edit app)
  }
}

fn cell_dialog(edit app: App) {
  analysis = copy app.analysis  // This is shared, so the copy is cheap.
  machine = analysis.machine
  title = if app.selected_cell() is some((state, event)) {
    "{machine.events[event]} in {machine.states[state].name}"
  } else {
    Text("Startup")
  }

  ui.dialog("cell", title, width: width, () => {
    some(:cell(form)) = edit app.dialog else return
    lines = min(machine.outputs.size + 1, 12)
    ui.canvas(height: :at_most(lines), (edit frame) => draw_form(edit frame, machine, form))
    ui.separator()
    ui.label("↑↓ line   ←→ change   a-z find a state   + on   - off", style: look.faint)
    ui.label("enter accept   esc cancel", style: look.faint)

    if ui.is_pressed(:up) { form.move_line(-1) }
    if ui.is_pressed(:down) { form.move_line(1) }
    if ui.is_pressed(:left) { form.cycle(machine, -1) }
    if ui.is_pressed(:right) { form.cycle(machine, 1) }
    if ui.is_pressed(:char(' ')) { form.cycle(machine, 1) }
    if ui.is_pressed(:char('+')) { form.set_switch(:on) }
    if ui.is_pressed(:char('-')) { form.set_switch(:off) }
    ui.on_event(event => {
      :key(:char(letter), :plain) = event else return false
      if letter is not 'a'..='z' | 'A'..='Z' | '_' { return false }
      form.jump_to_state(machine, letter)
      true
    })

    if ui.is_pressed(:enter) { app.accept_dialog() }
    if ui.is_pressed(:escape) { app.dialog = none }
  })
}

// A letter changes the next state from any line, so that stays in sight while the outputs scroll.
fn draw_form(edit frame: Frame, machine: Machine, form: CellForm) {
  next_state = machine.states[form.transition.next].name
  draw_choice(edit frame, 0, "Next state", next_state, form.output is none)

  switches = form.transition.switches
  room = frame.rows - 1
  first = look.first_visible(form.output else 0, switches.size, room)
  for output in first..min(first + room, switches.size) {
    choice = match switches[output] {
      :keep => "· leave as it is"
      :on => "+ switch on"
      :off => "- switch off"
    }

    is_selected = form.output == output
    draw_choice(edit frame, 1 + output - first, machine.outputs[output], choice, is_selected)
  }
}

fn draw_choice(edit frame: Frame, row: Int, label: Str, choice: Str, is_selected: Bool) {
  label_width = frame.columns * 2 / 5
  style = Style { reverse: is_selected }
  frame.put(0, row, fitted(" {label}", label_width), style)
  frame.put(label_width, row, fitted(" ‹ {choice} ›", frame.columns - label_width), style)
}

fn prompt_dialog(edit app: App) {
  some(:prompt(asked)) = app.dialog else return
  is_new = asked.position is none
  title = match asked.subject {
    :name(kind) => "{if is_new { "New" } else { "Rename this" }} {kind.name}"
    :condition => Text("What must never happen?")
  }

  ui.dialog("prompt", title, width: width, () => {
    some(:prompt(prompt)) = edit app.dialog else return
    var is_entered = false
    ui.row(() => {
      if prompt.subject is :condition { ui.label("never ", width: :fit) }
      is_entered = ui.text_input("answer", edit prompt.text)
    })

    if not prompt.complaint.is_empty() { ui.text(prompt.complaint, style: look.bad) }
    ui.separator()
    if prompt.subject is :condition {
      for line in condition_guide { ui.text(line, style: look.faint) }
    }

    ui.label("enter accept   esc cancel", style: look.faint)
    if is_entered { app.accept_dialog() }
    if ui.is_pressed(:escape) { app.dialog = none }
  })
}

fn keys_dialog(edit app: App) {
  ui.dialog("keys", "Keys", width: :fixed(68), () => {
    for (keys, meaning) in key_guide {
      if keys == "+" and app.analysis.is_at_search_limit() { continue }
      ui.styled_text(
        [tui.Run { text: fitted(" {keys}", 14), style: look.accent }, tui.Run { text: meaning }],
        wraps: false,
      )
    }

    ui.separator()
    ui.label("esc close", style: look.faint)
    for key in [tui.Key.escape, :enter, :char('?'), :char('q')] {
      if ui.is_pressed(key) { app.dialog = none }
    }
  })
}
