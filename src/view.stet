// What the screen shows, and what each key does.
import extra/term_ui as ui
import extra/tui { Key }
import ./app { App }
import ./dialogs
import ./file_status { FileStatus }
import ./findings_view
import ./grid_view
import ./look
import ./wording

const page_size = 10

// What the user has asked for that takes a file.
pub type Request = nothing | save_tests

// This runs again after every key, so the state may only change inside a handler.
pub fn show(edit app: App, file_name: Str, status: FileStatus) -> Request {
  title_line(app, file_name)
  if status.warning() is some(warning) { ui.label(warning, style: look.bad) }
  ui.canvas(height: :fixed(1), (edit frame) => draw_outputs(edit frame, app))
  ui.canvas((edit frame) => grid_view.draw(edit frame, app))
  detail_line(app)
  findings_view.show(app)
  ui.key_help()
  handle_keys(edit app)
  dialogs.show(edit app)
  if ui.is_pressed(:char('t')) { :save_tests } else { :nothing }
}

fn handle_keys(edit app: App) {
  // A notice stays until the next key, which is then handled as usual. Ctrl-L only redraws.
  ui.intercept_keys(event => {
    if event is not :key(:char('l'), :ctrl) { app.notice = none }
    false
  })

  (rows, columns) = arrow_keys()
  if rows != 0 or columns != 0 { app.move_cursor(rows, columns) }
  handle_selection_keys(edit app)
  if ui.is_pressed(:char('s')) { app.ask_for_new(:name(:state)) }
  if ui.is_pressed(:char('e')) { app.ask_for_new(:name(:event)) }
  if ui.is_pressed(:char('o')) { app.ask_for_new(:name(:output)) }
  if ui.is_pressed(:char('c')) { app.ask_for_new(:condition) }
  if ui.is_pressed(:char('u')) { app.undo() }
  if ui.is_pressed(:char('U')) { app.redo() }
  if ui.is_pressed(:tab, help: "pane") { app.next_focus() }
  if not app.analysis.is_finished() {
    help = if app.analysis.is_at_search_limit() { "" } else { "search further" }
    if ui.is_pressed(:char('+'), help: help) { app.search_further() }
  }

  if ui.is_pressed(:char('?'), help: "keys") { app.dialog = :keys }
  if ui.is_pressed(:char('q'), help: "quit") { ui.quit() }
}

// These keys depend on what's selected, and the line of help lists those that apply.
fn handle_selection_keys(edit app: App) {
  if app.is_on_transition() {
    if ui.is_pressed(:enter, help: "edit") { app.open_cell_form() }
    if app.selected_cell() is not none {
      if ui.is_pressed(:char('i'), help: "ignore") { app.set_selected_cell(:ignore) }
      if app.focus is :grid and ui.is_pressed(:char('x'), help: "empty") {
        app.set_selected_cell(:empty)
      }
    }
  }

  if app.selected_item() is some((subject, _)) {
    (replace_help, remove_help) = match subject {
      :name(kind) => ("rename", "remove {kind.name}")
      :condition => ("reword", Text("remove condition"))
    }

    if ui.is_pressed(:char('r'), help: replace_help) { app.ask_for_replacement() }
    if not app.is_on_transition() and ui.is_pressed(:enter) { app.ask_for_replacement() }
    if ui.is_pressed(:char('x'), help: remove_help) { app.remove_selected() }
  }

  if app.focus is :findings and app.selected_finding() is some(:twin(_)) {
    if ui.is_pressed(:char('m'), help: "merge") { app.merge_selected() }
  }
}

fn draw_outputs(edit frame: tui.Frame, app: App) {
  outputs = app.machine().outputs
  has_focus = app.focus is :outputs
  title = "Outputs: "
  var x = title.size

  // Scroll until the selected output's right edge is on the screen.
  selected_end = x + outputs.first_items(app.output + 1).sum(name => name.size + 1)
  x -= max(selected_end - frame.columns, 0)
  for output, name in outputs {
    frame.put(x, 0, name, tui.Style { color: :cyan, reverse: has_focus and output == app.output })
    x += name.size + 1
  }

  if outputs.is_empty() { frame.put(x, 0, "none yet, o adds one", look.faint) }
  frame.put(0, 0, title, if has_focus { look.accent } else { look.strong })
}

fn title_line(app: App, file_name: Str) {
  style = if not app.analysis.failures.is_empty() {
    look.bad
  } else if app.analysis.is_finished() {
    look.good
  } else {
    look.doubtful
  }

  ui.row(gap: 2, () => {
    ui.label(file_name, style: look.strong, width: :fill)
    ui.label(wording.summary(app.analysis), style: style, width: :fit)
  })
}

fn detail_line(app: App) {
  if app.notice is some(notice) {
    ui.label(notice.text, style: if notice.is_warning { look.bad } else { look.good })
  } else {
    ui.label(wording.cursor_detail(app.analysis, app.row, app.column))
  }
}

// Returns how many rows and columns the key that was pressed moves by.
fn arrow_keys() -> (Int, Int) {
  var distance = (0, 0)
  if is_either_pressed(:up, 'k') { distance = (-1, 0) }
  if is_either_pressed(:down, 'j') { distance = (1, 0) }
  if is_either_pressed(:left, 'h') { distance = (0, -1) }
  if is_either_pressed(:right, 'l') { distance = (0, 1) }
  if ui.is_pressed(:page_up) { distance = (-page_size, 0) }
  if ui.is_pressed(:page_down) { distance = (page_size, 0) }
  distance
}

fn is_either_pressed(key: Key, letter: Char) -> Bool {
  [ui.is_pressed(key), ui.is_pressed(:char(letter))].has(true)
}
