// Draws the table, with a row for each state and a column for each event.
import extra/tui { Frame, Style }
import ./app { App }
import ./look { fitted }
import ./machine { Machine, Switch }
import ./notation

// A cell has a line for its next state, and one for its switches.
const row_height = 2

// Longer text is cut off here, and shown in full below the table when the cursor is on it.
const max_column_width = 26
const empty_label = "? EMPTY"
const startup_label = "startup"

pub fn draw(edit frame: Frame, app: App) {
  machine = app.machine()
  room = max((frame.rows - 1) / row_height, 1)
  first_row = look.first_visible(app.row else 0, machine.states.size, room)
  end_row = min(first_row + room, machine.states.size)

  path = app.replay()
  heading_width = state_column_width(machine)
  draw_heading(edit frame, 0, heading_width, startup_label, app.row is none and app.column is none)
  for state in first_row..end_row {
    name = machine.states[state].name
    label = if state == machine.startup.next { "» {name}" } else { "  {name}" }
    style = if app.analysis.is_known_unreachable(state) { look.faint } else { look.strong }
    is_selected = app.row == state and app.column is none
    y = 1 + (state - first_row) * row_height
    frame.put(0, y, fitted(label, heading_width), Style { ..style, reverse: is_selected })
  }

  // The last column of the screen is left for the marks that say that there's more.
  var x = heading_width
  first_column = first_visible_column(machine, app.column else 0, frame.columns - x - 1)
  for event in first_column..machine.events.size {
    width = event_column_width(machine, event)
    is_selected = app.row is none and app.column == event
    frame.put(x, 0, if event == first_column and event > 0 { "‹" } else { "│" }, look.faint)
    draw_heading(edit frame, x + 1, width, machine.events[event], is_selected)
    for state in first_row..end_row {
      y = 1 + (state - first_row) * row_height
      draw_cell(edit frame, (x, y), width, app, state, event)
      if path.any(step => step.state == state and step.event == event) {
        frame.put(x, y, "▶", look.bad)
      }
    }

    x += width + 1
    if x >= frame.columns {
      if x > frame.columns or event < machine.events.size - 1 {
        frame.put(frame.columns - 1, 0, "›", look.accent)
      }

      break
    }
  }

  if first_row > 0 { frame.put(heading_width - 1, 0, "↑", look.accent) }
  if end_row < machine.states.size {
    frame.put(heading_width - 1, room * row_height, "↓", look.accent)
  }
}

fn draw_heading(edit frame: Frame, x: Int, width: Size, name: Str, is_selected: Bool) {
  frame.put(x, 0, fitted(name, width), Style { bold: true, underline: true, reverse: is_selected })
}

fn draw_cell(edit frame: Frame, at: (Int, Int), width: Size, app: App, state: Size, event: Size) {
  (x, y) = at
  machine = app.machine()
  is_unreachable = app.analysis.is_known_unreachable(state)
  (label, switches, style) = match machine.cell(state, event) {
    :empty => (Text(empty_label), Text(), if is_unreachable { look.doubtful } else { look.bad })
    :ignore => (Text("· ignore"), Text(), look.faint)
    :go(to) => (
      copy machine.states[to.next].name,
      notation.switches_text(machine, to.switches),
      if is_unreachable { look.faint } else { look.plain },
    )
  }

  is_selected = app.row == state and app.column == event
  switch_style = if is_selected { style } else { Style { ..style, color: :cyan } }
  frame.put(x, y, "│", look.faint)
  frame.put(x, y + 1, "│", look.faint)
  frame.put(x + 1, y, fitted(label, width), Style { ..style, reverse: is_selected })
  frame.put(x + 1, y + 1, fitted(switches, width), Style { ..switch_style, reverse: is_selected })
}

fn state_column_width(machine: Machine) -> Size {
  var width = startup_label.size
  for state in machine.states { width = max(width, state.name.size + 2) }
  min(width + 1, max_column_width)
}

fn event_column_width(machine: Machine, event: Size) -> Size {
  var width = max(machine.events[event].size, empty_label.size + 1)
  for state in machine.states {
    if state.cells[event] is :go(to) {
      width =
        max(width, max(machine.states[to.next].name.size, switches_width(machine, to.switches)))
      if width >= max_column_width { break }
    }
  }

  min(width + 1, max_column_width)
}

fn switches_width(machine: Machine, switches: [Switch]) -> Int {
  var width = -1
  for output, switch in switches {
    if switch is not :keep { width += machine.outputs[output].size + 2 }
  }

  width
}

// Scrolls just far enough for the selected column to fit in `room`.
fn first_visible_column(machine: Machine, selected: Size, room: Int) -> Size {
  if machine.events.is_empty() { return 0 }
  var first = selected, used = event_column_width(machine, selected) + 1
  while first > 0 {
    used += event_column_width(machine, first - 1) + 1
    if used > room { break }
    first -= 1
  }

  first
}
