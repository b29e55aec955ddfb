// The editor's state, and what the user can do to it. It knows nothing about the screen or the
// keys.
import ./analysis { Analysis }
import ./machine { Machine }

// `row` and `column` are the cursor's state and event. A row of none is the events' headings, a
// column of none is the states' headings, and the corner where they meet is startup.
pub type App {
  pub readonly analysis: Frozen<Analysis>,
  pub readonly row: Size? = 0,
  pub readonly column: Size? = none,
}

pub fn App.new(take machine: Machine) -> App {
  column: Size? = if machine.events.is_empty() { none } else { 0 }
  App { analysis: Frozen.of(Analysis.of(machine)), column }
}

pub fn App.machine(self) -> read Machine { @analysis.machine }

pub fn App.move_cursor(edit self, rows: Int, columns: Int) {
  @row = moved(@row, rows, @machine().states.size)
  @column = moved(@column, columns, @machine().events.size)
}

// The cursor stops at the last item, and at the heading that comes before the first.
fn moved(position: Size?, distance: Int, count: Size) -> Size? {
  from = if position is some(item) { Int(item) } else { -1 }
  Size.of(min(from + distance, count - 1))
}
