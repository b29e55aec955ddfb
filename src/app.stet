// The editor's state, and what the user can do to it. It knows nothing about the screen or the
// keys.
part app_edits

import ./analysis { Analysis, Finding, Step }
import ./cell_form { CellForm }
import ./machine { Cell, Machine, Transition }
import ./names { Kind }
import ./notation

// The part of the screen that the arrow keys act on.
pub type Focus = grid | findings | outputs

pub type Dialog = cell(CellForm) | prompt(Prompt) | keys

// Asks for a name or a condition. It replaces the one at `position`, or else is a new one.
pub data Prompt { subject: Subject, position: Size? = none, text: Text = "", complaint: Text = "" }
pub type Subject = name(Kind) | condition

// A message that stays until the next key.
pub data Notice { text: Text, is_warning: Bool = false }

// `row` and `column` are the cursor's state and event. A row of none is the events' headings, a
// column of none is the states' headings, and the corner where they meet is startup.
pub type App {
  pub readonly analysis: Frozen<Analysis>,
  pub readonly row: Size? = 0,
  pub readonly column: Size? = none,
  pub readonly focus: Focus = :grid,
  // The position of the selected finding, and how many events of its sequence have been replayed.
  pub readonly finding: Size = 0,
  pub readonly step: Size = 0,
  pub readonly output: Size = 0,
  pub dialog: Dialog? = none,
  pub notice: Notice? = none,
  // This goes up with each edit, undo and redo.
  pub readonly revision: Int = 0,
  // The tables that undo and redo go back to, with the nearest last.
  past: List<Frozen<Machine>> = [],
  future: List<Frozen<Machine>> = [],
}
  // Saving goes by the revision, so a change that didn't raise it would be lost.
  claim every method {
    @revision > old @revision
      or (@revision == old @revision and @analysis.machine == old @analysis.machine)
  }
  // Each new search can be taken as far as the first, and nothing else lifts the limit.
  claim every method {
    if @revision == old @revision {
      @analysis.doublings >= old @analysis.doublings
    } else {
      @analysis.doublings == 0
    }
  }

pub fn App.new(take machine: Machine, budget: Size = analysis.first_budget) -> App {
  require budget <= analysis.first_budget
  claim result.analysis.doublings == 0

  column: Size? = if machine.events.is_empty() { none } else { 0 }
  App { analysis: Frozen.of(Analysis.of(machine, budget)), column }
}

pub fn App.machine(self) -> read Machine { @analysis.machine }

pub fn App.selected_cell(self) -> (Size, Size)? { (try @row, try @column) }

pub fn App.selected_finding(self) -> Finding? { @analysis.findings().get(@finding) }

// Returns the name or the condition that's selected in the pane that has the focus.
pub fn App.selected_item(self) -> (Subject, Size)? {
  match @focus {
    :grid => match (@row, @column) {
      (some(state), none) => (:name(:state), state)
      (none, some(event)) => (:name(:event), event)
      else => none
    }
    :outputs => if @machine().outputs.is_empty() { none } else { (:name(:output), @output) }
    :findings => match try @selected_finding() {
      :unreachable(state) => (:name(:state), state)
      finding => (:condition, try @analysis.condition_of(finding))
    }
  }
}

// Whether the keys that edit a cell, or startup, apply to the table's cursor.
pub fn App.is_on_transition(self) -> Bool {
  match @focus {
    :grid => (@row is none) == (@column is none)
    :findings => @selected_finding() is some(:failure(_))
    :outputs => false
  }
}

// Returns the selected failure's sequence, or nothing if what's selected isn't a failure.
pub fn App.replay(self) -> List<Step> {
  claim if @selected_finding() is some(:failure(position)) {
    position < @analysis.failures.size
      and analysis.is_replay(@analysis.machine, result, @analysis.failures[position].events)
  } else {
    result.is_empty()
  }

  if @selected_finding() is some(:failure(position)) { @analysis.replay(position) } else { [] }
}

pub fn App.next_focus(edit self) {
  @focus = match @focus {
    :grid => :findings
    :findings => :outputs
    :outputs => :grid
  }

  if @focus is :findings { @select_finding(@finding) }
}

pub fn App.move_cursor(edit self, rows: Int, columns: Int) {
  match @focus {
    :grid => {
      @row = moved(@row, rows, @machine().states.size)
      @column = moved(@column, columns, @machine().events.size)
    }
    :outputs => @output = within(@output + rows + columns, @machine().outputs.size)
    :findings => if rows != 0 {
      @select_finding(@finding + rows)
    } else {
      @select_step(@step + columns)
    }
  }
}

// Moves the table's cursor to what the finding is about.
fn App.select_finding(edit self, position: Int) {
  @finding = within(position, @analysis.findings().size)
  selected = @selected_finding() else return
  match selected {
    :failure(failure) => @select_step(@analysis.failures[failure].events.size)
    :twin(twin) => (@row, @column) = (@analysis.twins[twin].state, none)
    :unreachable(state) => (@row, @column) = (state, none)
    :holds(_) | :undecided(_) => {}
  }
}

fn App.select_step(edit self, position: Int) {
  steps = @replay()
  if steps.is_empty() { return }
  @step = within(position, steps.size)
  (@row, @column) = (steps[@step].state, steps[@step].event)
}

// Lets a search that stopped early find twice as many combinations.
pub fn App.search_further(edit self) {
  claim @machine() == old @machine() and @revision == old @revision
  claim @analysis.doublings == min(old @analysis.doublings + 1, 4)
  claim if old @analysis.doublings < 4 {
    @analysis.budget >= 2 * old @analysis.budget
      and (@analysis.search.has_every_combination()
        or @analysis.search.visits.size >= 2 * old @analysis.search.visits.size)
  } else {
    identical(self, App { ..old self, notice: @notice })
  }

  if @analysis.is_at_search_limit() { return @refuse("the search's limit has been reached") }
  @analysis = Frozen.of(@analysis.searched_further())
  if @focus is :findings { @select_finding(@finding) }
}

// A selection stops at each end of its list.
fn within(position: Int, count: Size) -> Size { max(min(position, count - 1), 0) }

// The cursor stops at the last item, and at the heading that comes before the first.
fn moved(position: Size?, distance: Int, count: Size) -> Size? {
  from = if position is some(item) { Int(item) } else { -1 }
  Size.of(min(from + distance, count - 1))
}
