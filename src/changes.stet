// What each edit does to a table and what it leaves alone, for claims to refer to. None of this is
// built into the program.
import ./formula { Formula, Signal, means_the_same }
import ./machine { Cell, Machine, Switch, Transition }
import ./names { Kind }

pub spec fn names_of(machine: Machine, kind: Kind) -> [Text] {
  match kind {
    :state => machine.states.map(state => state.name)
    :event => machine.events
    :output => machine.outputs
  }
}

// It's none if the table has no such cell.
pub spec fn cell_at(machine: Machine, state: Int, event: Int) -> Cell? {
  (try machine.states.get(state)).cells.get(event)
}

// The names of this kind are now `names`, and the others are as they were.
spec fn has_names(before: Machine, after: Machine, kind: Kind, names: [Text]) -> Bool {
  every each: Kind {
    names_of(after, each) == if each == kind { names } else { names_of(before, each) }
  }
}

// Only the one cell changes.
pub spec fn is_cell_set(
  before: Machine,
  after: Machine,
  state: Int,
  event: Int,
  cell: Cell,
) -> Bool {
  (every kind: Kind { names_of(after, kind) == names_of(before, kind) })
    and after.conditions == before.conditions
    and after.startup == before.startup
    and cell_at(after, state, event) == cell
    and every row in 0..before.states.size {
      every column in 0..before.events.size {
        (row == state and column == event)
          or cell_at(after, row, column) == cell_at(before, row, column)
      }
    }
}

// Only the conditions change.
pub spec fn has_conditions(before: Machine, after: Machine, conditions: [Formula]) -> Bool {
  after.conditions == conditions
    and after.states == before.states
    and after.events == before.events
    and after.outputs == before.outputs
    and after.startup == before.startup
}

// The new cells are empty, and nothing switches a new output. All else is as it was.
pub spec fn is_added(before: Machine, after: Machine, kind: Kind, name: Text) -> Bool {
  has_names(before, after, kind, names_of(before, kind) + [name])
    and after.conditions == before.conditions
    and is_widened(before.startup, after.startup, kind)
    and every state, row in after.states {
      every event, cell in row.cells {
        match cell_at(before, state, event) {
          none | some(:empty) => cell is :empty
          some(:ignore) => cell is :ignore
          some(:go(was)) => cell is :go(now) and is_widened(was, now, kind)
        }
      }
    }
}

spec fn is_widened(before: Transition, after: Transition, added: Kind) -> Bool {
  after.next == before.next
    and after.switches
      == if added is :output { before.switches + [Switch.keep] } else { before.switches }
}

// Only the one name changes.
pub spec fn is_renamed(
  before: Machine,
  after: Machine,
  kind: Kind,
  position: Int,
  name: Text,
) -> Bool {
  0 <= position < names_of(before, kind).size
    and has_names(before, after, kind, names_of(before, kind).with_item_at(position, name))
    and after.conditions == before.conditions
    and after.startup == before.startup
    and after.states.map(state => state.cells) == before.states.map(state => state.cells)
}

// The cells that led to a removed state are empty. Every other cell that's left is of the kind that
// it was, leads to the same state, and does the same to the outputs that are left.
pub spec fn is_removed(before: Machine, after: Machine, kind: Kind, position: Size) -> Bool {
  position < names_of(before, kind).size
    and has_names(before, after, kind, names_of(before, kind).without(position))
    and match kind {
      :state => keeps_conditions(before, after, :state(position))
      :event => keeps_conditions(before, after, :event(position))
      :output => keeps_conditions(before, after, :output(position))
    }
    and is_narrowed(before.startup, after.startup, kind, position)
    and every state, row in after.states {
      every event, cell in row.cells {
        match cell_at(
          before,
          former(:state, state, kind, position),
          former(:event, event, kind, position),
        ) {
          none => false
          some(:empty) => cell is :empty
          some(:ignore) => cell is :ignore
          some(:go(was)) if kind is :state and was.next == position => cell is :empty
          some(:go(was)) => cell is :go(now) and is_narrowed(was, now, kind, position)
        }
      }
    }
}

// No condition is lost, and each means what it did.
pub spec fn keeps_conditions(before: Machine, after: Machine, removed: Signal) -> Bool {
  after.conditions.size == before.conditions.size
    and every position, condition in before.conditions {
      means_the_same(condition, after.conditions[position], removed)
    }
}

spec fn is_narrowed(before: Transition, after: Transition, removed: Kind, position: Int) -> Bool {
  former(:state, after.next, removed, position) == before.next
    and if removed is :output {
      0 <= position < before.switches.size and after.switches == before.switches.without(position)
    } else {
      after.switches == before.switches
    }
}

// Where the item at `position` was before the one at `gone` was removed.
spec fn former(kind: Kind, position: Int, removed: Kind, gone: Int) -> Int {
  if kind == removed and position >= gone { position + 1 } else { position }
}
