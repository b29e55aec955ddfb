// Adding, renaming and removing states, events and outputs. An edit that's refused changes nothing.
part of machine

fn Machine.check_new_name(self, kind: Kind, name: Str) {
  claim if succeeds { @is_free(kind, name) }

  names.check_spelling(name)
  for other in Kind.all {
    if not names.can_share_name(kind, other) and @find(other, name) is not none {
      fail Refusal { message: "there's already {other.with_article} called '{name}'" }
    }
  }
}

spec fn Machine.is_free(self, kind: Kind, name: Str) -> Bool {
  if kind is :event {
    every event in @events { event != name }
  } else {
    (every state in @states { state.name != name }) and every output in @outputs { output != name }
  }
}

// The cells of a new state or event are empty, and no cell switches a new output.
pub fn Machine.add(edit self, kind: Kind, name: Str) {
  claim if succeeds { changes.is_added(old self, self, kind, name) }
  claim if fails { self == old self }

  @check_new_name(kind, name)
  match kind {
    :state => @add_state(name)
    :event => @add_event(name)
    :output => @add_output(name)
  }
}

fn Machine.add_state(edit self, name: Str) {
  proved require @is_free(:state, name)

  prove every condition in @conditions {
    condition.fits(@states.size + 1, @events.size, @outputs.size)
  } by {
    fits_a_larger_table(condition, @states.size, @events.size, @outputs.size)
  }

  @states.push(State { name, cells: List.filled(@events.size, Cell.empty) })
}

fn Machine.add_event(edit self, name: Str) {
  proved require @is_free(:event, name)

  prove every condition in @conditions {
    condition.fits(@states.size, @events.size + 1, @outputs.size)
  } by {
    fits_a_larger_table(condition, @states.size, @events.size, @outputs.size)
  }

  @events.push(name)
  for edit state in @states { state.cells.push(:empty) }
}

fn Machine.add_output(edit self, name: Str) {
  proved require @is_free(:output, name)

  prove every condition in @conditions {
    condition.fits(@states.size, @events.size, @outputs.size + 1)
  } by {
    fits_a_larger_table(condition, @states.size, @events.size, @outputs.size)
  }

  @outputs.push(name)
  @startup.switches.push(:keep)
  for edit state in @states {
    state.cells = state.cells.map(cell => cell.with_new_output())
  }
}

fn Cell.with_new_output(self) -> Cell {
  :go(to) = self else return self
  :go(Transition { next: to.next, switches: to.switches + [:keep] })
}

pub fn Machine.rename(edit self, kind: Kind, position: Size, name: Str) {
  claim if succeeds { changes.is_renamed(old self, self, kind, position, name) }
  claim if fails { self == old self }

  if @name(kind, position) == name { return }
  @check_new_name(kind, name)
  match kind {
    :state => @states[position].name = name
    :event => @events[position] = name
    :output => @outputs[position] = name
  }
}

// The cells that led to a removed state become empty, so that the search reports them.
pub fn Machine.remove(edit self, kind: Kind, position: Size) {
  claim if succeeds { changes.is_removed(old self, self, kind, position) }
  claim succeeds == match kind {
    :state => position != old @startup.next and is_unmentioned(old self, :state(position))
    :event => is_unmentioned(old self, :event(position))
    :output => is_unmentioned(old self, :output(position))
  }

  claim if fails { self == old self }

  match kind {
    :state => {
      if position == @startup.next {
        fail Refusal { message: "startup leads to '{@states[position].name}'" }
      }

      @check_unmentioned(:state(position))
      @remove_state(position, none)
    }
    :event => {
      @check_unmentioned(:event(position))
      @remove_event(position)
    }
    :output => {
      @check_unmentioned(:output(position))
      @remove_output(position)
    }
  }
}

// Removes `state`, and sends whatever led to it to `original`. Call it through `twins.merge`, which
// makes sure that neither the outputs nor the conditions can tell them apart.
pub fn Machine.merge(edit self, state: Size, original: Size) {
  require original < state < @states.size
  proved require is_unmentioned(self, :state(state))
  claim is_merged(old self, self, state, original)
  claim changes.names_of(self, :state) == changes.names_of(old self, :state).without(state)

  @remove_state(state, original)
}

pub spec fn merged_position(position: Size, state: Size, original: Size) -> Size {
  if position == state { original } else if position > state { position - 1 } else { position }
}

pub spec fn merged_cell(cell: Cell, state: Size, original: Size) -> Cell {
  :go(to) = cell else return cell
  :go(Transition { ..to, next: merged_position(to.next, state, original) })
}

pub spec fn is_merged(before: Machine, after: Machine, state: Size, original: Size) -> Bool {
  after.events == before.events
    and after.outputs == before.outputs
    and changes.keeps_conditions(before, after, :state(state))
    and after.startup.switches == before.startup.switches
    and after.startup.next == merged_position(before.startup.next, state, original)
    and after.states.size == before.states.size - 1
    and every position, row in after.states {
      row.cells == before.states[if position < state { position } else { position + 1 }].cells.map(
        cell => merged_cell(cell, state, original)
      )
    }
}

// Quietly changing what a condition means could hide a failure, so the user has to do that.
pub fn Machine.check_unmentioned(self, signal: Signal) {
  claim succeeds == is_unmentioned(self, signal)

  if @conditions.any(condition => condition.mentions(signal)) {
    fail Refusal { message: "a condition names '{@signal_name(signal)}', so change that first" }
  }
}

fn Machine.remove_event(edit self, event: Size) {
  proved require is_unmentioned(self, :event(event))

  _ = @events.remove(event)
  for edit state in @states { _ = state.cells.remove(event) }
  @conditions = @conditions.map(condition => condition.after_removing(:event(event)))
}

fn Machine.remove_output(edit self, output: Size) {
  proved require is_unmentioned(self, :output(output))
  claim changes.is_removed(old self, self, :output, output)

  _ = @outputs.remove(output)
  _ = @startup.switches.remove(output)
  for edit state in @states {
    state.cells = state.cells.map(cell => cell.without_output(output))
  }

  @conditions = @conditions.map(condition => condition.after_removing(:output(output)))
}

fn Cell.without_output(self, output: Size) -> Cell {
  :go(to) = self else return self
  :go(Transition { next: to.next, switches: to.switches[..output] + to.switches[output + 1..] })
}

// What led to the removed state now leads to `heir`, which comes before it, or else nowhere.
fn Machine.remove_state(edit self, removed: Size, heir: Size?) {
  require removed < @states.size and (heir is none or heir is some(earlier) and earlier < removed)
  proved require is_unmentioned(self, :state(removed))
  claim if heir is some(original) { is_merged(old self, self, removed, original) }

  @startup.next = renumbered(@startup.next, removed, heir) else panic("startup needs a state")
  _ = @states.remove(removed)
  @states = @states.map(state => State {
    name: state.name,
    cells: state.cells.map(cell => cell.without_state(removed, heir)),
  })

  @conditions = @conditions.map(condition => condition.after_removing(:state(removed)))
}

fn renumbered(state: Size, removed: Size, heir: Size?) -> Size? {
  if state == removed { heir } else if state > removed { state - 1 } else { state }
}

fn Cell.without_state(self, removed: Size, heir: Size?) -> Cell {
  :go(to) = self else return self
  next = renumbered(to.next, removed, heir) else return :empty
  :go(Transition { next, switches: to.switches })
}
