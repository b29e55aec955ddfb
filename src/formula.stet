// What a condition forbids, such as "heat without fan".
import ./behavior

// Something that a formula can ask about: being in a state, or an output being on.
pub type Signal = state(Size) | output(Size)

pub type Formula = signal(Signal) | negated(Formula) | all_of(List<Formula>) | any_of(List<Formula>)

// It only names states and outputs that exist.
pub spec fn Formula.fits(self, state_count: Int, output_count: Int) -> Bool {
  match self {
    :signal(:state(state)) => state < state_count
    :signal(:output(output)) => output < output_count
    :negated(inner) => inner.fits(state_count, output_count)
    :all_of(parts) | :any_of(parts) => every part in parts { part.fits(state_count, output_count) }
  }
}

pub proof fn fits_a_larger_table(formula: Formula, state_count: Int, output_count: Int) {
  require formula.fits(state_count, output_count)
  claim formula.fits(state_count + 1, output_count) and formula.fits(state_count, output_count + 1)

  match formula {
    :signal(_) => {}
    :negated(inner) => fits_a_larger_table(inner, state_count, output_count)
    :all_of(parts) | :any_of(parts) => {
      prove every part in parts {
        part.fits(state_count + 1, output_count) and part.fits(state_count, output_count + 1)
      } by {
        fits_a_larger_table(part, state_count, output_count)
      }
    }
  }
}

pub fn Formula.is_true(self, state: Size, outputs: [Bool]) -> Bool {
  claim result == behavior.is_true(self, state, outputs)

  match self {
    :signal(:state(named)) => state == named
    :signal(:output(named)) => outputs[named]
    :negated(inner) => not inner.is_true(state, outputs)
    :all_of(parts) => parts.all(part => part.is_true(state, outputs))
    :any_of(parts) => parts.any(part => part.is_true(state, outputs))
  }
}

pub fn Formula.mentions(self, signal: Signal) -> Bool {
  claim result == behavior.mentions(self, signal)

  match self {
    :signal(named) => named == signal
    :negated(inner) => inner.mentions(signal)
    :all_of(parts) | :any_of(parts) => parts.any(part => part.mentions(signal))
  }
}

// Returns the formula with the positions that its signals have once another one has been removed.
pub fn Formula.after_removing(self, removed: Signal) -> Formula {
  proved require not behavior.mentions(self, removed)
  claim means_the_same(self, result, removed)
  claim every states: Size {
    every outputs: Size {
      if @fits(states, outputs) {
        match removed {
          :state(gone) => gone >= states or result.fits(states - 1, outputs)
          :output(gone) => gone >= outputs or result.fits(states, outputs - 1)
        }
      }
    }
  }

  match self {
    :signal(named) => :signal(match (named, removed) {
      (:state(state), :state(gone)) if state > gone => :state(state - 1)
      (:output(output), :output(gone)) if output > gone => :output(output - 1)
      else => named
    })
    :negated(inner) => :negated(inner.after_removing(removed))
    :all_of(parts) => :all_of(parts.map(part => part.after_removing(removed)))
    :any_of(parts) => :any_of(parts.map(part => part.after_removing(removed)))
  }
}

// With `removed` left out and what follows it renumbered, `after` is true just where `before` was.
pub spec fn means_the_same(before: Formula, after: Formula, removed: Signal) -> Bool {
  every state: Size {
    every outputs: List<Bool> {
      was_true = behavior.is_true(before, state, outputs)
      match removed {
        :state(gone) => state == gone
          or behavior.is_true(after, if state > gone { state - 1 } else { state }, outputs)
            == was_true
        :output(gone) =>
          gone >= outputs.size or behavior.is_true(after, state, outputs.without(gone)) == was_true
      }
    }
  }
}
