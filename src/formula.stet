// What a condition forbids, such as "heat without fan".
import ./behavior

// Something that a formula can ask about: being in a state, or an output being on.
pub type Signal = state(Size) | output(Size)

pub type Formula = signal(Signal) | negated(Formula) | all_of(List<Formula>) | any_of(List<Formula>)

pub fn Formula.is_true(self, state: Size, outputs: [Bool]) -> Bool {
  claim result == behavior.is_true(self, state, outputs)

  match self {
    :signal(:state(named)) => state == named
    :signal(:output(named)) => outputs[named]
    :negated(inner) => not inner.is_true(state, outputs)
    :all_of(parts) => parts.all(part => part.is_true(state, outputs))
    :any_of(parts) => parts.any(part => part.is_true(state, outputs))
  }
}

pub fn Formula.mentions(self, signal: Signal) -> Bool {
  match self {
    :signal(named) => named == signal
    :negated(inner) => inner.mentions(signal)
    :all_of(parts) | :any_of(parts) => parts.any(part => part.mentions(signal))
  }
}

// Returns the formula with the positions that its signals have once another one has been removed.
pub fn Formula.after_removing(self, removed: Signal) -> Formula {
  match self {
    :signal(named) => :signal(match (named, removed) {
      (:state(state), :state(gone)) if state > gone => :state(state - 1)
      (:output(output), :output(gone)) if output > gone => :output(output - 1)
      else => named
    })
    :negated(inner) => :negated(inner.after_removing(removed))
    :all_of(parts) => :all_of(parts.map(part => part.after_removing(removed)))
    :any_of(parts) => :any_of(parts.map(part => part.after_removing(removed)))
  }
}
