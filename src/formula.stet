// What a condition forbids, such as "heat without fan".
import ./behavior

// Something that a formula can ask about: being in a state, or an output being on.
pub type Signal = state(Size) | output(Size)

pub type Formula = signal(Signal) | negated(Formula) | all_of(List<Formula>) | any_of(List<Formula>)

pub fn Formula.is_true(self, state: Size, outputs: [Bool]) -> Bool {
  claim result == behavior.is_true(self, state, outputs)

  match self {
    :signal(:state(named)) => state == named
    :signal(:output(named)) => outputs[named]
    :negated(inner) => not inner.is_true(state, outputs)
    :all_of(parts) => parts.all(part => part.is_true(state, outputs))
    :any_of(parts) => parts.any(part => part.is_true(state, outputs))
  }
}
