// What a condition forbids, such as "heat without fan".
import ./behavior { AnyRun, Snapshot }

// Something that a formula can ask about: being in a state, an output being on, or a step's event.
pub type Signal = state(Size) | output(Size) | event(Size)

// `rose` is written +x, and `fell` is -x.
pub type Formula =
  | signal(Signal)
  | rose(Signal)
  | fell(Signal)
  | negated(Formula)
  | all_of(List<Formula>)
  | any_of(List<Formula>)
  | since(happened: Formula, reset: Formula)

// It only names states, events and outputs that exist, and no event has a sign.
pub spec fn Formula.fits(self, states: Int, events: Int, outputs: Int) -> Bool {
  match self {
    :rose(:event(_)) | :fell(:event(_)) => false
    :signal(named) | :rose(named) | :fell(named) => match named {
      :state(state) => state < states
      :output(output) => output < outputs
      :event(event) => event < events
    }
    :negated(inner) => inner.fits(states, events, outputs)
    :all_of(parts) | :any_of(parts) => every part in parts { part.fits(states, events, outputs) }
    :since(happened, reset) =>
      happened.fits(states, events, outputs) and reset.fits(states, events, outputs)
  }
}

pub spec fn Formula.fits_one_more(self, states: Int, events: Int, outputs: Int) -> Bool {
  @fits(states + 1, events, outputs)
    and @fits(states, events + 1, outputs)
    and @fits(states, events, outputs + 1)
}

pub proof fn fits_a_larger_table(formula: Formula, states: Int, events: Int, outputs: Int) {
  require formula.fits(states, events, outputs)
  claim formula.fits_one_more(states, events, outputs)

  match formula {
    :signal(_) | :rose(_) | :fell(_) => {}
    :negated(inner) => fits_a_larger_table(inner, states, events, outputs)
    :all_of(parts) | :any_of(parts) => {
      prove every part in parts { part.fits_one_more(states, events, outputs) } by {
        fits_a_larger_table(part, states, events, outputs)
      }
    }
    :since(happened, reset) => {
      fits_a_larger_table(happened, states, events, outputs)
      fits_a_larger_table(reset, states, events, outputs)
    }
  }
}

// Whether a plain formula is true in this combination. It panics on any other. It's quicker than
// `memory.advance`, which can judge any.
pub fn Formula.evaluate_plain(self, state: Size, outputs: [Bool]) -> Bool {
  claim every run: AnyRun {
    if run.steps.last()?.combination is some(last)
        and last.state == state
        and last.outputs == outputs {
      result == behavior.is_true(self, run.steps)
    }
  }

  match self {
    :signal(:state(named)) => state == named
    :signal(:output(named)) => outputs[named]
    :negated(inner) => not inner.evaluate_plain(state, outputs)
    :all_of(parts) => parts.all(part => part.evaluate_plain(state, outputs))
    :any_of(parts) => parts.any(part => part.evaluate_plain(state, outputs))
    :signal(:event(_)) | :rose(_) | :fell(_) | :since(_, _) => panic("the formula isn't plain")
  }
}

// Whether a combination is enough to judge it, whatever step led there.
pub fn Formula.is_plain(self) -> Bool {
  match self {
    :signal(named) => named is not :event(_)
    :rose(_) | :fell(_) | :since(_, _) => false
    :negated(inner) => inner.is_plain()
    :all_of(parts) | :any_of(parts) => parts.all(part => part.is_plain())
  }
}

pub fn Formula.has_since(self) -> Bool {
  claim result == behavior.has_since(self)

  match self {
    :signal(_) | :rose(_) | :fell(_) => false
    :negated(inner) => inner.has_since()
    :all_of(parts) | :any_of(parts) => parts.any(part => part.has_since())
    :since(_, _) => true
  }
}

pub fn Formula.mentions(self, signal: Signal) -> Bool {
  claim result == behavior.mentions(self, signal)

  match self {
    :signal(named) | :rose(named) | :fell(named) => named == signal
    :negated(inner) => inner.mentions(signal)
    :all_of(parts) | :any_of(parts) => parts.any(part => part.mentions(signal))
    :since(happened, reset) => happened.mentions(signal) or reset.mentions(signal)
  }
}

// Returns the formula with the positions that its signals have once another one has been removed.
pub fn Formula.after_removing(self, removed: Signal) -> Formula {
  proved require not behavior.mentions(self, removed)
  claim means_the_same(self, result, removed)
  claim every states: Size {
    every events: Size {
      every outputs: Size {
        if @fits(states, events, outputs) {
          match removed {
            :state(gone) => gone >= states or result.fits(states - 1, events, outputs)
            :output(gone) => gone >= outputs or result.fits(states, events, outputs - 1)
            :event(gone) => gone >= events or result.fits(states, events - 1, outputs)
          }
        }
      }
    }
  }

  match self {
    :signal(named) => :signal(named.after_removing(removed))
    :rose(named) => :rose(named.after_removing(removed))
    :fell(named) => :fell(named.after_removing(removed))
    :negated(inner) => :negated(inner.after_removing(removed))
    :all_of(parts) => :all_of(parts.map(part => part.after_removing(removed)))
    :any_of(parts) => :any_of(parts.map(part => part.after_removing(removed)))
    :since(happened, reset) =>
      :since(happened.after_removing(removed), reset.after_removing(removed))
  }
}

fn Signal.after_removing(self, removed: Signal) -> Signal {
  match (self, removed) {
    (:state(state), :state(gone)) if state > gone => :state(state - 1)
    (:output(output), :output(gone)) if output > gone => :output(output - 1)
    (:event(event), :event(gone)) if event > gone => :event(event - 1)
    else => self
  }
}

// With `removed` left out and what follows it renumbered, `after` is true just where `before` was.
pub spec fn means_the_same(before: Formula, after: Formula, removed: Signal) -> Bool {
  every was: AnyRun {
    every now: AnyRun {
      if look_alike(before, was.steps, now.steps, removed) {
        behavior.is_true(after, now.steps) == behavior.is_true(before, was.steps)
      }
    }
  }
}

// At each step, all that the formula names is as it was, under its new number.
pub spec fn look_alike(
  formula: Formula,
  was: [Snapshot],
  now: [Snapshot],
  removed: Signal,
) -> Bool {
  was.size == now.size and every signal: Signal {
    if behavior.mentions(formula, signal) {
      every step in 0..was.size {
        now[step].has(renumbered(signal, removed)) == was[step].has(signal)
      }
    }
  }
}

pub spec fn renumbered(signal: Signal, removed: Signal) -> Signal {
  match signal {
    :state(at) => :state(if removed is :state(gone) and gone < at { at - 1 } else { at })
    :output(at) => :output(if removed is :output(gone) and gone < at { at - 1 } else { at })
    :event(at) => :event(if removed is :event(gone) and gone < at { at - 1 } else { at })
  }
}
