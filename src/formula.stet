// What a condition forbids, such as "heat without fan".
import ./behavior { AnyRun, Snapshot, ends_with, without_last }
import ./machine { Combination }

// Something that a formula can ask about: being in a state, or an output being on.
pub type Signal = state(Size) | output(Size)

// `rose` is written +x, and `fell` is -x.
pub type Formula =
  | signal(Signal)
  | rose(Signal)
  | fell(Signal)
  | negated(Formula)
  | all_of(List<Formula>)
  | any_of(List<Formula>)

// It only names states and outputs that exist.
pub spec fn Formula.fits(self, state_count: Int, output_count: Int) -> Bool {
  match self {
    :signal(named) | :rose(named) | :fell(named) => match named {
      :state(state) => state < state_count
      :output(output) => output < output_count
    }
    :negated(inner) => inner.fits(state_count, output_count)
    :all_of(parts) | :any_of(parts) => every part in parts { part.fits(state_count, output_count) }
  }
}

pub proof fn fits_a_larger_table(formula: Formula, state_count: Int, output_count: Int) {
  require formula.fits(state_count, output_count)
  claim formula.fits(state_count + 1, output_count) and formula.fits(state_count, output_count + 1)

  match formula {
    :signal(_) | :rose(_) | :fell(_) => {}
    :negated(inner) => fits_a_larger_table(inner, state_count, output_count)
    :all_of(parts) | :any_of(parts) => {
      prove every part in parts {
        part.fits(state_count + 1, output_count) and part.fits(state_count, output_count + 1)
      } by {
        fits_a_larger_table(part, state_count, output_count)
      }
    }
  }
}

// What a formula can see of one step. `before` is none at startup.
pub data Observation { before: read Combination? = none, after: read Combination }

// Whether this is the run's last step.
pub spec fn Observation.ends(self, run: [Snapshot]) -> Bool {
  run.last() == Snapshot { combination: @after }
    and without_last(run).last()?.combination == @before
}

fn Signal.is_on(self, combination: Combination) -> Bool {
  match self {
    :state(named) => combination.state == named
    :output(named) => combination.outputs[named]
  }
}

fn Signal.was_on(self, seen: Observation) -> Bool { seen.before is some(before) and @is_on(before) }

pub fn Formula.is_true(self, seen: Observation) -> Bool {
  claim every run: AnyRun {
    if seen.ends(run.steps) { result == behavior.is_true(self, run.steps) }
  }

  match self {
    :signal(named) => named.is_on(seen.after)
    :rose(named) => named.is_on(seen.after) and not named.was_on(seen)
    :fell(named) => named.was_on(seen) and not named.is_on(seen.after)
    :negated(inner) => not inner.is_true(seen)
    :all_of(parts) => parts.all(part => part.is_true(seen))
    :any_of(parts) => parts.any(part => part.is_true(seen))
  }
}

// Whether a combination is enough to judge it, whatever step led there.
pub fn Formula.is_plain(self) -> Bool {
  match self {
    :signal(_) => true
    :rose(_) | :fell(_) => false
    :negated(inner) => inner.is_plain()
    :all_of(parts) | :any_of(parts) => parts.all(part => part.is_plain())
  }
}

pub fn Formula.mentions(self, signal: Signal) -> Bool {
  claim result == behavior.mentions(self, signal)

  match self {
    :signal(named) | :rose(named) | :fell(named) => named == signal
    :negated(inner) => inner.mentions(signal)
    :all_of(parts) | :any_of(parts) => parts.any(part => part.mentions(signal))
  }
}

// Returns the formula with the positions that its signals have once another one has been removed.
pub fn Formula.after_removing(self, removed: Signal) -> Formula {
  proved require not behavior.mentions(self, removed)
  claim means_the_same(self, result, removed)
  claim every states: Size {
    every outputs: Size {
      if @fits(states, outputs) {
        match removed {
          :state(gone) => gone >= states or result.fits(states - 1, outputs)
          :output(gone) => gone >= outputs or result.fits(states, outputs - 1)
        }
      }
    }
  }

  match self {
    :signal(named) => :signal(named.after_removing(removed))
    :rose(named) => :rose(named.after_removing(removed))
    :fell(named) => :fell(named.after_removing(removed))
    :negated(inner) => :negated(inner.after_removing(removed))
    :all_of(parts) => :all_of(parts.map(part => part.after_removing(removed)))
    :any_of(parts) => :any_of(parts.map(part => part.after_removing(removed)))
  }
}

fn Signal.after_removing(self, removed: Signal) -> Signal {
  match (self, removed) {
    (:state(state), :state(gone)) if state > gone => :state(state - 1)
    (:output(output), :output(gone)) if output > gone => :output(output - 1)
    else => self
  }
}

// With `removed` left out and what follows it renumbered, `after` is true just where `before` was.
pub spec fn means_the_same(before: Formula, after: Formula, removed: Signal) -> Bool {
  every was: AnyRun {
    every now: AnyRun {
      if look_alike(before, was.steps, now.steps, removed) {
        behavior.is_true(after, now.steps) == behavior.is_true(before, was.steps)
      }
    }
  }
}

// At each step, all that the formula names is as it was, under its new number.
pub spec fn look_alike(
  formula: Formula,
  was: [Snapshot],
  now: [Snapshot],
  removed: Signal,
) -> Bool {
  was.size == now.size and every signal: Signal {
    if behavior.mentions(formula, signal) {
      every step in 0..was.size {
        now[step].has(renumbered(signal, removed)) == was[step].has(signal)
      }
    }
  }
}

pub spec fn renumbered(signal: Signal, removed: Signal) -> Signal {
  match signal {
    :state(at) => :state(if removed is :state(gone) and gone < at { at - 1 } else { at })
    :output(at) => :output(if removed is :output(gone) and gone < at { at - 1 } else { at })
  }
}
