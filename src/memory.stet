// Judges a condition one step at a time. All that it has to remember of the earlier steps is
// whether each `since` in it is true.
part proofs/memory

import ./behavior { AnyRun, Snapshot, without_last }
import ./formula { Formula, Signal }
import ./machine { Combination }

// What a condition can see of one step. `before` and `event` are none at startup.
pub data Observation {
  before: read Combination? = none,
  event: Size? = none,
  after: read Combination,
}

// Whether this is the run's last step.
pub spec fn Observation.ends(self, run: [Snapshot]) -> Bool {
  run.last() == Snapshot { event: @event, combination: @after }
    and without_last(run).last()?.combination == @before
}

fn Observation.is_on(self, signal: Signal) -> Bool {
  if signal is :event(event) { @event == event } else { is_on_in(@after, signal) }
}

fn Observation.was_on(self, signal: Signal) -> Bool {
  @before is some(before) and is_on_in(before, signal)
}

fn is_on_in(combination: Combination, signal: Signal) -> Bool {
  match signal {
    :state(state) => combination.state == state
    :output(output) => combination.outputs[output]
    :event(_) => panic("an event has no sign")
  }
}

// It has an entry for each `since`, after those for the ones inside it.
pub type Memory = List<Bool>

pub spec fn memory_of(formula: Formula, run: [Snapshot]) -> [Bool] {
  match formula {
    :signal(_) | :rose(_) | :fell(_) => []
    :negated(inner) => memory_of(inner, run)
    :all_of(parts) | :any_of(parts) => parts.flat_map(part => memory_of(part, run))
    :since(happened, reset) =>
      memory_of(happened, run) + memory_of(reset, run) + [behavior.is_true(formula, run)]
  }
}

pub fn before_startup(formula: Formula) -> Memory {
  claim result == memory_of(formula, [])

  match formula {
    :signal(_) | :rose(_) | :fell(_) => []
    :negated(inner) => before_startup(inner)
    :all_of(parts) | :any_of(parts) => parts.flat_map(part => before_startup(part))
    :since(happened, reset) => before_startup(happened) + before_startup(reset) + [false]
  }
}

// Returns whether the formula is true at this step, and its memory afterwards.
pub fn advance(formula: Formula, seen: Observation, was: [Bool]) -> (Bool, Memory) {
  claim every run: AnyRun {
    if seen.ends(run.steps) and was == memory_of(formula, without_last(run.steps)) {
      result.0 == behavior.is_true(formula, run.steps) and result.1 == memory_of(formula, run.steps)
    }
  }

  var now = Memory()
  now.reserve(was.size)
  is_true = advance_part(formula, seen, was, edit now)
  (is_true, now)
}

// Judges a formula that has nothing to remember.
pub fn is_true_at(formula: Formula, seen: Observation) -> Bool {
  proved require not behavior.has_since(formula)
  claim every run: AnyRun {
    if seen.ends(run.steps) { result == behavior.is_true(formula, run.steps) }
  }

  proof needs_no_memory(formula)
  advance(formula, seen, []).0
}

// Adds the part's entries to `now`. Every part is judged, even once the answer is known, since a
// `since` mustn't miss a step.
fn advance_part(part: Formula, seen: Observation, was: [Bool], edit now: Memory) -> Bool {
  claim now.size == old now.size + since_count(part)
  claim every run: AnyRun {
    if is_ready(part, run.steps, seen, was, old now.size) {
      result == behavior.is_true(part, run.steps) and now == old now + memory_of(part, run.steps)
    }
  }

  match part {
    :signal(named) => seen.is_on(named)
    :rose(named) => seen.is_on(named) and not seen.was_on(named)
    :fell(named) => seen.was_on(named) and not seen.is_on(named)
    :negated(inner) => not advance_part(inner, seen, was, edit now)
    :all_of(parts) | :any_of(parts) => {
      var are_all_true = true, is_any_true = false
      for done, inner in parts {
        invariant now.size == old now.size + parts[..done].sum(each_part => since_count(each_part))
        invariant every run: AnyRun {
          if is_ready(part, run.steps, seen, was, old now.size) {
            now == old now + memory_of_all(parts[..done], run.steps)
              and are_all_true == (every i in 0..done { behavior.is_true(parts[i], run.steps) })
              and is_any_true == any i in 0..done { behavior.is_true(parts[i], run.steps) }
          }
        }

        prove every run: AnyRun {
          if is_ready(part, run.steps, seen, was, old now.size) {
            is_ready(inner, run.steps, seen, was, now.size)
          }
        } by {
          finds_its_entries(parts, done, without_last(run.steps), was, old now.size)
        }

        if advance_part(inner, seen, was, edit now) {
          is_any_true = true
        } else {
          are_all_true = false
        }
      }

      if part is :all_of(_) { are_all_true } else { is_any_true }
    }
    :since(happened, reset) => {
      is_happening = advance_part(happened, seen, was, edit now)
      is_reset = advance_part(reset, seen, was, edit now)
      is_true = not is_reset and (is_happening or was[now.size])
      now.push(is_true)
      is_true
    }
  }
}
