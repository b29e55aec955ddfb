// Why a merge that isn't refused can't hide a broken condition, or make one up.
//
// The same events lead from the two twins to pairs of states. If no condition names a state that's
// paired with another, then a condition is true after one twin just when it's true after the other.
part of twins

// Whether the condition is broken after these events, from any combination.
spec fn is_broken_after(
  machine: Machine,
  from: Combination,
  events: [Size],
  condition: Size,
) -> Bool {
  claim if result { outputs_after(machine, from, events) is not none }

  if events.first() is some(event) {
    after_event(machine, from, event) is some(next)
      and is_broken_after(machine, next, events[1..], condition)
  } else {
    machine.conditions.get(condition) is some(forbidden)
      and behavior.is_true(forbidden, from.state, from.outputs)
  }
}

spec fn conditions_agree(machine: Machine, twin: Twin) -> Bool {
  every from: Combination {
    every events: List<Size> {
      every condition: Size {
        if is_in(machine, from) and from.state == twin.original {
          is_broken_after(machine, from, events, condition) == is_broken_after(
            machine,
            Combination { ..from, state: twin.state },
            events,
            condition,
          )
        }
      }
    }
  }
}

// No condition can see which state of the pair the thermostat is in.
spec fn is_hidden(machine: Machine, pair: (Size, Size)) -> Bool {
  pair.0 == pair.1
    or (is_unmentioned(machine, :state(pair.0)) and is_unmentioned(machine, :state(pair.1)))
}

spec fn state_after(machine: Machine, state: Size, event: Int) -> Size? {
  match try (try machine.states.get(state)).cells.get(event) {
    :empty => none
    :ignore => state
    :go(to) => to.next
  }
}

spec fn has_next_pairs(machine: Machine, pairs: [(Size, Size)], pair: (Size, Size)) -> Bool {
  every event in 0..machine.events.size {
    if state_after(machine, pair.0, event) is some(a)
        and state_after(machine, pair.1, event) is some(b) {
      pairs.has((a, b))
    }
  }
}

spec fn are_all_hidden(machine: Machine, pairs: [(Size, Size)]) -> Bool {
  every pair in pairs {
    is_hidden(machine, pair) and has_next_pairs(machine, pairs, pair)
  }
}

proof fn unnamed_states_look_alike(formula: Formula, a: Size, b: Size, outputs: [Bool]) {
  require not behavior.mentions(formula, :state(a)), not behavior.mentions(formula, :state(b))
  claim behavior.is_true(formula, a, outputs) == behavior.is_true(formula, b, outputs)

  match formula {
    :signal(_) => {}
    :negated(inner) => unnamed_states_look_alike(inner, a, b, outputs)
    :all_of(parts) | :any_of(parts) => {
      prove every part in parts {
        behavior.is_true(part, a, outputs) == behavior.is_true(part, b, outputs)
      } by {
        unnamed_states_look_alike(part, a, b, outputs)
      }
    }
  }
}

proof fn hidden_pair_agrees(
  machine: Machine,
  pairs: [(Size, Size)],
  a: Combination,
  b: Combination,
  events: [Size],
  condition: Size,
) {
  require are_all_hidden(machine, pairs), pairs.has((a.state, b.state))
  require outputs_after(machine, a, events) == outputs_after(machine, b, events)
  claim is_broken_after(machine, a, events, condition)
    == is_broken_after(machine, b, events, condition)
  decreases events.size

  if events.first() is some(event) {
    if after_event(machine, a, event) is some(x) and after_event(machine, b, event) is some(y) {
      hidden_pair_agrees(machine, pairs, x, y, events[1..], condition)
    }
  } else if a.state != b.state and machine.conditions.get(condition) is some(forbidden) {
    unnamed_states_look_alike(forbidden, a.state, b.state, a.outputs)
  }
}

proof fn hidden_pairs_agree(machine: Machine, pairs: [(Size, Size)], twin: Twin) {
  require are_twins(machine, twin), are_all_hidden(machine, pairs)
  require pairs.has((twin.original, twin.state))
  claim conditions_agree(machine, twin)

  prove every from: Combination {
    every events: List<Size> {
      every condition: Size {
        if is_in(machine, from) and from.state == twin.original {
          is_broken_after(machine, from, events, condition) == is_broken_after(
            machine,
            Combination { ..from, state: twin.state },
            events,
            condition,
          )
        }
      }
    }
  } by {
    hidden_pair_agrees(
      machine,
      pairs,
      from,
      Combination { ..from, state: twin.state },
      events,
      condition,
    )
  }
}

proof fn merged_conditions_match(
  machine: Machine,
  merged: Machine,
  twin: Twin,
  from: Combination,
  events: [Size],
  condition: Size,
) {
  require twin.original < twin.state < machine.states.size, conditions_agree(machine, twin)
  require is_merged(machine, merged, twin.state, twin.original)
  require is_in(machine, from), events.size <= Size.max_items()
  claim is_broken_after(merged, after_merging(from, twin), events, condition)
    == is_broken_after(machine, from, events, condition)
  decreases events.size

  // The conditions can't tell the twin from the original, so carry on from that.
  kept = if from.state == twin.state { Combination { ..from, state: twin.original } } else { from }
  prove is_broken_after(machine, kept, events, condition)
    == is_broken_after(machine, from, events, condition)
  if events.first() is some(event) {
    merged_step(machine, merged, twin, kept, event)
    if after_event(machine, kept, event) is some(to) {
      merged_conditions_match(machine, merged, twin, to, events[1..], condition)
    }
  }
}

// A failure's sequence is defined from its last event, and `is_broken_after` from its first.
proof fn reproduces_from(machine: Machine, events: [Size], done: Int, condition: Size) {
  require 0 <= done <= events.size
  claim reproduces(machine, events, :broken(condition))
    == (after_events(machine, events[..done]) is some(from)
      and is_broken_after(machine, from, events[done..], condition))
  decreases events.size - done

  if done < events.size { reproduces_from(machine, events, done + 1, condition) }
}

proof fn merging_keeps_verdicts(machine: Machine, merged: Machine, twin: Twin) {
  require twin.original < twin.state < machine.states.size, conditions_agree(machine, twin)
  require is_merged(machine, merged, twin.state, twin.original)
  claim breaks_the_same_conditions(merged, machine)

  prove every events: List<Size> {
    every condition: Size {
      reproduces(merged, events, :broken(condition))
        == reproduces(machine, events, :broken(condition))
    }
  } by {
    // Both tables' failures are restated from startup, where the next lemma compares them.
    reproduces_from(machine, events, 0, condition)
    reproduces_from(merged, events, 0, condition)
    merged_conditions_match(machine, merged, twin, at_startup(machine), events, condition)
  }
}
