// Why a merge that isn't refused can't hide a broken condition, or make one up.
//
// The same events lead from the two twins to pairs of states. If no condition names a state that's
// paired with another, then a named state follows one twin just when it follows the other. So all
// that a condition names is the same at every step, before and after the merge.
part of twins

// Whether these events lead to the state, from any combination.
spec fn ends_in(machine: Machine, from: Combination, events: [Size], state: Size) -> Bool {
  claim if result { outputs_after(machine, from, events) is not none }

  event = events.first() else return from.state == state
  after_event(machine, from, event) is some(next) and ends_in(machine, next, events[1..], state)
}

spec fn conditions_agree(machine: Machine, twin: Twin) -> Bool {
  every from: Combination {
    every events: List<Size> {
      every state: Size {
        if is_in(machine, from)
            and from.state == twin.original
            and not is_unmentioned(machine, :state(state)) {
          ends_in(machine, from, events, state)
            == ends_in(machine, Combination { ..from, state: twin.state }, events, state)
        }
      }
    }
  }
}

// No condition can see which state of the pair the thermostat is in.
spec fn is_hidden(machine: Machine, pair: (Size, Size)) -> Bool {
  pair.0 == pair.1
    or (is_unmentioned(machine, :state(pair.0)) and is_unmentioned(machine, :state(pair.1)))
}

spec fn state_after(machine: Machine, state: Size, event: Int) -> Size? {
  match try (try machine.states.get(state)).cells.get(event) {
    :empty => none
    :ignore => state
    :go(to) => to.next
  }
}

spec fn has_next_pairs(machine: Machine, pairs: [(Size, Size)], pair: (Size, Size)) -> Bool {
  every event in 0..machine.events.size {
    if state_after(machine, pair.0, event) is some(a)
        and state_after(machine, pair.1, event) is some(b) {
      pairs.has((a, b))
    }
  }
}

spec fn are_all_hidden(machine: Machine, pairs: [(Size, Size)]) -> Bool {
  every pair in pairs {
    is_hidden(machine, pair) and has_next_pairs(machine, pairs, pair)
  }
}

proof fn hidden_pair_agrees(
  machine: Machine,
  pairs: [(Size, Size)],
  a: Combination,
  b: Combination,
  events: [Size],
  state: Size,
) {
  require are_all_hidden(machine, pairs), pairs.has((a.state, b.state))
  require outputs_after(machine, a, events) == outputs_after(machine, b, events)
  require not is_unmentioned(machine, :state(state))
  claim ends_in(machine, a, events, state) == ends_in(machine, b, events, state)
  decreases events.size

  if events.first() is some(event) {
    if after_event(machine, a, event) is some(x) and after_event(machine, b, event) is some(y) {
      hidden_pair_agrees(machine, pairs, x, y, events[1..], state)
    }
  }
}

proof fn hidden_pairs_agree(machine: Machine, pairs: [(Size, Size)], twin: Twin) {
  require are_twins(machine, twin), are_all_hidden(machine, pairs)
  require pairs.has((twin.original, twin.state))
  claim conditions_agree(machine, twin)

  prove every from: Combination {
    every events: List<Size> {
      every state: Size {
        if is_in(machine, from)
            and from.state == twin.original
            and not is_unmentioned(machine, :state(state)) {
          ends_in(machine, from, events, state)
            == ends_in(machine, Combination { ..from, state: twin.state }, events, state)
        }
      }
    }
  } by {
    hidden_pair_agrees(
      machine,
      pairs,
      from,
      Combination { ..from, state: twin.state },
      events,
      state,
    )
  }
}

proof fn merged_states_match(
  machine: Machine,
  merged: Machine,
  twin: Twin,
  from: Combination,
  events: [Size],
  state: Size,
) {
  require twin.original < twin.state < machine.states.size, conditions_agree(machine, twin)
  require is_merged(machine, merged, twin.state, twin.original)
  require is_in(machine, from), events.size <= Size.max_items()
  require not is_unmentioned(machine, :state(state)), state != twin.state
  claim ends_in(
    merged,
    after_merging(from, twin),
    events,
    merged_position(state, twin.state, twin.original),
  ) == ends_in(machine, from, events, state)
  decreases events.size

  // The conditions can't tell the twin from the original, so carry on from that.
  kept = if from.state == twin.state { Combination { ..from, state: twin.original } } else { from }
  prove ends_in(machine, kept, events, state) == ends_in(machine, from, events, state)
  if events.first() is some(event) {
    merged_step(machine, merged, twin, kept, event)
    if after_event(machine, kept, event) is some(to) {
      merged_states_match(machine, merged, twin, to, events[1..], state)
    }
  }
}

// A run is defined from its last event, and `ends_in` and `outputs_after` from their first.
proof fn carries_on_from(machine: Machine, events: [Size], done: Int, state: Size) {
  require 0 <= done <= events.size
  claim match after_events(machine, events[..done]) {
    some(from) => behavior.leads_to_state(machine, events, state)
        == ends_in(machine, from, events[done..], state)
      and after_events(machine, events)?.outputs == outputs_after(machine, from, events[done..])
    none => after_events(machine, events) is none
  }

  decreases events.size - done

  if done < events.size { carries_on_from(machine, events, done + 1, state) }
}

proof fn merged_runs_look_alike(
  machine: Machine,
  merged: Machine,
  twin: Twin,
  events: [Size],
  formula: Formula,
) {
  require are_twins(machine, twin), conditions_agree(machine, twin)
  require is_merged(machine, merged, twin.state, twin.original), acts_like(merged, machine)
  require is_unmentioned(machine, :state(twin.state)), machine.conditions.has(formula)
  require events.size <= Size.max_items()
  claim (after_events(merged, events) is none) == (after_events(machine, events) is none)
  claim look_alike(formula, run_of(machine, events), run_of(merged, events), :state(twin.state))
  decreases events.size

  carries_on_from(machine, events, 0, 0)
  carries_on_from(merged, events, 0, 0)
  prove every state: Size {
    if behavior.mentions(formula, :state(state)) {
      behavior.leads_to_state(merged, events, merged_position(state, twin.state, twin.original))
        == behavior.leads_to_state(machine, events, state)
    }
  } by {
    carries_on_from(machine, events, 0, state)
    carries_on_from(merged, events, 0, merged_position(state, twin.state, twin.original))
    merged_states_match(machine, merged, twin, at_startup(machine), events, state)
  }

  if events.size > 0 {
    merged_runs_look_alike(machine, merged, twin, events[..events.size - 1], formula)
  }
}

proof fn merging_keeps_verdicts(machine: Machine, merged: Machine, twin: Twin) {
  require are_twins(machine, twin), conditions_agree(machine, twin)
  require is_merged(machine, merged, twin.state, twin.original), acts_like(merged, machine)
  require is_unmentioned(machine, :state(twin.state))
  claim breaks_the_same_conditions(merged, machine)

  prove every events: List<Size> {
    every condition: Size {
      reproduces(merged, events, :broken(condition))
        == reproduces(machine, events, :broken(condition))
    }
  } by {
    if machine.conditions.get(condition) is some(formula) {
      merged_runs_look_alike(machine, merged, twin, events, formula)
    }
  }
}
