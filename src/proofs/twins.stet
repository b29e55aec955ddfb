// Why states whose nodes have the same leaders behave alike, and can be merged.
part of twins

spec fn node_of(state: Int, is_on: Bool) -> Int {
  2 * state + if is_on { 1 } else { 0 }
}

spec fn node_after(machine: Machine, output: Int, node: Int, event: Int) -> Int? {
  state = try machine.states.get(node / 2)
  match try state.cells.get(event) {
    :empty => none
    :ignore => node
    :go(to) =>
      node_of(to.next, behavior.is_on_after(to.switches.get(output) else :keep, node % 2 == 1))
  }
}

spec fn class_after(
  machine: Machine,
  output: Int,
  leaders: [Size],
  node: Int,
  event: Int,
) -> Size? {
  leaders.get(try node_after(machine, output, node, event))
}

spec fn is_valid_partition(machine: Machine, output: Int, leaders: [Size]) -> Bool {
  leaders.size == 2 * machine.states.size and every node, leader in leaders {
    leader < leaders.size and leader % 2 == node % 2 and every event in 0..machine.events.size {
      class_after(machine, output, leaders, node, event)
        == class_after(machine, output, leaders, leader, event)
    }
  }
}

spec fn follows_leader(moves: Moves, leaders: [Size], node: Int) -> Bool {
  leaders.get(node) is some(leader)
    and leader % 2 == node % 2
    and moves.get(node) is some(own)
    and moves.get(leader) is some(other)
    and own.size == other.size
    and every event, next in own { class_at(leaders, next) == class_at(leaders, other[event]) }
}

spec fn are_sound(machine: Machine, classes: [List<Size>]) -> Bool {
  classes.size == machine.outputs.size > 0
    and every output, leaders in classes { is_valid_partition(machine, output, leaders) }
}

spec fn class_in(leaders: [Size], output: Int, combination: Combination) -> Size? {
  leaders.get(node_of(combination.state, combination.outputs.get(output) == true))
}

spec fn is_in(machine: Machine, combination: Combination) -> Bool {
  combination.state < machine.states.size and combination.outputs.size == machine.outputs.size
}

spec fn are_related(
  machine: Machine,
  classes: [List<Size>],
  a: Combination,
  b: Combination,
) -> Bool {
  is_in(machine, a) and is_in(machine, b) and every output, leaders in classes {
    class_in(leaders, output, a) == class_in(leaders, output, b)
  }
}

proof fn one_step(
  machine: Machine,
  output: Int,
  leaders: [Size],
  a: Combination,
  b: Combination,
  event: Size,
) {
  require is_valid_partition(machine, output, leaders), 0 <= output < machine.outputs.size
  require is_in(machine, a),
    is_in(machine, b),
    class_in(leaders, output, a) == class_in(leaders, output, b)
  claim a.outputs[output] == b.outputs[output]
  claim (after_event(machine, a, event) is none) == (after_event(machine, b, event) is none)
  claim if after_event(machine, a, event) is some(x) and after_event(machine, b, event) is some(y) {
    class_in(leaders, output, x) == class_in(leaders, output, y)
  }
}

proof fn related_outputs_match(
  machine: Machine,
  classes: [List<Size>],
  a: Combination,
  b: Combination,
  events: [Size],
) {
  require are_sound(machine, classes), are_related(machine, classes, a, b)
  claim outputs_after(machine, a, events) == outputs_after(machine, b, events)
  decreases events.size

  if events.first() is some(event) {
    one_step(machine, 0, classes[0], a, b, event)
    if after_event(machine, a, event) is some(x) and after_event(machine, b, event) is some(y) {
      prove every output, leaders in classes {
        class_in(leaders, output, x) == class_in(leaders, output, y)
      } by {
        one_step(machine, output, leaders, a, b, event)
      }

      related_outputs_match(machine, classes, x, y, events[1..])
    }
  }
}

proof fn agreeing_states_behave_alike(
  machine: Machine,
  classes: [List<Size>],
  first: Size,
  second: Size,
) {
  require are_sound(machine, classes), first < machine.states.size, second < machine.states.size
  require every leaders in classes {
    leaders.get(2 * first) == leaders.get(2 * second)
      and leaders.get(2 * first + 1) == leaders.get(2 * second + 1)
  }

  claim behave_alike(machine, first, second)

  prove every from: Combination {
    every events: List<Size> {
      if from.state == first and from.outputs.size == machine.outputs.size {
        outputs_after(machine, from, events)
          == outputs_after(machine, Combination { ..from, state: second }, events)
      }
    }
  } by {
    related_outputs_match(machine, classes, from, Combination { ..from, state: second }, events)
  }
}

spec fn after_merging(combination: Combination, twin: Twin) -> Combination {
  Combination {
    ..combination,
    state: merged_position(combination.state, twin.state, twin.original),
  }
}

proof fn merged_step(
  machine: Machine,
  merged: Machine,
  twin: Twin,
  from: Combination,
  event: Size,
) {
  require twin.original < twin.state < machine.states.size
  require is_merged(machine, merged, twin.state, twin.original)
  require is_in(machine, from), from.state != twin.state
  claim match after_event(machine, from, event) {
    some(to) => is_in(machine, to)
      and after_event(merged, after_merging(from, twin), event) == after_merging(to, twin)
    none => after_event(merged, after_merging(from, twin), event) is none
  }
}

proof fn merged_outputs_match(
  machine: Machine,
  merged: Machine,
  twin: Twin,
  from: Combination,
  events: [Size],
) {
  require are_twins(machine, twin), is_merged(machine, merged, twin.state, twin.original)
  require is_in(machine, from), events.size <= Size.max_items()
  claim outputs_after(merged, after_merging(from, twin), events)
    == outputs_after(machine, from, events)
  decreases events.size

  // The twin acts as the original does, so carry on from that.
  kept = if from.state == twin.state { Combination { ..from, state: twin.original } } else { from }
  prove outputs_after(machine, kept, events) == outputs_after(machine, from, events)
  if events.first() is some(event) {
    merged_step(machine, merged, twin, kept, event)
    if after_event(machine, kept, event) is some(to) {
      merged_outputs_match(machine, merged, twin, to, events[1..])
    }
  }
}

proof fn merging_changes_nothing(machine: Machine, merged: Machine, twin: Twin) {
  require are_twins(machine, twin), is_merged(machine, merged, twin.state, twin.original)
  claim acts_like(merged, machine)

  prove every events: List<Size> {
    outputs_after(merged, at_startup(merged), events)
      == outputs_after(machine, at_startup(machine), events)
  } by {
    merged_outputs_match(machine, merged, twin, at_startup(machine), events)
  }
}
