// Finds states that behave identically.
//
// Comparing rows isn't enough. One row may switch on an output that's certain to be on already, or
// lead to a different state that itself behaves the same. Trying every setting of the outputs would
// take too long, but an output never affects another, or the next state. So each output is followed
// by itself, through *nodes* that pair a state with that output's value.
part proofs/twins, proofs/twin_conditions

import ./behavior {
  acts_like, after_event, after_events, at_startup, behave_alike, is_unmentioned, outputs_after,
  run_of,
}
import ./changes { names_of }
import ./failures { reproduces }
import ./formula { Formula, look_alike }
import ./machine { Combination, Machine, is_merged, merged_position }
import ./partition { Moves, class_at, next_classes }

// `original` comes before `state` in the table.
pub data Twin { state: Size, original: Size }

// Returns each state that behaves like an earlier one, with the first such state.
pub fn find(machine: Machine) -> List<Twin> {
  claim every twin in result { are_twins(machine, twin) }

  // A table with no outputs yet, or a row with nothing in it, isn't ready to be compared.
  if machine.outputs.is_empty() { return [] }
  classes = List.filled_by(machine.outputs.size, output => classify(machine, output))
  var twins = List<Twin>()
  for state, row in machine.states {
    if row.cells.all(cell => cell is :empty) { continue }
    for original in 0..state {
      if classes.all(leaders => agree(leaders, original, state)) {
        proof agreeing_states_behave_alike(machine, classes, original, state)
        twins.push(Twin { state, original })
        break
      }
    }
  }

  twins
}

// Returns the table without the twin. It's refused if a condition can tell the two apart.
pub fn merge(machine: Machine, twin: Twin) -> Machine {
  proved require are_twins(machine, twin)
  claim if succeeds {
    acts_like(result, machine) and breaks_the_same_conditions(result, machine)
  }

  claim if succeeds {
    names_of(result, :state) == names_of(machine, :state).without(twin.state)
  }

  check_conditions_agree(machine, twin)
  var merged = copy machine
  merged.merge(twin.state, twin.original)
  proof merging_changes_nothing(machine, merged, twin)
  proof merging_keeps_verdicts(machine, merged, twin)
  merged
}

// Conditions see states as well as outputs. If one names a state that the same events lead to from
// only one of the twins, merging them could hide a failure or make one up.
fn check_conditions_agree(machine: Machine, twin: Twin) {
  proved require are_twins(machine, twin)
  claim if succeeds { is_unmentioned(machine, :state(twin.state)) }
  claim if succeeds { conditions_agree(machine, twin) }

  start = (twin.original, twin.state)
  var pairs: List<(Size, Size)> = [start], seen = Set.of([start]), done: Size = 0
  while done < pairs.size {
    invariant done <= pairs.size
      and pairs.get(0) == start
      and every pair in seen { pairs.has(pair) }

    // No condition tells apart a pair that's done, and all that it leads to is on the list.
    invariant every at in 0..done {
      is_hidden(machine, pairs[at]) and has_next_pairs(machine, pairs, pairs[at])
    }

    (first, second) = pairs[done]
    if first != second {
      machine.check_unmentioned(:state(first))
      machine.check_unmentioned(:state(second))
    }

    next = next_pairs(machine, first, second)
    for at, pair in next {
      invariant every earlier in 0..at { pairs.has(next[earlier]) }

      if not seen.has(pair) {
        seen.add(pair)
        pairs.push(pair)
      }
    }

    done += 1
  }

  proof hidden_pairs_agree(machine, pairs, twin)
}

// Returns the pairs of states that one event leads to from these two.
fn next_pairs(machine: Machine, first: Size, second: Size) -> List<(Size, Size)> {
  claim has_next_pairs(machine, result, (first, second))

  var next = List<(Size, Size)>()
  for event in 0..machine.events.size {
    if machine.next_state(first, event) is some(a)
        and machine.next_state(second, event) is some(b) {
      next.push((a, b))
    }
  }

  next
}

// Each sequence from startup breaks the same conditions in both.
pub spec fn breaks_the_same_conditions(first: Machine, second: Machine) -> Bool {
  first.conditions.size == second.conditions.size and every events: List<Size> {
    every condition: Size {
      reproduces(first, events, :broken(condition))
        == reproduces(second, events, :broken(condition))
    }
  }
}

pub spec fn are_twins(machine: Machine, twin: Twin) -> Bool {
  twin.original < twin.state < machine.states.size
    and behave_alike(machine, twin.original, twin.state)
}

// A state's first node has the output off, and its second has it on.
fn agree(leaders: [Size], first: Size, second: Size) -> Bool {
  leaders[2 * first] == leaders[2 * second] and leaders[2 * first + 1] == leaders[2 * second + 1]
}

// Returns each node's leader, which is the first node that no sequence can tell from it. The
// splitting isn't proved, so its answer is checked.
fn classify(machine: Machine, output: Size) -> List<Size> {
  claim is_valid_partition(machine, output, result)

  moves: Moves = List.filled_by(
    2 * machine.states.size,
    node => List.filled_by(machine.events.size, event => next_node(machine, output, node, event)),
  )
  leaders = partition.leaders(moves)
  if not is_stable(moves, leaders) { panic("a class has nodes that can be told apart") }
  leaders
}

fn next_node(machine: Machine, output: Size, node: Size, event: Size) -> Size? {
  claim result == node_after(machine, output, node, event)

  match machine.cell(node / 2, event) {
    :empty => none
    :ignore => node
    :go(transition) => 2 * transition.next + match transition.switches[output] {
      :keep => node % 2
      :on => 1
      :off => 0
    }
  }
}

// Whether each node has the same output as its leader, and moves to the same classes.
fn is_stable(moves: Moves, leaders: [Size]) -> Bool {
  claim if result {
    leaders.size == moves.size
      and every node in 0..moves.size { follows_leader(moves, leaders, node) }
  }

  if leaders.size != moves.size { return false }
  for node, leader in leaders {
    if leader % 2 != node % 2
        or next_classes(moves, leaders, node) != next_classes(moves, leaders, leader) {
      return false
    }
  }

  true
}
