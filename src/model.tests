// A slow, plain thermostat, to compare the real code with. It reads a table's fields, and calls
// none of its code.
import ./formula { Formula, Signal }
import ./machine { Machine, Transition }

// Bit i of `lit` is set while output i is on.
pub data Position { state: Size, lit: u64 }

pub fn Position.outputs(self, machine: Machine) -> List<Bool> {
  List.filled_by(machine.outputs.size, i => ((@lit >> i) & 1) == 1)
}

fn follow(transition: Transition, was_lit: u64) -> Position {
  var lit = was_lit
  for i, switch in transition.switches {
    if switch is :on { lit = lit | (u64(1) << i) }
    if switch is :off { lit = lit & ~(u64(1) << i) }
  }

  Position { state: transition.next, lit }
}

pub fn step(machine: Machine, from: Position, event: Size) -> Position? {
  cell = machine.states[from.state].cells[event]
  if cell is :go(transition) { return follow(transition, from.lit) }
  if cell is :ignore { from } else { none }
}

pub fn run(machine: Machine, events: [Size]) -> Position? {
  var position = follow(machine.startup, 0)
  for event in events { position = try step(machine, position, event) }
  position
}

// Item n has every position that exactly n events can lead to. A sequence that's longer than the
// number of positions has a loop in it, so it finds nothing new.
pub fn layers(machine: Machine) -> List<Set<Position>> {
  var all: List<Set<Position>> = [Set.of([follow(machine.startup, 0)])]
  for n in 0..(machine.states.size << machine.outputs.size) {
    var layer = Set<Position>()
    for from in all[n] {
      for event in 0..machine.events.size {
        if step(machine, from, event) is some(to) { layer.add(to) }
      }
    }

    all.push(layer)
  }

  all
}

// Whether the formula is true at the last step of these events, none of which meets an empty cell.
pub fn is_true(machine: Machine, formula: Formula, events: [Size]) -> Bool {
  match formula {
    :signal(named) => is_on(machine, named, events)
    :rose(named) => is_on(machine, named, events) and not was_on(machine, named, events)
    :fell(named) => was_on(machine, named, events) and not is_on(machine, named, events)
    :negated(inner) => not is_true(machine, inner, events)
    :all_of(parts) => parts.count(part => is_true(machine, part, events)) == parts.size
    :any_of(parts) => parts.count(part => is_true(machine, part, events)) > 0
    :since(happened, reset) => {
      // Looking back from this step, `happened` has to turn up before `reset` does.
      for done in reverse 0..=events.size {
        if is_true(machine, reset, events[..done]) { return false }
        if is_true(machine, happened, events[..done]) { return true }
      }

      false
    }
  }
}

fn is_on(machine: Machine, signal: Signal, events: [Size]) -> Bool {
  position = run(machine, events) else panic("nothing is judged at an empty cell")
  match signal {
    :state(state) => position.state == state
    :output(output) => ((position.lit >> output) & 1) == 1
    :event(event) => events.last() == event
  }
}

fn was_on(machine: Machine, signal: Signal, events: [Size]) -> Bool {
  events.size > 0 and is_on(machine, signal, events[..events.size - 1])
}

// Returns the formula, its parts, their parts and so on.
fn pieces(formula: Formula) -> List<Formula> {
  below: List<Formula> = match formula {
    :signal(_) | :rose(_) | :fell(_) => []
    :negated(inner) => pieces(inner)
    :all_of(parts) | :any_of(parts) => parts.flat_map(part => pieces(part))
    :since(happened, reset) => pieces(happened) + pieces(reset)
  }

  below + [formula]
}

// Returns the sequence that a broken condition should get. It tries them in order, and only gives
// up on one that leaves the thermostat and every piece of the formula as an earlier one did.
pub fn best_breaking(machine: Machine, forbidden: Formula) -> List<Size>? {
  var pending = Deque<List<Size>>(), seen = Set<(Position, List<Bool>)>()
  pending.push_back([])
  while pending.pop_front() is some(events) {
    position = run(machine, events) else continue
    if is_true(machine, forbidden, events) { return events }
    ending = (position, pieces(forbidden).map(piece => is_true(machine, piece, events)))
    if seen.has(ending) { continue }
    seen.add(ending)
    for event in 0..machine.events.size { pending.push_back(events + [event]) }
  }

  none
}

// Runs both states side by side from every setting of the outputs, until there's nothing new.
pub fn behave_alike(machine: Machine, first: Size, second: Size) -> Bool {
  var pending = List<(Position, Position)>(), seen = Set<(Position, Position)>()
  for lit in 0..(1 << machine.outputs.size) {
    pending.push(
      (Position { state: first, lit: u64(lit) }, Position { state: second, lit: u64(lit) })
    )
  }

  while pending.pop() is some((a, b)) {
    if a.lit != b.lit { return false }
    if seen.has((a, b)) { continue }
    seen.add((a, b))
    for event in 0..machine.events.size {
      match (step(machine, a, event), step(machine, b, event)) {
        (some(next_a), some(next_b)) => pending.push((next_a, next_b))
        (none, none) => {}
        else => return false
      }
    }
  }

  true
}

// Returns the pairs of states that the same events can lead to from these two.
pub fn state_pairs(machine: Machine, first: Size, second: Size) -> Set<(Size, Size)> {
  var pairs = Set.of([(first, second)])
  for _ in 0..machine.states.size * machine.states.size {
    for (a, b) in pairs.keys() {
      for event in 0..machine.events.size {
        next_a = step(machine, Position { state: a, lit: 0 }, event) else continue
        next_b = step(machine, Position { state: b, lit: 0 }, event) else continue
        pairs.add((next_a.state, next_b.state))
      }
    }
  }

  pairs
}

pub fn names(formula: Formula, state: Size) -> Bool {
  match formula {
    :signal(signal) | :rose(signal) | :fell(signal) => signal == :state(state)
    :negated(inner) => names(inner, state)
    :all_of(parts) | :any_of(parts) => parts.count(part => names(part, state)) > 0
    :since(happened, reset) => names(happened, state) or names(reset, state)
  }
}

// Returns each reachable position with the sequence that a failure there should get: the shortest,
// and of those the one whose events come first in the table. They're in that order too.
pub fn best_sequences(machine: Machine) -> List<(Position, List<Size>)> {
  var best = Map.of_pairs([(follow(machine.startup, 0), List<Size>())]), is_settled = false
  while not is_settled {
    is_settled = true
    for entry in best.entry_list() {
      for event in 0..machine.events.size {
        to = step(machine, entry.key, event) else continue
        events = entry.value + [event]
        if best.get(to) is some(known) and (known.size, known) <= (events.size, events) { continue }
        best[to] = events
        is_settled = false
      }
    }
  }

  best.entry_list()
    .map(entry => (entry.key, entry.value))
    .sorted_by(((_, events)) => (events.size, events))
}
