// The search for one condition that has `since` in it. It visits a combination once for each memory
// that the condition can have there, so it's kept apart from the table's search and from the
// others.
part of search

pub type Outcome = broken(events: List<Size>) | holds | undecided

data Situation { combination: Combination, memory: Memory }

// Looks for a shortest sequence that breaks the condition, and stops early after `budget` visits.
pub fn watch(machine: Machine, forbidden: Formula, budget: Size) -> Outcome {
  claim is_right(machine, forbidden, result)

  start = machine.start()
  (is_broken, first) = advance(forbidden, Observation { after: start }, before_startup(forbidden))
  if is_broken { return :broken([]) }

  var visits: List<Visit> = [Visit { combination: start, depth: 0, parent: 0, event: 0 }]
  var memories: List<Memory> = [first], positions = Map<Situation, Size>(), expanded: Size = 0
  positions[Situation { combination: start, memory: first }] = 0
  while expanded < visits.size and visits.size < budget {
    if expand_watching(machine, forbidden, edit visits, edit memories, edit positions, expanded)
        is some(event) {
      return :broken(Search { visits, expanded }.events_to(machine, expanded) + [event])
    }

    expanded += 1
  }

  if expanded == visits.size { :holds } else { :undecided }
}

// Tries the events in one visit, and adds the situations that are new. It stops at an event that
// breaks the condition, and returns that.
fn expand_watching(
  machine: Machine,
  forbidden: Formula,
  edit visits: List<Visit>,
  edit memories: List<Memory>,
  edit positions: Map<Situation, Size>,
  parent: Size,
) -> Size? {
  for event in 0..machine.events.size {
    before = visits[parent].combination
    after = machine.step(before, event) else continue
    (is_broken, memory) = advance(forbidden, Observation { before, event, after }, memories[parent])
    if is_broken { return event }

    next = Situation { combination: after, memory }
    if not positions.has(next) {
      positions[next] = visits.size
      visits.push(Visit {
        combination: next.combination,
        depth: visits[parent].depth + 1,
        parent,
        event,
      })

      memories.push(next.memory)
    }
  }

  none
}

pub spec fn is_right(machine: Machine, forbidden: Formula, outcome: Outcome) -> Bool {
  match outcome {
    :broken(events) => breaks(machine, events, forbidden) and every other: List<Size> {
      if breaks(machine, other, forbidden) { events.size <= other.size }
    }
    :holds => every events: List<Size> { not breaks(machine, events, forbidden) }
    :undecided => true
  }
}
