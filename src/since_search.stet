// The search for one condition that has `since` in it. It visits a combination once for each memory
// that the condition can have there, so it's kept apart from the table's search and from the
// others.
part of search

pub type Outcome = broken(events: List<Size>) | holds | undecided

data Situation { combination: Combination, memory: Memory }

// Looks for a shortest sequence that breaks the condition, and stops early after `budget` visits.
pub fn explore_since(machine: Machine, forbidden: Formula, budget: Size) -> Outcome {
  claim is_right(machine, forbidden, result)

  start = machine.start()
  (is_broken, first) = advance(forbidden, Observation { after: start }, before_startup(forbidden))
  if is_broken { return :broken([]) }

  var visits: List<Visit> = [Visit { combination: start, depth: 0, parent: 0, event: 0 }]
  var memories: List<Memory> = [first], positions = Map<Situation, Size>(), expanded: Size = 0
  positions[Situation { combination: start, memory: first }] = 0
  while expanded < visits.size and visits.size < budget {
    // Each visit has the memory that its sequence leaves, so a step can be judged from that alone.
    invariant has_memories(machine, forbidden, visits, memories)

    // No step from an expanded visit breaks the condition, so the first that does is the nearest.
    invariant are_all_tried(machine, forbidden, visits, memories, expanded)

    breaking =
      expand_situation(machine, forbidden, edit visits, edit memories, edit positions, expanded)
    if breaking is some(event) {
      events = events_along(machine, visits, expanded) + [event]
      proof path_leads_there(machine, visits, expanded)
      proof path_ends_there(machine, forbidden, visits, memories, expanded)
      prove breaks(machine, events, forbidden)
      prove every other: List<Size> {
        if breaks(machine, other, forbidden) { events.size <= other.size }
      } by {
        since_search_misses_nothing(machine, forbidden, visits, memories, expanded, other)
      }

      return :broken(events)
    }

    expanded += 1
  }

  if expanded < visits.size { return :undecided }
  prove every events: List<Size> { not breaks(machine, events, forbidden) } by {
    since_search_misses_nothing(machine, forbidden, visits, memories, expanded, events)
  }

  :holds
}

// Tries the events in one visit, and adds the situations that are new. It stops at an event that
// breaks the condition, and returns that.
fn expand_situation(
  machine: Machine,
  forbidden: Formula,
  edit visits: List<Visit>,
  edit memories: List<Memory>,
  edit positions: Map<Situation, Size>,
  parent: Size,
) -> Size? {
  proved require parent < visits.size and has_memories(machine, forbidden, visits, memories)
  proved require is_in_order(visits, parent) and is_index_of_situations(positions, visits, memories)
  proved require are_all_tried(machine, forbidden, visits, memories, parent)
  claim parent < visits.size and has_memories(machine, forbidden, visits, memories)
  claim is_in_order(visits, parent) and is_index_of_situations(positions, visits, memories)
  claim are_all_tried(
    machine,
    forbidden,
    visits,
    memories,
    if result is none { parent + 1 } else { parent },
  )
  claim if result is some(event) {
    situation_at(visits, memories, parent) is some(from)
      and is_always_judged(machine, forbidden, from, event, true)
  }

  from = Situation { combination: visits[parent].combination, memory: memories[parent] }
  for event in 0..machine.events.size {
    invariant situation_at(visits, memories, parent) == from
      and has_memories(machine, forbidden, visits, memories)
    invariant is_in_order(visits, parent) and is_index_of_situations(positions, visits, memories)
    invariant are_all_tried(machine, forbidden, visits, memories, parent)
    invariant every done in 0..event {
      is_tried(machine, forbidden, visits, memories, parent, done)
    }

    (is_broken, next) = from.step(machine, forbidden, event) else continue
    if is_broken { return event }
    if not positions.has(next) {
      positions[next] = visits.size
      visits.push(Visit {
        combination: next.combination,
        depth: visits[parent].depth + 1,
        parent,
        event,
      })

      memories.push(next.memory)
    }
  }

  none
}

// Returns whether the event breaks the condition, and where it leads. It's none at an empty cell.
fn Situation.step(self, machine: Machine, forbidden: Formula, event: Size) -> (Bool, Situation)? {
  claim match result {
    some((is_broken, next)) => after_event(machine, @combination, event) == next.combination
      and always_leads(machine, forbidden, self, event, next)
      and is_always_judged(machine, forbidden, self, event, is_broken)
    none => after_event(machine, @combination, event) is none
  }

  after = try machine.step(@combination, event)
  (is_broken, memory) =
    advance(forbidden, Observation { before: @combination, event, after }, @memory)
  (is_broken, Situation { combination: after, memory })
}

pub spec fn is_right(machine: Machine, forbidden: Formula, outcome: Outcome) -> Bool {
  match outcome {
    :broken(events) => breaks(machine, events, forbidden) and every other: List<Size> {
      if breaks(machine, other, forbidden) { events.size <= other.size }
    }
    :holds => every events: List<Size> { not breaks(machine, events, forbidden) }
    :undecided => true
  }
}
