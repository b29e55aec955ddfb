// Why a condition's own search misses no sequence that breaks it.
//
// Two sequences that end in the same situation can't be told apart by any later step. So what the
// search learns from one visit is true of every sequence that ends there.
part of search

spec fn ends_in(
  machine: Machine,
  forbidden: Formula,
  events: [Size],
  situation: Situation,
) -> Bool {
  after_events(machine, events) == situation.combination
    and memory_of(forbidden, run_of(machine, events)) == situation.memory
}

// The last of these events is `event`, and it arrives in this situation.
spec fn arrives_in(
  machine: Machine,
  forbidden: Formula,
  events: [Size],
  from: Situation,
  event: Size,
) -> Bool {
  events.last() == event and ends_in(machine, forbidden, events[..events.size - 1], from)
}

spec fn always_leads(
  machine: Machine,
  forbidden: Formula,
  from: Situation,
  event: Size,
  to: Situation,
) -> Bool {
  opaque
  every events: List<Size> {
    if arrives_in(machine, forbidden, events, from, event) {
      ends_in(machine, forbidden, events, to)
    }
  }
}

spec fn is_always_judged(
  machine: Machine,
  forbidden: Formula,
  from: Situation,
  event: Size,
  is_broken: Bool,
) -> Bool {
  opaque
  every events: List<Size> {
    if arrives_in(machine, forbidden, events, from, event) {
      breaks(machine, events, forbidden) == is_broken
    }
  }
}

spec fn situation_at(visits: [Visit], memories: [Memory], i: Int) -> Situation? {
  Situation { combination: (try visits.get(i)).combination, memory: try memories.get(i) }
}

// Each visit has the memory that its sequence leaves.
spec fn has_memories(
  machine: Machine,
  forbidden: Formula,
  visits: [Visit],
  memories: [Memory],
) -> Bool {
  is_tree(machine, visits)
    and memories.size == visits.size
    and memories[0] == memory_of(forbidden, run_of(machine, []))
    and every i in 1..visits.size {
      leads_between(machine, forbidden, visits, memories, visits[i].parent, visits[i].event, i)
    }
}

spec fn leads_between(
  machine: Machine,
  forbidden: Formula,
  visits: [Visit],
  memories: [Memory],
  i: Int,
  event: Size,
  j: Int,
) -> Bool {
  situation_at(visits, memories, i) is some(from)
    and situation_at(visits, memories, j) is some(to)
    and always_leads(machine, forbidden, from, event, to)
}

// The event meets an empty cell, or else breaks nothing and leads to a situation that's been found.
spec fn is_tried(
  machine: Machine,
  forbidden: Formula,
  visits: [Visit],
  memories: [Memory],
  i: Int,
  event: Size,
) -> Bool {
  from = situation_at(visits, memories, i) else return false
  after_event(machine, from.combination, event) is none
    or (is_always_judged(machine, forbidden, from, event, false) and any j in 0..visits.size {
      visits[j].depth <= visits[i].depth + 1
        and leads_between(machine, forbidden, visits, memories, i, event, j)
    })
}

spec fn are_all_tried(
  machine: Machine,
  forbidden: Formula,
  visits: [Visit],
  memories: [Memory],
  expanded: Int,
) -> Bool {
  every i in 0..expanded {
    every event in 0..machine.events.size {
      is_tried(machine, forbidden, visits, memories, i, event)
    }
  }
}

spec fn is_index_of_situations(
  positions: Map<Situation, Size>,
  visits: [Visit],
  memories: [Memory],
) -> Bool {
  every situation, at in positions { situation_at(visits, memories, at) == situation }
}

proof fn path_ends_there(
  machine: Machine,
  forbidden: Formula,
  visits: [Visit],
  memories: [Memory],
  i: Int,
) {
  require has_memories(machine, forbidden, visits, memories),
    0 <= i < visits.size <= Size.max_items()
  claim situation_at(visits, memories, i) is some(situation)
    and ends_in(machine, forbidden, path(visits, i), situation)
  decreases i

  if i > 0 {
    path_ends_there(machine, forbidden, visits, memories, visits[i].parent)
  }
}

// A sequence breaks nothing and ends in a situation that's been found by one that's no longer,
// unless the search stopped before it got that deep.
proof fn since_search_misses_nothing(
  machine: Machine,
  forbidden: Formula,
  visits: [Visit],
  memories: [Memory],
  expanded: Size,
  events: [Size],
) {
  require has_memories(machine, forbidden, visits, memories), not breaks(machine, [], forbidden)
  require expanded <= visits.size, is_in_order(visits, expanded)
  require are_all_tried(machine, forbidden, visits, memories, expanded),
    events.size <= Size.max_items()
  claim after_events(machine, events) is none
    or (expanded < visits.size and visits[expanded].depth < events.size)
    or (not breaks(machine, events, forbidden) and any i in 0..visits.size {
      visits[i].depth <= events.size
        and situation_at(visits, memories, i) is some(situation)
        and ends_in(machine, forbidden, events, situation)
    })

  decreases events.size

  if events.size > 0 {
    since_search_misses_nothing(
      machine,
      forbidden,
      visits,
      memories,
      expanded,
      events[..events.size - 1],
    )
  }
}
