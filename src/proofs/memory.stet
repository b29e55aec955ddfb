// Why one value for each `since` is enough to remember.
part of memory

spec fn since_count(formula: Formula) -> Int {
  claim result >= 0

  match formula {
    :signal(_) | :rose(_) | :fell(_) => 0
    :negated(inner) => since_count(inner)
    :all_of(parts) | :any_of(parts) => parts.sum(part => since_count(part))
    :since(happened, reset) => since_count(happened) + since_count(reset) + 1
  }
}

// The step is the run's last, and from `at` on, `was` has the part's memory of the steps before it.
spec fn is_ready(part: Formula, run: [Snapshot], seen: Observation, was: [Bool], at: Int) -> Bool {
  seen.ends(run) and has_at(was, at, memory_of(part, without_last(run)))
}

spec fn has_at(whole: [Bool], at: Int, piece: [Bool]) -> Bool {
  0 <= at and at + piece.size <= whole.size and whole[at..at + piece.size] == piece
}

spec fn memory_of_all(parts: [Formula], run: [Snapshot]) -> [Bool] {
  parts.flat_map(part => memory_of(part, run))
}

proof fn sizes_add_up(parts: [Formula], run: [Snapshot]) {
  require every part in parts { memory_of(part, run).size == since_count(part) }
  claim memory_of_all(parts, run).size == parts.sum(part => since_count(part))
  decreases parts.size

  if parts.size > 0 { sizes_add_up(parts[..parts.size - 1], run) }
}

proof fn has_an_entry_for_each_since(formula: Formula, run: [Snapshot]) {
  about memory_of
  claim memory_of(formula, run).size == since_count(formula)

  match formula {
    :signal(_) | :rose(_) | :fell(_) => {}
    :negated(inner) => has_an_entry_for_each_since(inner, run)
    :all_of(parts) | :any_of(parts) => {
      prove every part in parts { memory_of(part, run).size == since_count(part) } by {
        has_an_entry_for_each_since(part, run)
      }

      sizes_add_up(parts, run)
    }
    :since(happened, reset) => {
      has_an_entry_for_each_since(happened, run)
      has_an_entry_for_each_since(reset, run)
    }
  }
}

proof fn needs_no_memory(formula: Formula) {
  require not behavior.has_since(formula)
  claim since_count(formula) == 0

  match formula {
    :negated(inner) => needs_no_memory(inner)
    :all_of(parts) | :any_of(parts) => {
      prove every part in parts { since_count(part) == 0 } by { needs_no_memory(part) }
    }
    else => {}
  }
}

// Each of a group's parts finds its own entries after those of the earlier parts.
proof fn finds_its_entries(parts: [Formula], done: Int, run: [Snapshot], was: [Bool], at: Int) {
  require 0 <= done < parts.size, has_at(was, at, memory_of_all(parts, run))
  claim has_at(was, at + parts[..done].sum(part => since_count(part)), memory_of(parts[done], run))

  sizes_add_up(parts[..done], run)
}
