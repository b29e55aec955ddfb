import random
import ./model
import ./refusal { Refusal }
import ./samples
import ./table_file

// Each state is written as its name and its cell for the one event, such as "a: b +heat".
fn pairs(states: [Str]) -> List<Text> {
  rows = states.map(state => "state {state.replace(":", "\n e:")}\n")
  machine = table_file.read("events e\noutputs heat fan\n" + rows.join(""))
  find(machine).map(twin => machine.states[twin.original].name + machine.states[twin.state].name)
}

expect find(samples.thermostat()) == [Twin { state: 5, original: 0 }]

test "an empty cell isn't like an ignored event, however far off it is" {
  expect pairs(["a: ignore", "b: ?"]).is_empty()
  expect pairs(["a: b", "b: c", "c: ?", "d: d"]).is_empty()
  expect pairs(["a: c", "b: c", "c: ?"]) == ["ab"]
}

test "ignoring an event is like staying put and switching nothing" {
  expect pairs(["a: ignore", "b: b", "c: a"]) == ["ab", "ac"]
}

test "switching on what's certain to be on makes no difference" {
  expect pairs(["a: c +heat", "b: d +heat", "c: c +heat", "d: ignore"]) == ["ab", "ac"]
}

test "a difference counts if it shows late, or only from some outputs" {
  expect pairs(["a: b", "b: c", "c: c +fan", "d: ignore"]).is_empty()
  expect pairs(["a: a -heat", "b: ignore"]).is_empty()
}

test "states are compared from the same outputs, and not those that they're entered with" {
  machine = table_file.read(
    "events x y\noutputs heat\nstate a\nx: hot +heat\ny: cold\nstate hot\nx: hot\ny: hot\nstate cold\nx: cold\ny: cold"
  )
  expect find(machine) == [Twin { state: 2, original: 1 }]
}

test "blank rows, and tables with no outputs, aren't compared" {
  expect pairs(["a: ?", "b: ?"]).is_empty()
  expect find(table_file.read("events e\nstate a\n e: a\nstate b\n e: b")).is_empty()
}

test "the twins are just those of the model" {
  var total = 0
  for seed in 0..5000 {
    machine = samples.random_machine(u32(seed))
    if machine.outputs.is_empty() { continue }
    var expected = List<Twin>()
    for state, row in machine.states {
      if not row.cells.any(cell => cell is not :empty) { continue }
      earlier = List.filled_by(state, original => model.behave_alike(machine, original, state))
      if earlier.find(true) is some(original) { expected.push(Twin { state, original }) }
    }

    expect find(machine) == expected
    total += expected.size
  }

  // Otherwise the samples would show little.
  expect total > 100
}

test "merging sends what led to the twin to the original, startup included" {
  machine = table_file.read(
    "events e\noutputs heat\nstartup b\nnever c\nstate a\ne: c +heat\nstate b\ne: c +heat\nstate c\ne: b -heat"
  )
  expect table_file.write(merge(machine, find(machine)[0]))
    == "events e\noutputs heat\nstartup a\n\nnever c\n\nstate a\n  e: c +heat\n\nstate c\n  e: a -heat\n"
}

test "a merge is refused if a condition names either state" {
  name = each("idle", "standby")
  machine = table_file.read(samples.thermostat_text() + "never {name} and heat")
  expect merge(machine, find(machine)[0]) fails Refusal {
    message: "a condition names '{name}', so change that first",
  }
}

test "a merge is refused if just one twin leads to a state that a condition names" {
  machine = table_file.read(
    "events e\noutputs heat\nstartup b\nnever c\nstate a\ne: a\nstate b\ne: c\nstate c\ne: c"
  )
  expect merge(machine, find(machine)[0]) fails Refusal {
    message: "a condition names 'c', so change that first",
  }
}

test "a merge is only refused if the twins can lead to different states, and one is named" {
  var refusals = 0
  for seed in 0..5000 {
    machine = samples.random_machine(u32(seed))
    for twin in find(machine) {
      is_visible = model.state_pairs(machine, twin.original, twin.state).any(((a, b)) => {
        a != b
          and machine.conditions.any(formula => model.names(formula, a) or model.names(formula, b))
      })

      if is_visible {
        expect merge(machine, twin) fails Refusal { .. }
        refusals += 1
      } else {
        expect merge(machine, twin) succeeds
      }
    }
  }

  expect refusals > 20
}

test "merging changes no output, and no condition's verdict" {
  var merges = 0, rng = random.new(1)
  for seed in 0..5000 {
    machine = samples.random_machine(u32(seed))
    for twin in find(machine) {
      merged = merge(machine, twin) catch _ { continue }
      events: List<Size> = List.filled_by(12, _ => rng.below(machine.events.size))
      for end in 0..=events.size {
        expect observed(merged, events[..end]) == observed(machine, events[..end])
      }

      merges += 1
    }
  }

  expect merges > 50
}

// Returns the outputs after these events, and which conditions are broken then.
fn observed(machine: Machine, events: [Size]) -> (u64, List<Bool>)? {
  position = try model.run(machine, events)
  (position.lit, machine.conditions.map(condition => model.is_true(machine, condition, events)))
}
