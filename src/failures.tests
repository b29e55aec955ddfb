import ./model
import ./samples
import ./search { explore }
import ./table_file

fn failures_of(machine: Machine, budget: Size = 100_000) -> List<Failure> {
  find(machine, explore(machine, budget), budget).failures
}

// Returns the names of the events in each failure's sequence.
fn sequences(text: Str) -> List<Text> {
  machine = table_file.read(text)
  failures_of(machine).map(failure => failure.events.map(event => machine.events[event]).join(" "))
}

test "the example leaves the heat on in a fault, and has an unhandled event" {
  expect sequences(samples.thermostat_text())
    == ["cold timer fail", "cold timer fail", "cold warm fail"]
}

test "a condition that startup breaks takes no events" {
  expect sequences("outputs heat\nstartup a +heat\nnever heat\nstate a") == [""]
}

test "an empty cell is a failure only if it can be reached, and an ignored one never is" {
  expect sequences("events x y\nstate a\n x: ignore\nstate b") == ["y"]
}

test "the failures are those of the model, and their sequences are as short" (seed: u32) {
  machine = samples.random_machine(seed)
  layers = model.layers(machine)
  var expected = List<(Problem, Int)>()
  for condition, forbidden in machine.conditions {
    events = model.best_breaking(machine, forbidden) else continue
    expected.push((:broken(condition), events.size))
  }

  for state, row in machine.states {
    length = layers.find_where(layer => layer.any(at => at.state == state)) else continue
    for event, cell in row.cells {
      if cell is :empty { expected.push((:unhandled(state, event), length + 1)) }
    }
  }

  failures = failures_of(machine)
  expect failures.map(failure => (failure.problem, failure.events.size)) == expected
  for failure in failures {
    expect match failure.problem {
      :broken(condition) => model.is_true(machine, machine.conditions[condition], failure.events)
      :unhandled(state, event) => failure.events.last() == event
        and model.run(machine, failure.events[..failure.events.size - 1])?.state == state
    }
  }
}

test "a search that stops early reports some of the same failures" (seed: u32, budget: u8) {
  machine = samples.random_machine(seed)
  all = failures_of(machine)
  expect failures_of(machine, Int(budget) % 8).all(failure => all.has(failure))
}

test "of two sequences that are equally short, a failure gets the first in the table's order" {
  text = "outputs heat\nnever heat\nstate a\nx: c\ny: b\nstate b\nx: b +heat\ny: b\nstate c\nx: c\ny: c +heat"
  expect sequences("events x y\n" + text) == ["x y"]
  expect sequences("events y x\n" + text) == ["y x"]
}

test "a change is judged at startup, and on the way back to a combination" {
  (condition, expected) = each(
    ("+waiting", [Text("")]),
    ("-waiting", [Text("rested")]),
    ("+comp and -overrun", [Text("rested call satisfied call")]),
  )
  expect sequences(samples.heat_pump_text + "never {condition}") == expected
}

test "nothing has fallen at startup, and what's on already doesn't rise" {
  condition = each(
    "+running without +comp",
    "+comp without (-idle or -overrun)",
    "-fan and waiting without -overrun",
  )
  expect sequences(samples.heat_pump_text + "never {condition}").is_empty()
}

test "an ignored event is judged, and one that meets an empty cell isn't" {
  text = samples.heat_pump_text + "never @fault and comp"
  expect sequences(text) == ["rested call fault"]

  machine = table_file.read(text.replace("  fault: ignore\nstate overrun", "state overrun"))
  expect failures_of(machine).map(failure => failure.problem) == [:unhandled(2, 3)]
}

test "startup has no event" {
  expect sequences("events x\nnever not @x\nnever @x\nstate a\nx: ignore") == ["", "x"]
}

test "the compressor's rest is broken by a restart, or by a start with no rest since power-up" {
  rest = "never {samples.rest_condition}"
  expect sequences(samples.heat_pump_text + rest) == ["rested call satisfied call"]

  mended =
    samples.heat_pump_text.replace("overrun\n  call: running +comp", "overrun\n  call: ignore")
  expect sequences(mended + rest).is_empty()

  eager = mended.replace("startup waiting", "startup idle")
  expect sequences(eager + rest) == ["call"]
  expect sequences(eager + "never +comp and (-comp since @rested)").is_empty()
}

test "a since is false whenever its second part is true" {
  expect sequences(samples.heat_pump_text + "never -comp and (@satisfied since -comp)").is_empty()
}

test "startup counts for a since whose second part has never been true" {
  expect sequences(samples.heat_pump_text + "never running and (+waiting since @fault)")
    == ["rested call"]
}

test "a since misses no step, even where the rest of the condition settles it" {
  condition = each(
    "+comp and (@fault since overrun)",
    "not (not +comp or not (@fault since overrun))",
    "+comp and ((@fault since idle) since overrun)",
  )
  expect sequences(samples.heat_pump_text + "never {condition}") == ["fault rested call"]
}

// Unlike the model's search, this assumes nothing about which sequences end alike.
test "no short sequence breaks a condition before the one that's reported" (seed: u32) {
  machine = samples.random_machine(seed)
  var short: List<List<Size>> = [[]], done = 0
  while done < short.size and short[done].size < 5 {
    for event in 0..machine.events.size {
      events = short[done] + [event]
      if model.run(machine, events) is not none { short.push(events) }
    }

    done += 1
  }

  failures = failures_of(machine)
  for condition, forbidden in machine.conditions {
    reported = failures.first_where(
      failure => failure.problem == :broken(condition) and failure.events.size <= 5
    )
    expect reported?.events
      == short.first_where(events => model.is_true(machine, forbidden, events))
  }
}
