import ./notation
import ./samples
import ./table_file

// It starts idle with the fan on. Heating ignores the cold, and every other cell but one is empty.
fn heater() -> Machine {
  var machine = Machine.new("idle")
  machine.add(:event, "cold")
  machine.add(:output, "heat")
  machine.add(:state, "heating")
  machine.set_cell(0, 0, :go(Transition { next: 1, switches: [:on] }))
  machine.set_cell(1, 0, :ignore)
  machine.add(:event, "timer")
  machine.add(:output, "fan")
  machine.set_startup(Transition { next: 0, switches: [:keep, :on] })
  machine
}

test "only the outputs that startup switches on are on at first" {
  expect heater().start() == Combination { state: 0, outputs: [false, true] }
}

test "a cell changes the state, and leaves alone the outputs that it doesn't switch" {
  expect heater().step(heater().start(), 0) == Combination { state: 1, outputs: [true, true] }
}

test "an ignored event changes nothing, and an empty cell leads nowhere" {
  heating = Combination { state: 1, outputs: [true, false] }
  expect heater().step(heating, 0) == heating
  expect heater().step(heating, 1) is none
}

test "a name that's taken, reserved or not an identifier is refused" {
  var machine = heater()
  expect machine.add(
    each(Kind.all),
    each("", "2nd", "a b", "+a", "é", "ignore", "never", "and", "or", "not", "without"),
  ) fails Refusal { .. }
  expect machine.add(each(:state, :output), each("idle", "fan")) fails Refusal { .. }
  expect machine.add(:event, "cold") fails Refusal {
    message: "there's already an event called 'cold'",
  }

  expect machine == heater()
}

test "an event can share its name with a state" {
  var machine = heater()
  machine.add(:event, "idle")
  expect machine.find(:event, "idle") == 2 and machine.find(:state, "idle") == 0
}

const plant = """
  events x y
  outputs pump heat
  startup b +heat

  never heat without c

  state a
    x: c +pump
    y: ignore

  state b
    x: a -heat
    y: c -pump +heat

  state c
    x: ?
    y: b

  """

fn after_removing(kind: Kind, position: Size) -> Text {
  var machine = table_file.read(plant)
  machine.remove(kind, position)
  table_file.write(machine)
}

test "removing a state empties the cells that led to it, and keeps the rest" {
  expect after_removing(:state, 0)
    == plant.replace("state a\n  x: c +pump\n  y: ignore\n\n", "").replace("a -heat", "?")
}

test "removing an output or an event leaves the others as they were" {
  expect after_removing(:output, 0)
    == plant.replace(" +pump", "").replace(" -pump", "").replace(" pump", "")
  expect after_removing(:event, 0).lines()
    == plant.replace("events x", "events").lines().filter(line => not line.contains("x:"))
}

test "what startup or a condition needs can't be removed" {
  var machine = table_file.read(plant)
  (kind, position, message) = each(
    (Kind.state, 1, "startup leads to 'b'"),
    (Kind.state, 2, "a condition names 'c', so change that first"),
    (Kind.output, 1, "a condition names 'heat', so change that first"),
  )
  expect machine.remove(kind, position) fails Refusal { message }
  expect table_file.write(machine) == plant
}

test "a new name shows everywhere, and can't be one that's taken" {
  var machine = table_file.read(plant)
  expect machine.rename(:output, 1, "a") fails Refusal { .. }
  machine.rename(:output, 1, "heat")
  machine.rename(:output, 1, "burner")
  expect table_file.write(machine) == plant.replace("heat", "burner")
}

test "adding something and removing it again changes nothing" (seed: u32, kind: Kind) {
  var machine = samples.random_machine(seed)
  machine.add(kind, "extra")
  machine.remove(kind, machine.find(kind, "extra") else panic("it was just added"))
  expect machine == samples.random_machine(seed)
}

test "what a condition names in any form can't be removed" {
  (condition, kind, position, name) =
    each(("@y", Kind.event, 1, "y"), ("+a", Kind.state, 0, "a"), ("-pump", Kind.output, 0, "pump"))
  var machine = table_file.read(plant + "never {condition}")
  expect machine.remove(kind, position) fails Refusal {
    message: "a condition names '{name}', so change that first",
  }
}

test "a removal is refused just if it's needed, and leaves each condition reading as it did" (
  seed: u32,
  kind: Kind,
) {
  before = samples.random_machine(seed)
  texts = before.conditions.map(condition => notation.formula_text(before, condition))
  counts = [before.states.size, before.events.size, before.outputs.size]
  for position in 0..counts[Int(kind)] {
    // Each name of a sample has two characters, and is no part of another word.
    is_needed = texts.any(text => text.contains(before.name(kind, position)))
      or (kind is :state and position == before.startup.next)
    var after = copy before
    if is_needed {
      expect after.remove(kind, position) fails Refusal { .. }
    } else {
      after.remove(kind, position)
    }

    expect after.conditions.map(condition => notation.formula_text(after, condition)) == texts
  }
}
